// A load that's under way. The next prompt is worked out from where the cars are, and the only way
// to move a Trip on is to answer that prompt. Only a SCAN or a CLOSE can be taken back.
// changes.stet has what a dispatcher can do to a Trip.
part changes, proofs/trip

import server/store
import ./gauge
import ./layout { Layout, Move }
import ./names { Name, Vin }
import ./order { Car, Order, Stop }
import ./plan { Plan }
import ./replies { Rejection }
import ./slots { Slot, slot_count }

// A car's straps, in the order that they're confirmed.
pub table Strap | label: Str {
  front_left    | "front-left"
  rear_right    | "rear-right"
  front_right   | "front-right"
  rear_left     | "rear-left"
}

const straps_per_car = 4
type StrapCount = Int where 0 <= it <= straps_per_car

pub type Trip {
  pub readonly plan: Plan,
  pub readonly stop: Stop = 0,
  pub readonly is_closed: Bool = false,  // The driver has closed `stop`, and may be on the road.
  pub readonly aboard: Layout = layout.empty(),
  straps: [StrapCount; slot_count] = [0; slot_count],
  scanned: Vin? = none,  // for the move in progress
  pub readonly inspected: List<Vin> = [],
  pub readonly left: List<Vin> = [],  // in the yard, in the order that they were left
  // The temporary unloads that were still to come at the latest change, if there has been one.
  pub readonly unloads_at_change: Int? = none,
  first_order: Order? = none,  // once a change has replaced it
  // Without this count a step and its UNSCAN or REOPEN would cancel out, and overtake no change.
  steps_taken_back: Int = 0,
}
  claim @stop < @plan.legs.size
  // **On the road,** the cars are where the plan has them, and each has all of its straps.
  claim if @is_closed {
    every slot in 0..slot_count {
      @aboard[slot] == @plan.legs[@stop][slot] and (@aboard[slot] is none or @straps[slot] == 4)
    }
  }
  // **Reach.** The upper deck can be set for the road with what's aboard, and can rise to let out
  // any of those cars, even halfway through a stop.
  claim gauge.find_overreach(@plan.rig, @aboard) is none
  // **Inspection.** Every car aboard has been inspected.
  claim every slot in 0..slot_count {
    if @aboard[slot] is some(car) { @inspected.has(car.vin) }
  }

pub Trip is store.Row { steps_taken_back as "reopenings" }

pub fn Trip.new(take plan: Plan) -> Trip {
  // A trip begins in the yard, with nothing aboard, scanned or inspected.
  claim result.plan == plan and result.stop == 0 and not result.is_closed
  claim every place in result.aboard { place is none }
  claim result.scanned is none and result.inspected.is_empty()

  Trip { plan }
}

pub type Prompt =
  | scan(Move)
  | inspect(Car)
  | drive(Move)
  | strap(slot: Slot, strap: Strap)
  | close
  | arrive
  | done

pub type Answer =
  | scan(Vin)
  | inspected(Vin)
  | parked(Slot)
  | unloaded(Slot)
  | strap(slot: Slot, strap: Strap)
  | close(stop: Name)
  | arrive(stop: Name)

// Why `confirm`, `unscan` or `reopen` failed. The Trip is then as it was.
pub type Refusal = not_prompted(Answer) | not_scanned(Vin) | stop_is_open | not_last_closed

pub fn Trip.prompt(self) -> Prompt {
  // **Clear way.** The driver is never sent through an occupied position, or into one.
  claim if result is :scan(move) | :drive(move) { layout.is_unobstructed(@plan.rig, @aboard, move) }

  // **Reach.** No move comes with a setting that the deck can't reach.
  claim if result is :drive(move) {
    every bay in 1..=8 {
      gauge.can_be_set(@plan.rig, bay, gauge.passing_height(@plan.rig, move, bay))
    }
  }

  // A move that's prompted is the first that's listed, and a stop closes when none is left.
  claim if result is :scan(move) | :drive(move) { @moves_left().first() == move }
  claim if result is :inspect(car) { @moves_left().first()?.car == car }
  claim if result is :close | :arrive | :done { @moves_left().is_empty() }

  // A car is inspected or moved only while it's scanned.
  claim if result is :inspect(car) { @scanned == car.vin }
  claim if result is :drive(move) { @scanned == move.car.vin }

  // An open stop can be closed as soon as the cars are in place and strapped.
  claim (result is :close)
    == (not @is_closed and every slot in 0..slot_count {
      @aboard[slot] == @plan.legs[@stop][slot] and (@aboard[slot] is none or @straps[slot] == 4)
    })

  if @is_closed {
    return if @is_finished() { :done } else { :arrive }
  }

  for slot in 0..slot_count {
    if @aboard[slot] is not none and @straps[slot] < straps_per_car {
      return :strap(slot, Strap.all[@straps[slot]])
    }
  }

  move = layout.next_move(@plan.rig, @aboard, @plan.legs[@stop]) else return :close
  if @scanned != move.car.vin { return :scan(move) }
  if not @inspected.has(move.car.vin) { return :inspect(move.car) }

  spec holding_car = if move.direction is :on { @plan.legs[@stop] } else { @aboard }
  proof gauge.move_is_within_reach(@plan.rig, holding_car, move)
  :drive(move)
}

pub fn Trip.is_finished(self) -> Bool {
  // A trip only ends once the last dealer's stop is closed, with nothing left aboard.
  claim result == (@is_closed and @stop == @plan.legs.size - 1)
  claim if result {
    every place in @aboard { place is none }
  }

  @is_closed and @stop == @plan.order.route.size
}

// The one answer that the prompt accepts. Each names its car, position or stop, so an answer that's
// sent twice can't be taken for the next step.
pub fn Trip.expected(self) -> Answer? {
  // **Finishing.** The driver is never left without a step to take.
  claim (result is none) == @is_finished()
  claim never panics
  claim terminates

  match @prompt() {
    :scan(move) => :scan(move.car.vin)
    :inspect(car) => :inspected(car.vin)
    :drive(move) => if move.direction is :on { :parked(move.slot) } else { :unloaded(move.slot) }
    :strap(slot, strap) => :strap(slot, strap)
    :close => :close(@stop_label())
    :arrive => :arrive(@plan.order.route[@stop])
    :done => none
  }
}

// What the driver calls this stop, to close or reopen it.
fn Trip.stop_label(self) -> Name {
  if @stop == 0 { "yard" } else { @plan.order.route[@stop - 1] }
}

// Takes the step that was prompted.
pub fn Trip.confirm(edit self, answer: Answer) {
  claim succeeds == (old @expected() == answer)
  claim succeeds or identical(self, old self)
  claim @plan == old @plan
  claim @left == old @left and @first_order == old @first_order

  // **Finishing.** Each confirmed step brings the end of the trip closer.
  claim if succeeds { @steps_left() < old @steps_left() }
  claim never panics
  claim terminates

  // **Moves.** The record of what's aboard follows the driver's moves, which are unobstructed.
  claim every slot in 0..slot_count {
    if succeeds and answer == :parked(slot) {
      @aboard[slot] is some(car)
        and layout.is_unobstructed(@plan.rig, old @aboard, Move { direction: :on, slot, car })
    } else if succeeds and answer == :unloaded(slot) {
      @aboard[slot] is none
        and (old @aboard)[slot] is some(car)
        and layout.is_unobstructed(@plan.rig, old @aboard, Move { direction: :off, slot, car })
    } else {
      @aboard[slot] == (old @aboard)[slot]
    }
  }

  // **Reasons.** A car comes off only if the plan doesn't keep it where it is, or if it's in the
  // way of a position that changes. One goes on only from the ground, and only for a later dealer.
  claim if succeeds and answer is :unloaded(slot) {
    layout.is_in_the_way(@plan.rig, old @aboard, @plan.legs[@stop], slot)
  }

  claim if succeeds and answer is :parked(slot) and @aboard[slot] is some(car) {
    @plan.order.cars.has(car) and car.stop > @stop and every place in old @aboard { place != car }
  }

  // **Lists.** A confirmed move is taken off the front of the list, and nothing else changes the
  // list during a stop.
  claim if succeeds and old @prompt() is :drive(move) {
    old @moves_left() == [move] + @moves_left() and @aboard == layout.after_move(old @aboard, move)
  } else if @stop == old @stop {
    @moves_left() == old @moves_left()
  }

  // **Closing.** The cars for later dealers are all aboard, and no others are.
  claim if succeeds and answer is :close(_) {
    @is_closed
      and every car in @plan.order.cars { layout.is_aboard(@aboard, car) == (car.stop > @stop) }
  }

  // Nothing from outside the load is on the road, and no car is counted twice.
  claim if @is_closed {
    every slot in 0..slot_count {
      if @aboard[slot] is some(car) {
        @plan.order.cars.has(car)
          and car.stop > @stop
          and every other in 0..slot { @aboard[other] != car }
      }
    }
  }

  // There's no way onto the road but to close a stop, and no way to the next stop but by road.
  claim if @is_closed and not old @is_closed { answer is :close(_) }
  claim @stop == old @stop or (@stop == old @stop + 1 and old @is_closed)
  claim if @stop != old @stop { answer == :arrive(@plan.order.route[@stop - 1]) }
  claim if old @is_closed and @stop == old @stop { identical(self, old self) }

  // **Limits.** What's actually aboard on the road is within the limits.
  claim if @is_closed { gauge.is_within_limits(@plan.rig, @aboard) } by {
    // It's the plan's layout for this leg, and every Plan's legs have passed the check.
    prove @aboard == @plan.legs[@stop]
  }

  // **Order.** A car goes on only after its own scan, and with none of its straps confirmed.
  // They're then confirmed one at a time, each by name.
  claim every slot in 0..slot_count {
    if @aboard[slot] is some(car) and (old @aboard)[slot] != car {
      old @scanned == car.vin and @straps[slot] == 0
    }
  }

  // Each move, on or off, uses up a scan of the car that's moved.
  claim if succeeds and answer is :parked(slot) | :unloaded(slot) {
    (@aboard[slot] else (old @aboard)[slot]) is some(car)
      and old @scanned == car.vin
      and @scanned is none
  }

  claim if @scanned is some(vin) and @scanned != old @scanned { answer == :scan(vin) }
  claim every vin in @inspected {
    (old @inspected).has(vin) or (answer == :inspected(vin) and old @scanned == vin)
  }

  claim every slot in 0..slot_count {
    spec before = (old @straps)[slot]
    if @straps[slot] > before {
      @straps[slot] == before + 1 and answer == :strap(slot, Strap.all[before])
    }
  }

  if @expected() != answer { fail Refusal.not_prompted(answer) }
  match @prompt() {
    :scan(move) => @scanned = move.car.vin
    :inspect(car) => @inspected.push(car.vin)
    :drive(move) => {
      proof layout.each_move_is_needed(@plan.rig, @aboard, @plan.legs[@stop])
      layout.apply(edit @aboard, move)
      @straps[move.slot] = 0
      @scanned = none
      proof straps_left_after_change(old @aboard, old @straps, @aboard, @straps, move.slot)
    }
    :strap(slot, _) => {
      @straps[slot] += 1
      proof straps_left_after_change(old @aboard, old @straps, @aboard, @straps, slot)
    }
    :close => @is_closed = true
    :arrive => {
      @stop += 1
      @is_closed = false
    }
    :done => panic("a finished trip expects no answer")
  }
}

// Whether this is what `earlier` becomes when its prompt is confirmed.
pub fn Trip.is_one_step_after(self, earlier: Trip) -> Bool {
  earlier.expected() is some(answer) and self == earlier.confirmed(answer)
}

// A copy that has been given this answer, whether or not it was refused.
pub fn Trip.confirmed(self, answer: Answer) -> Trip {
  var next = copy self
  next.confirm(answer) catch _ {}
  next
}

// Takes back the SCAN of this car, which the driver says is where it was.
pub fn Trip.unscan(edit self, vin: Vin) {
  claim succeeds == old @is_handling(vin)
  claim succeeds or identical(self, old self)

  // The scan goes. The plan, the stop, what's aboard and the inspections stay.
  claim if succeeds { old @scanned == vin and @scanned is none }
  claim @plan == old @plan and @left == old @left
  claim if succeeds { @stop == old @stop and not @is_closed and not old @is_closed }
  claim @aboard == old @aboard and @inspected == old @inspected

  // **Straps.** A car that was to come off may have been unstrapped, so all four are due again.
  // No other car's are.
  claim if succeeds {
    every slot in 0..slot_count {
      spec is_leaving =
        old @prompt() is :drive(move) and move.direction is :off and move.slot == slot
      @straps[slot] == if is_leaving { 0 } else { (old @straps)[slot] }
    }
  }

  match @prompt() {
    :inspect(car) if car.vin == vin => {}
    :drive(move) if move.car.vin == vin => {
      if move.direction is :off { @straps[move.slot] = 0 }
    }
    else => fail Refusal.not_scanned(vin)
  }

  @scanned = none
  @steps_taken_back += 1
}

// The driver is being asked to inspect or move this car.
pub spec fn Trip.is_handling(self, vin: Vin) -> Bool {
  match @prompt() {
    :inspect(car) => car.vin == vin
    :drive(move) => move.car.vin == vin
    else => false
  }
}

// Whether this is what `earlier` becomes when its SCAN is taken back.
pub fn Trip.is_an_unscan_of(self, earlier: Trip) -> Bool {
  vin = earlier.scanned else return false
  var next = copy earlier
  next.unscan(vin) catch _ { return false }
  self == next
}

// Takes back the CLOSE of this stop, if the driver hasn't reached the next.
pub fn Trip.reopen(edit self, stop: Name) {
  claim succeeds == (old @is_closed and stop == (["yard"] + @plan.order.route)[@stop])
  claim if succeeds { @is_a_reopening_of(old self) } else { identical(self, old self) }

  // **Reopening.** The plan, the cars, the straps and the inspections are never touched.
  claim identical(self, Trip {
    ..old self,
    is_closed: @is_closed,
    steps_taken_back: @steps_taken_back,
  })

  // **Finishing.** There's just one more step to take, which is to close the stop again.
  claim if succeeds {
    not @is_closed and @prompt() is :close and @expected() == :close(stop)
  }

  claim if succeeds { @steps_left() == old @steps_left() + 1 }

  if not @is_closed { fail Refusal.stop_is_open }
  if stop != @stop_label() { fail Refusal.not_last_closed }
  @is_closed = false
  @steps_taken_back += 1
}

// Whether this is `earlier` with its last CLOSE taken back, and no other difference.
pub fn Trip.is_a_reopening_of(self, earlier: Trip) -> Bool {
  earlier.is_closed
    and self == Trip { ..earlier, is_closed: false, steps_taken_back: earlier.steps_taken_back + 1 }
}

// The cars that have to be aboard before this stop can be closed, and aren't.
pub fn Trip.cars_on_ground(self) -> List<Car> {
  @plan.order.cars.filter(car => car.stop > @stop and not layout.is_aboard(@aboard, car))
}

pub fn Trip.remaining_moves(self) -> List<Move> {
  claim result == @moves_left()

  // **Lists.** Each move is clear when its turn comes, and they end at this leg's layout.
  claim layout.leads_to(@plan.rig, @aboard, result, @plan.legs[@stop])

  layout.all_moves(@plan.rig, @aboard, @plan.legs[@stop])
}

pub spec fn Trip.moves_left(self) -> [Move] {
  layout.moves_from(@plan.rig, @aboard, @plan.legs[@stop])
}
