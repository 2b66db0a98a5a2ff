// How plans, prompts and refusals are put to people.
import ./gauge { Breach }
import ./layout { Layout, Move }
import ./names { Name }
import ./order { Order, Stop }
import ./plan { Plan }
import ./replies { Rejection, Reply }
import ./slots { Bay, bay_count, slot_count }
import ./trailer { Trailer }
import ./trip { Answer, Refusal, Trip }

// ## Plans

pub fn plan_lines(proposal: Plan, unloads_at_change: Int? = none) -> List<Text> {
  unloads = unloads_at_change else proposal.temporary_unloads()
  var lines: List<Text> = ["temporary-unloads {unloads}"]
  for leg, dealer in proposal.order.route {
    cars = proposal.legs[leg]
    reading = gauge.read(proposal.rig, cars)
    lines.push(
      "leg to {dealer} height={reading.height} payload={reading.payload} front={reading.front} "
        + "rear={reading.rear} top-heavy={reading.top_heavy}{deck_settings(proposal.rig, cars)}"
    )

    for slot in 0..slot_count {
      car = cars[slot] else continue
      lines.push("  {slots.label(slot)} {car.vin} {proposal.order.stop_name(car.stop)}")
    }
  }

  lines
}

// The height of each upper position's floor on the road.
fn deck_settings(rig: Trailer, cars: Layout) -> Text {
  list_heights(bay => gauge.deck_height(rig, cars, bay))
}

// Each upper position that has a height, with a space before it.
fn list_heights(height_at: fn(Bay) -> Int?) -> Text {
  var text = ""
  for bay in 1..=bay_count {
    height = height_at(bay) else continue
    text.add(" {slots.label(slots.upper(bay))}={height}")
  }

  text
}

pub fn no_plan(load: Order, leg: Int, breach: Breach) -> Text {
  problem: Text = match breach {
    :no_position(slot) => "uses {slots.label(slot)}, which the trailer lacks"
    :capacity(slot, over) => "is {over} kg over the weight limit of {slots.label(slot)}"
    :height(over) => "is {over} mm over the height limit"
    :payload(over) => "is {over} kg over the payload limit"
    :front(over) => "is {over} kg over the front limit"
    :rear(over) => "is {over} kg over the rear limit"
    :top_heavy(over) => "is {over} kg over the top-heavy limit"
    :lift(over) => "is {over} kg over the lift limit"
    :reach(slot, over) => "needs {slots.label(slot)} {over} mm above its highest setting"
  }

  "the best layout found for leaving {load.stop_name(leg)} {problem}"
}

// ## Prompts

// The command that confirms the next step, and then what to do before sending it.
pub fn prompt(load: Name, current: Trip) -> Text {
  command = current.expected().map(answer => command_for(load, answer)) else "DONE"
  "{command} -- {instruction(current)}"
}

fn command_for(load: Name, answer: Answer) -> Text {
  match answer {
    :scan(vin) => "SCAN {load} {vin}"
    :inspected(vin) => "INSPECTED {load} {vin}"
    :parked(slot) => "PARKED {load} {slots.label(slot)}"
    :unloaded(slot) => "UNLOADED {load} {slots.label(slot)}"
    :strap(slot, strap) => "STRAP {load} {slots.label(slot)} {strap.label}"
    :close(stop) => "CLOSE {load} {stop}"
    :arrive(stop) => "ARRIVE {load} {stop}"
  }
}

fn instruction(current: Trip) -> Text {
  // The travel height that the driver is told is that of what's aboard.
  claim if current.prompt() is :close {
    result.ends_with("a height of {gauge.read(current.plan.rig, current.aboard).height} mm")
  }

  match current.prompt() {
    :scan(move) if move.direction is :on => "it goes on {slots.label(move.slot)}"
    :scan(move) => "it comes off {slots.label(move.slot)}"
    :inspect(_) => "first record any DAMAGE"
    :drive(move) => {
      decks = list_heights(bay => gauge.passing_height(current.plan.rig, move, bay))
      raising = if decks.is_empty() { "" } else { "raise the upper deck to at least{decks}, then " }
      "{raising}{how_to_move(move, current.stop)}"
    }
    :strap(_, _) => "fasten that strap"
    :close => {
      height = gauge.read(current.plan.rig, current.aboard).height
      decks = deck_settings(current.plan.rig, current.aboard)
      setting = if decks.is_empty() { "" } else { "set the upper deck to{decks}, and " }
      "{setting}travel at a height of {height} mm"
    }
    :arrive => "drive there"
    :done => "every car is delivered"
  }
}

fn how_to_move(move: Move, stop: Stop) -> Text {
  match move.direction {
    :on => "drive it on to {slots.label(move.slot)}"
    :off if move.car.stop == stop => "unstrap it, drive it off and hand it over"
    :off => "unstrap it, drive it off and keep it close, since it goes back on"
  }
}

// The reply has a line for each move that's left at this stop, in order, and no others.
pub spec fn lists_moves(reply: Reply, current: Trip) -> Bool {
  moves = current.moves_left()
  reply.listing.size == moves.size
    and every at, move in moves { reply.listing[at] == move_line(current, move) }
}

pub fn moves_and_prompt(load: Name, current: Trip) -> Reply {
  claim lists_moves(result, current)

  listing = current.remaining_moves().map(move => move_line(current, move))
  Reply { listing, message: prompt(load, current) }
}

fn move_line(current: Trip, move: Move) -> Text {
  car = "{slots.label(move.slot)} {move.car.vin}"
  dealer = current.plan.order.stop_name(move.car.stop)
  match move.direction {
    :on if current.stop == 0 => "load {car} for {dealer}"
    :on => "reload {car} for {dealer}"
    :off if move.car.stop == current.stop => "deliver {car} to {dealer}"
    :off => "unload {car} temporarily"
  }
}

// ## Refusals

pub fn explain(refusal: Refusal, load: Name, current: Trip) -> Rejection {
  here = current.plan.order.stop_name(current.stop)
  match refusal {
    :not_prompted(answer) => out_of_order(objection(current, answer), load, current)
    :not_scanned(vin) => out_of_order("{vin} isn't scanned", load, current)
    :stop_is_open => Rejection(:conflict, "{here} is open")
    :not_last_closed => Rejection(:conflict, "the last stop to be closed was {here}")
  }
}

fn out_of_order(reason: Str, load: Name, current: Trip) -> Rejection {
  Rejection(:order, "{reason}. Next: {prompt(load, current)}")
}

fn objection(current: Trip, answer: Answer) -> Text {
  waiting = current.cars_on_ground().map(car => car.vin)
  match (answer, current.prompt()) {
    (:close(_), _) if not waiting.is_empty() => "still on the ground: {waiting.join(" ")}"
    (:scan(scanned), :scan(move)) => "{scanned} isn't the next car, which is {move.car.vin}"
    else => "that isn't the next step"
  }
}
