// The stored data. state_rules.stet has the rules that every save has to follow.
part marks, state_rules

import server/saved_state
import server/store
import ./layout { Layout }
import ./load { Load }
import ./names { Name, Remark, Vin }
import ./order { Order }
import ./plan { Plan }
import ./replies { Rejection }
import ./trailer { Trailer }
import ./trip { Answer, Change, Trip }
import ./wording

const max_trailers = 10_000
const max_loads = 100_000
const max_notes_per_car = 100

// Damage that a car already had when it was inspected in the yard.
pub data DamageNote { remark: Remark, driver: Text, at: Moment }

// A trip's prompts only know of its own cars, so two trips must never share a trailer.
data LoadIndexes { vin: store.Index<Vin>, trailer_in_use: store.Index<Name> }

LoadIndexes is store.Indexes<Name, Load> {
  fn add_keys(edit self, _name: Name, row: Load) {
    claim every name: Name {
      @trailer_in_use.has(name) == ((old @trailer_in_use).has(name) or row.uses_trailer(name))
    }

    claim every vin: Vin { @vin.has(vin) == ((old @vin).has(vin) or row.holds_car(vin)) }

    if row.has_ended() { return }
    if row.is_under_way() { @trailer_in_use.add_unique(row.order().trailer) }
    for car in row.order().cars { @vin.add_unique(car.vin) }
  }
}

pub type State {
  pub readonly trailers: store.Table<Name, Trailer> = store.Table(max_rows: max_trailers),
  loads: store.Table<Name, Load, store.InMemory, LoadIndexes> = store.Table(max_rows: max_loads),
  // By load, car and the order that they were written in.
  damage: store.Table<(Name, Vin, Int), DamageNote> = store.Table(),
  // Each new description of a trailer is the next version, and each plan keeps the version that it
  // was made for. Those that were saved before there were versions have none.
  last_version: Int = 0,
  trailer_versions: store.Table<Name, Int> = store.Table(),
  planned_versions: store.Table<Name, Int> = store.Table(),  // by load
  // The load that each trailer and each car is marked with. marks.stet explains these.
  trailer_marks: store.Table<Name, Name> = store.Table(),
  car_marks: store.Table<Vin, Name> = store.Table(),
}

pub State is store.Tables {
  last_version as "last_revision"
  trailer_versions as "trailer_revisions"
  planned_versions as "plan_revisions"
  trailer_marks as "delivered_trailers"
  car_marks as "delivered_cars"
}

pub const database = saved_state.Database<State>.new()

pub fn new() -> State { State {} }

// ## Trailers

pub fn State.trailer(self, name: Name) -> Trailer {
  @trailers.get(name) else fail Rejection(:missing, "there's no trailer {name}")
}

pub fn State.put_trailer(edit self, name: Name, take trailer: Trailer) {
  @check_trailer_is_free(name)
  if not @trailers.has(name) and @trailers.size() >= max_trailers {
    fail Rejection(:full, "there are too many trailers")
  }

  if @trailers.get(name) == trailer { return }
  @last_version += 1
  @trailer_versions.put(name, @last_version)
  @trailers.put(name, trailer)
}

pub fn State.remove_trailer(edit self, name: Name) {
  _ = @trailer(name)
  @check_trailer_is_free(name)
  @trailer_versions.remove(name)
  @trailers.remove(name)
}

fn State.check_trailer_is_free(self, name: Name) {
  if @loads.find(it => it.trailer_in_use, name) is some((user, _)) {
    fail Rejection(:conflict, "{name} is carrying {user}")
  }
}

// ## Loads

// A plan only counts until its trailer's description is edited, even if that's then undone.
pub fn State.load(self, name: Name) -> Load {
  found = @loads.get(name) else fail Rejection(:missing, "there's no load {name}")
  if found is :planned(proposal) and not @is_current(name, proposal) {
    return :draft(proposal.order)
  }

  found
}

fn State.is_current(self, name: Name, proposal: Plan) -> Bool {
  rig = proposal.order.trailer
  @trailers.get(rig) == proposal.rig and @trailer_versions.get(rig) == @planned_versions.get(name)
}

pub fn State.load_names(self, after: Str, count: Size) -> List<Name> {
  @loads.all().after(after).limit(count).keys()
}

pub fn State.plan(self, name: Name) -> Plan {
  match @load(name) {
    :draft(_) =>
      fail Rejection(:conflict, "{name} hasn't been planned since it or its trailer changed")
    :planned(proposal) => proposal
    :started(current) | :abandoned(current) => current.plan
  }
}

pub fn State.unstarted_order(self, name: Name) -> Order {
  match @load(name) {
    :draft(entered) => entered
    :planned(proposal) => proposal.order
    :started(_) | :abandoned(_) => fail Rejection(:conflict, "{name} has already started")
  }
}

pub fn State.add_load(edit self, name: Name, trailer: Name) {
  if @loads.has(name) { fail Rejection(:conflict, "there's already a load {name}") }
  if @loads.size() >= max_loads { fail Rejection(:full, "there are too many loads") }
  _ = @trailer(trailer)
  @loads.insert(name, :draft(Order(trailer)))
}

// Its damage notes go with it.
pub fn State.remove_load(edit self, name: Name) {
  row = @load(name)
  if row.is_under_way() { fail Rejection(:conflict, "{name} is under way") }
  @erase_own_marks(name, row.order())
  _ = @damage.remove_range(:under(name))
  @planned_versions.remove(name)
  @loads.remove(name)
}

// Any edit discards the plan.
pub fn State.edit_order(edit self, name: Name, make_edit: fn(edit Order) fails Rejection) {
  var order = @unstarted_order(name)
  make_edit(edit order)
  _ = @trailer(order.trailer)
  @check_cars_are_free(name, order)
  @loads.put(name, :draft(order))
}

fn State.check_cars_are_free(self, name: Name, order: Order) {
  claim if succeeds {
    every car in order.cars {
      every other: Name {
        if @loads.row(other) is some(row) and row.holds_car(car.vin) { other == name }
      }
    }
  }

  for car in order.cars {
    if @loads.find(it => it.vin, car.vin) is some((other, _)) and other != name {
      fail Rejection(:conflict, "{car.vin} is in load {other}")
    }
  }
}

// A plan is worked out before it's saved, so what it was made from may have been edited.
pub fn State.save_plan(edit self, name: Name, take proposal: Plan) {
  claim if succeeds { @plan(name) == proposal }

  order = @unstarted_order(name)
  if order != proposal.order or @trailer(order.trailer) != proposal.rig {
    fail Rejection(:busy, "{name} or its trailer changed while it was being planned")
  }

  match @trailer_versions.get(order.trailer) {
    some(version) => @planned_versions.put(name, version)
    none => @planned_versions.remove(name)
  }

  @loads.put(name, :planned(proposal))
}

// ## Trips

pub fn State.start_trip(edit self, name: Name) {
  order = @unstarted_order(name)
  @check_trailer_is_free(order.trailer)
  @loads.put(name, :started(Trip(@plan(name))))
  @erase_all_marks(order)
}

pub fn State.trip(self, name: Name) -> Trip {
  claim if @loads.row(name) is some(:started(saved)) { succeeds and result == saved } else { fails }

  :started(current) = @load(name) else fail Rejection(:conflict, "{name} isn't under way")
  current
}

pub fn State.unfinished_trip(self, name: Name) -> Trip {
  current = @trip(name)
  if current.is_finished() { fail Rejection(:conflict, "{name} has been delivered") }
  current
}

// The last step delivers the load, and so marks its trailer and its cars.
pub fn State.confirm_step(edit self, name: Name, answer: Answer) {
  var current = @trip(name)
  current.confirm(answer) catch refusal { fail wording.explain(refusal, name, current) }
  if current.is_finished() { @mark_delivery(name, current.plan.order) }
  @loads.put(name, :started(current))
}

pub fn State.unscan_car(edit self, name: Name, vin: Vin) {
  var current = @trip(name)
  current.unscan(vin) catch refusal { fail wording.explain(refusal, name, current) }
  @loads.put(name, :started(current))
}

pub fn State.reopen_stop(edit self, name: Name, stop: Name) {
  claim if succeeds {
    (old self).trip(name) returns was
      and @trip(name).is_a_reopening_of(was)
      and @trip(name).expected() == :close(stop)
  }

  // No other load is touched, and no trailer or damage note.
  claim identical(self, State { ..old self, loads: @loads })
  claim every other: Name {
    if fails or other != name { @loads.row(other) == (old @loads).row(other) }
  }

  // On the road, the stop that was closed last can always be reopened.
  claim if (old self).trip(name) returns was and was.is_closed and not was.is_finished() {
    succeeds == (stop == (["yard"] + was.plan.order.route)[was.stop])
  }

  var current = @trip(name)
  was_delivered = current.is_finished()
  current.reopen(stop) catch refusal { fail wording.explain(refusal, name, current) }
  if was_delivered { @check_can_resume(name, current.plan) }
  @loads.put(name, :started(current))
}

// A delivered load has let go of its trailer and its cars, and needs them all back as they were.
fn State.check_can_resume(self, name: Name, planned: Plan) {
  rig = planned.order.trailer
  @check_trailer_is_free(rig)
  if @trailers.get(rig) != planned.rig {
    fail Rejection(:conflict, "{rig} has been changed or removed since {name} was delivered")
  }

  @check_cars_are_free(name, planned.order)
  if @first_unmarked(name, planned.order) is some(unmarked) {
    fail Rejection(:conflict, "{unmarked} may have made another trip since {name} was delivered")
  }
}

pub fn State.abandon_trip(edit self, name: Name) {
  @loads.put(name, :abandoned(@unfinished_trip(name)))
}

// A change, with the legs that were proposed for it and the trip that they were planned from. A
// change that alters nothing has no legs.
pub data Revision { basis: Trip, change: Change, legs_ahead: List<Layout> = [] }

pub fn State.change_trip(edit self, name: Name, revision: Revision) {
  if @trip(name) != revision.basis {
    fail Rejection(:busy, "{name} moved on or changed while it was being planned")
  }

  @loads.put(name, :started(@unfinished_trip(name).changed(revision.change, revision.legs_ahead)))
}

// ## Damage

pub fn State.damage_notes(self, name: Name, vin: Vin) -> List<DamageNote> {
  @damage.all().under((name, vin)).values()
}

// A note that's sent again, as after a lost reply, is only kept once.
pub fn State.add_damage_note(edit self, name: Name, vin: Vin, take note: DamageNote) {
  if not (@trip(name).prompt() is :inspect(car) and car.vin == vin) {
    fail Rejection(:order, "damage is recorded between a car's first SCAN and its INSPECTED")
  }

  notes = @damage_notes(name, vin)
  if notes.any(earlier => earlier.remark == note.remark) { return }
  if notes.size >= max_notes_per_car { fail Rejection(:full, "{vin} has too many notes") }
  @damage.insert((name, vin, notes.size), note)
}
