// The dispatcher's commands: edits, plans and changes to a trip. Each is saved to a draft of the
// State, which is discarded if it's rejected.
import ./names { Name }
import ./order { Order }
import ./plan { Flaw, Plan }
import ./planner { TooManyCars }
import ./protocol { Dispatch }
import ./replies { Rejection, Reply }
import ./state { Revision, State }
import ./trailer { Trailer }
import ./trip { Change, Trip }
import ./wording

pub fn run(edit state: State, command: Dispatch) {
  claim never uses Trip.confirm
  claim never uses Trip.unscan
  claim never uses Trip.reopen

  match command {
    :describe_trailer(name, description) => {
      positions = state.trailers.get(name)?.positions else description.positions
      state.put_trailer(name, Trailer { ..description, positions })
    }
    :set_position(name, slot, position) => {
      var rig = state.trailer(name)
      rig.positions[slot] = position
      state.put_trailer(name, rig)
    }
    :add_load(name, rig) => state.add_load(name, rig)
    :hitch(load, rig) => state.edit_order(load, order => { order.trailer = rig })
    :set_route(load, dealers) => state.edit_order(load, order => order.set_route(dealers))
    :add_car(load, vin, dealer, height, weight) =>
      state.edit_order(load, order => order.add_car(vin, dealer, height, weight))
    :remove_car(load, vin) => state.edit_order(load, order => order.remove_car(vin))
    :abandon(load) => state.abandon_trip(load)
    :remove_load(name) => state.remove_load(name)
    :remove_trailer(name) => state.remove_trailer(name)
  }
}

pub fn propose(load: Order, rig: Trailer) -> Plan {
  if load.cars.is_empty() { fail Rejection(:conflict, "the load has no cars") }
  planner.propose(load, rig) catch e {
    match e {
      TooManyCars(many) =>
        fail Rejection(:unfit, "the trailer has room for {many.positions.with_noun("car", "cars")}")
      Flaw(flaw) => fail unfit(load, flaw)
    }
  }
}

pub fn revise(current: Trip, change: Change) -> Revision {
  load = current.new_order(change) else return Revision { basis: current, change }
  legs_ahead = planner.revise(current.plan, load, current.first_stop_ahead(), current.aboard)
  Revision { basis: current, change, legs_ahead }
}

// Its legs are checked only now, so one that was overtaken is told to try again even if it's unfit.
pub fn save_revision(edit state: State, name: Name, revision: Revision) -> Reply {
  state.change_trip(name, revision) catch Flaw(flaw) {
    load = revision.basis.new_order(revision.change) else panic("only a new order gets new legs")
    fail unfit(load, flaw)
  }

  changed = state.trip(name)
  Reply { listing: wording.plan_lines(changed.plan, changed.unloads_at_change) }
}

fn unfit(load: Order, flaw: Flaw) -> Rejection {
  :over_limit(leg, breach) = flaw else panic("the search only rearranges cars")
  Rejection(:unfit, wording.no_plan(load, leg, breach))
}
