// The stored data, and the rules that every change to it has to follow.
import server/saved_state
import server/store
import ./load { Load }
import ./names { Name, Vin }
import ./order { Order }
import ./plan { Plan }
import ./rejection { Rejection }
import ./trailer { Trailer }

const max_trailers = 10_000
const max_loads = 100_000

data LoadIndexes { vin: store.Index<Vin> }

LoadIndexes is store.Indexes<Name, Load> {
  fn add_keys(edit self, _name: Name, row: Load) {
    for car in row.order().cars { @vin.add_unique(car.vin) }
  }
}

pub type State {
  pub readonly trailers: store.Table<Name, Trailer> = store.Table(max_rows: max_trailers),
  loads: store.Table<Name, Load, store.InMemory, LoadIndexes> = store.Table(max_rows: max_loads),
}

pub State is store.Tables

pub const database = saved_state.Database<State>.new()

pub fn new() -> State { State {} }

pub State is saved_state.Stored {
  fn rules(_before: State, _after: State, edit _tx: saved_state.Tx) {}
}

// ## Trailers

pub fn State.trailer(self, name: Name) -> Trailer {
  @trailers.get(name) else fail Rejection(:missing, "there's no trailer {name}")
}

pub fn State.put_trailer(edit self, name: Name, take trailer: Trailer) {
  if not @trailers.has(name) and @trailers.size() >= max_trailers {
    fail Rejection(:full, "there are too many trailers")
  }

  @trailers.put(name, trailer)
}

// ## Loads

// A plan only counts while its trailer is described as it was when the plan was made.
pub fn State.load(self, name: Name) -> Load {
  found = @loads.get(name) else fail Rejection(:missing, "there's no load {name}")
  if found is :planned(proposal) and @trailers.get(proposal.order.trailer) != proposal.rig {
    return :draft(proposal.order)
  }

  found
}

pub fn State.plan(self, name: Name) -> Plan {
  match @load(name) {
    :draft(_) =>
      fail Rejection(:conflict, "{name} hasn't been planned since it or its trailer changed")
    :planned(proposal) => proposal
  }
}

pub fn State.add_load(edit self, name: Name, trailer: Name) {
  if @loads.has(name) { fail Rejection(:conflict, "there's already a load {name}") }
  if @loads.size() >= max_loads { fail Rejection(:full, "there are too many loads") }
  _ = @trailer(trailer)
  @loads.insert(name, :draft(Order(trailer)))
}

// Any edit discards the plan.
pub fn State.edit_order(edit self, name: Name, make_edit: fn(edit Order) fails Rejection) {
  var order = @load(name).order()
  make_edit(edit order)
  _ = @trailer(order.trailer)
  for car in order.cars {
    if @loads.find(it => it.vin, car.vin) is some((other, _)) and other != name {
      fail Rejection(:conflict, "{car.vin} is in load {other}")
    }
  }

  @loads.put(name, :draft(order))
}

// A plan is worked out before the change that saves it, so what it was made from may have changed.
pub fn State.save_plan(edit self, name: Name, take proposal: Plan) {
  order = @load(name).order()
  if order != proposal.order or @trailer(order.trailer) != proposal.rig {
    fail Rejection(:busy, "{name} or its trailer changed while it was being planned")
  }

  @loads.put(name, :planned(proposal))
}
