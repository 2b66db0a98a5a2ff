// The stored data, and the rules that every change to it has to follow.
import server/saved_state
import server/store
import ./names { Name, Vin }
import ./order { Order }
import ./rejection { Rejection }
import ./trailer { Trailer }

const max_trailers = 10_000
const max_loads = 100_000

data LoadIndexes { vin: store.Index<Vin> }

LoadIndexes is store.Indexes<Name, Order> {
  fn add_keys(edit self, _name: Name, load: Order) {
    for car in load.cars { @vin.add_unique(car.vin) }
  }
}

pub type State {
  pub readonly trailers: store.Table<Name, Trailer> = store.Table(max_rows: max_trailers),
  loads: store.Table<Name, Order, store.InMemory, LoadIndexes> = store.Table(max_rows: max_loads),
}

pub State is store.Tables

pub const database = saved_state.Database<State>.new()

pub fn new() -> State { State {} }

pub State is saved_state.Stored {
  fn rules(_before: State, _after: State, edit _tx: saved_state.Tx) {}
}

// ## Trailers

pub fn State.trailer(self, name: Name) -> Trailer {
  @trailers.get(name) else fail Rejection(:missing, "there's no trailer {name}")
}

pub fn State.put_trailer(edit self, name: Name, take trailer: Trailer) {
  if not @trailers.has(name) and @trailers.size() >= max_trailers {
    fail Rejection(:full, "there are too many trailers")
  }

  @trailers.put(name, trailer)
}

// ## Loads

pub fn State.load(self, name: Name) -> Order {
  @loads.get(name) else fail Rejection(:missing, "there's no load {name}")
}

pub fn State.add_load(edit self, name: Name, trailer: Name) {
  if @loads.has(name) { fail Rejection(:conflict, "there's already a load {name}") }
  if @loads.size() >= max_loads { fail Rejection(:full, "there are too many loads") }
  _ = @trailer(trailer)
  @loads.insert(name, Order(trailer))
}

pub fn State.edit_order(edit self, name: Name, make_edit: fn(edit Order) fails Rejection) {
  var order = @load(name)
  make_edit(edit order)
  _ = @trailer(order.trailer)
  for car in order.cars {
    if @loads.find(it => it.vin, car.vin) is some((other, _)) and other != name {
      fail Rejection(:conflict, "{car.vin} is in load {other}")
    }
  }

  @loads.put(name, order)
}
