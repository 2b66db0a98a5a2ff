// The stored data, and the rules that every change to it has to follow.
import server/saved_state
import server/store
import ./names { Name }
import ./rejection { Rejection }
import ./trailer { Trailer }

const max_trailers = 10_000

pub type State {
  pub readonly trailers: store.Table<Name, Trailer> = store.Table(max_rows: max_trailers),
}

pub State is store.Tables

pub const database = saved_state.Database<State>.new()

pub State is saved_state.Stored {
  fn rules(_before: State, _after: State, edit _tx: saved_state.Tx) {}
}

// ## Trailers

pub fn State.trailer(self, name: Name) -> Trailer {
  @trailers.get(name) else fail Rejection(:missing, "there's no trailer {name}")
}

pub fn State.put_trailer(edit self, name: Name, take trailer: Trailer) {
  if not @trailers.has(name) and @trailers.size() >= max_trailers {
    fail Rejection(:full, "there are too many trailers")
  }

  @trailers.put(name, trailer)
}
