// The dispatcher's changes. Each edits a draft of the State, which is discarded if it's rejected.
import ./protocol { Dispatch }
import ./state { State }

pub fn run(edit state: State, command: Dispatch) {
  match command {
    :describe_trailer(name, description) => state.put_trailer(name, description)
  }
}
