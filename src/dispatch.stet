// The dispatcher's changes. Each edits a draft of the State, which is discarded if it's rejected.
import ./protocol { Dispatch }
import ./state { State }
import ./trailer { Trailer }

pub fn run(edit state: State, command: Dispatch) {
  match command {
    :describe_trailer(name, description) => {
      positions = state.trailers.get(name)?.positions else description.positions
      state.put_trailer(name, Trailer { ..description, positions })
    }
    :set_position(name, slot, position) => {
      var rig = state.trailer(name)
      rig.positions[slot] = position
      state.put_trailer(name, rig)
    }
  }
}
