// The driver's commands. Each works on a draft of the State, which is discarded if it's rejected.
import ./protocol { Drive }
import ./replies { Reply }
import ./state { DamageNote, State }
import ./wording

// The reply is always the next prompt, after the list of moves if a stop has just begun.
pub fn run(edit state: State, command: Drive, driver: Str, now: Moment) -> Reply {
  claim if succeeds and command is :start(name) | :confirm(name, :arrive(_)) {
    wording.lists_moves(result, state.trip(name))
  }

  // The prompted answer is always accepted, no other is, and its step is the one that's saved.
  claim if command is :confirm(name, answer) and (old state).trip(name) returns was {
    if was.expected() == answer {
      succeeds and state.trip(name) == was.confirmed(answer)
    } else {
      fails
    }
  }

  // An UNSCAN of the scanned car is always accepted, no other is, and its reply is the next prompt.
  claim if command is :unscan(name, vin) and (old state).trip(name) returns was {
    if was.is_handling(vin) {
      succeeds
        and state.trip(name).is_an_unscan_of(was)
        and result.message == wording.prompt(name, state.trip(name))
    } else {
      fails
    }
  }

  // A REOPEN takes back the CLOSE that it names, and its reply prompts for that again.
  claim if succeeds and command is :reopen(name, stop) {
    (old state).trip(name) returns was
      and state.trip(name).is_a_reopening_of(was)
      and state.trip(name).expected() == :close(stop)
      and result.message == wording.prompt(name, state.trip(name))
  }

  match command {
    :start(name) => state.start_trip(name)
    :confirm(name, answer) => state.confirm_step(name, answer)
    :unscan(name, vin) => state.unscan_car(name, vin)
    :reopen(name, stop) => state.reopen_stop(name, stop)
    :note_damage(name, vin, remark) =>
      state.add_damage_note(name, vin, DamageNote { remark, driver, at: now })
  }

  load = command.load()
  current = state.trip(load)
  if command is :start(_) | :confirm(_, :arrive(_)) {
    wording.moves_and_prompt(load, current)
  } else {
    Reply { message: wording.prompt(load, current) }
  }
}
