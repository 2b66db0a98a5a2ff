// The driver's commands. Each works on a draft of the State, which is discarded if it's rejected.
import ./protocol { Drive }
import ./replies { Rejection, Reply }
import ./state { DamageNote, State }
import ./trip { Answer, Trip }
import ./wording

// The reply is always the next prompt, after the list of moves if a stop has just begun.
pub fn run(edit state: State, command: Drive, driver: Str, now: Moment) -> Reply {
  claim if succeeds and command is :start(name) | :confirm(name, :arrive(_)) {
    wording.lists_moves(result, state.trip(name))
  }

  // The prompted answer is always accepted, no other is, and its step is the one that's saved.
  claim if command is :confirm(name, answer) and (old state).trip(name) returns was {
    if was.expected() == answer {
      succeeds and state.trip(name) == was.confirmed(answer)
    } else {
      fails
    }
  }

  // An UNSCAN of the scanned car is always accepted, no other is, and its reply is the next prompt.
  claim if command is :unscan(name, vin) and (old state).trip(name) returns was {
    if was.unscanned(vin) is some(next) {
      succeeds
        and state.trip(name) == next
        and result.message == wording.prompt(name, state.trip(name))
    } else {
      fails
    }
  }

  // A REOPEN takes back the CLOSE that it names, and its reply prompts for that again.
  claim if succeeds and command is :reopen(name, stop) {
    (old state).trip(name) returns was
      and state.trip(name).is_a_reopening_of(was)
      and state.trip(name).expected() == :close(stop)
      and result.message == wording.prompt(name, state.trip(name))
  }

  match command {
    :start(name) => {
      state.start_trip(name)
      wording.moves_and_prompt(name, state.trip(name))
    }
    :confirm(name, answer) => {
      state.edit_trip(name, (edit current) => {
        if not current.confirm(answer) {
          fail Rejection(
            :order,
            "{objection(current, answer)}. Next: {wording.prompt(name, current)}",
          )
        }
      })

      updated = state.trip(name)
      if answer is :arrive(_) { return wording.moves_and_prompt(name, updated) }
      Reply { message: wording.prompt(name, updated) }
    }
    :unscan(name, vin) => {
      state.edit_trip(name, (edit current) => {
        current = current.unscanned(vin)
          else fail Rejection(:order, "{vin} isn't scanned. Next: {wording.prompt(name, current)}")
      })

      Reply { message: wording.prompt(name, state.trip(name)) }
    }
    :reopen(name, stop) => {
      state.reopen_stop(name, stop)
      Reply { message: wording.prompt(name, state.trip(name)) }
    }
    :note_damage(name, vin, remark) => {
      state.add_damage_note(name, vin, DamageNote { remark, driver, at: now })
      Reply { message: wording.prompt(name, state.trip(name)) }
    }
  }
}

fn objection(current: Trip, answer: Answer) -> Text {
  waiting = current.cars_on_ground().map(car => car.vin)
  match (answer, current.prompt()) {
    (:close(_), _) if not waiting.is_empty() => "still on the ground: {waiting.join(" ")}"
    (:scan(scanned), :scan(move)) => "{scanned} isn't the next car, which is {move.car.vin}"
    else => "that isn't the next step"
  }
}
