// The requests that only read.
import time
import ./load { Load }
import ./names { Name }
import ./protocol { Query }
import ./replies { Rejection, Reply }
import ./slots { slot_count }
import ./state { State }
import ./trailer { Trailer }
import ./wording

const page_size = 100

pub fn run(state: State, query: Query) -> Reply {
  claim if query is :moves(name) and state.trip(name) returns current {
    succeeds and wording.lists_moves(result, current)
  }

  match query {
    :trailer(name) => Reply { listing: describe_trailer(state.trailer(name)) }
    :loads(after) => {
      page = state.load_names(after else "", page_size)
      Reply { listing: page.map(name => "{name} {state.load(name).status()}") }
    }
    :load(name) => Reply { listing: describe_load(state.load(name)) }
    :plan(name) => {
      unloads_at_change = state.load(name).trip()?.unloads_at_change
      Reply { listing: wording.plan_lines(state.plan(name), unloads_at_change) }
    }
    :damage(name) => Reply { listing: describe_damage(state, name) }
    :next(name) => Reply { message: wording.prompt(name, state.trip(name)) }
    :moves(name) => wording.moves_and_prompt(name, state.trip(name))
  }
}

fn describe_trailer(rig: Trailer) -> List<Text> {
  limits = rig.limits
  ramp = rig.ramp.map(bay => slots.label(slots.lower(bay))) else "none"
  var lines: List<Text> = [
    "height={limits.height} gap={rig.gap} ramp={ramp} payload={limits.payload} "
      + "front={limits.front} rear={limits.rear} top-heavy={limits.top_heavy}"
      + optional_field("lift", limits.lift),
  ]

  for slot in 0..slot_count {
    position = rig.positions[slot] else continue
    lines.push(
      "{slots.label(slot)} floor={position.floor} weight={position.capacity} share={position.share}"
        + optional_field("highest", position.highest)
    )
  }

  lines
}

// With a space before it, or empty if it isn't set.
fn optional_field(key: Str, value: Int?) -> Text { value.map(number => " {key}={number}") else "" }

fn describe_load(row: Load) -> List<Text> {
  order = row.order()
  var lines: List<Text> = [
    "status {row.status()}",
    "trailer {order.trailer}",
    "route {order.route.join(" ")}".trim_end(),
  ]

  first = row.trip()?.order_at_start() else row.order()
  for car in order.cars {
    dealer = order.stop_name(car.stop)
    first_dealer = first.stop_name(first.car(car.vin).stop)
    was = if first_dealer == dealer { "" } else { " was={first_dealer}" }
    lines.push("car {car.vin} {dealer} height={car.height} weight={car.weight}{was}")
  }

  if row.trip() is some(current) { lines += current.left.map(vin => "left {vin}") }
  lines
}

fn describe_damage(state: State, name: Name) -> List<Text> {
  row = state.load(name)
  current = row.trip() else fail Rejection(:conflict, "{name} hasn't started")

  var lines = List<Text>()
  for vin in current.plan.order.cars.map(car => car.vin) + current.left {
    notes = state.damage_notes(name, vin)
    for note in notes {
      lines.push("{vin} {time.format(note.at)} {note.driver}: {note.remark}")
    }

    if not current.inspected.has(vin) {
      lines.push("{vin} not inspected")
    } else if notes.is_empty() {
      lines.push("{vin} no damage")
    }
  }

  lines
}
