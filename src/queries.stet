// The requests that only read. Each returns the lines of its listing.
import ./load { Load }
import ./protocol { Query }
import ./slots { slot_count }
import ./state { State }
import ./trailer { Trailer }
import ./wording

pub fn run(state: State, query: Query) -> List<Text> {
  match query {
    :trailer(name) => describe_trailer(state.trailer(name))
    :load(name) => describe_load(state.load(name))
    :plan(name) => wording.plan_lines(state.plan(name))
  }
}

fn describe_trailer(rig: Trailer) -> List<Text> {
  limits = rig.limits
  ramp = rig.ramp.map(bay => slots.label(slots.lower(bay))) else "none"
  var lines: List<Text> = [
    "height={limits.height} gap={rig.gap} ramp={ramp} payload={limits.payload} "
      + "front={limits.front} rear={limits.rear} top-heavy={limits.top_heavy}",
  ]

  for slot in 0..slot_count {
    position = rig.positions[slot] else continue
    lines.push(
      "{slots.label(slot)} floor={position.floor} weight={position.capacity} share={position.share}"
    )
  }

  lines
}

fn describe_load(row: Load) -> List<Text> {
  order = row.order()
  var lines: List<Text> = [
    "status {row.status()}",
    "trailer {order.trailer}",
    "route {order.route.join(" ")}".trim_end(),
  ]

  for car in order.cars {
    lines.push("car {car.vin} {order.stop_name(car.stop)} height={car.height} weight={car.weight}")
  }

  lines
}
