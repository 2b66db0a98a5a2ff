// The requests that only read. Each returns the lines of its listing.
import ./order { Order }
import ./protocol { Query }
import ./slots { slot_count }
import ./state { State }
import ./trailer { Trailer }

pub fn run(state: State, query: Query) -> List<Text> {
  match query {
    :trailer(name) => describe_trailer(state.trailer(name))
    :load(name) => describe_order(state.load(name))
  }
}

fn describe_trailer(rig: Trailer) -> List<Text> {
  limits = rig.limits
  ramp = rig.ramp.map(bay => slots.label(slots.lower(bay))) else "none"
  var lines: List<Text> = [
    "height={limits.height} gap={rig.gap} ramp={ramp} payload={limits.payload} "
      + "front={limits.front} rear={limits.rear} top-heavy={limits.top_heavy}",
  ]

  for slot in 0..slot_count {
    position = rig.positions[slot] else continue
    lines.push(
      "{slots.label(slot)} floor={position.floor} weight={position.capacity} share={position.share}"
    )
  }

  lines
}

fn describe_order(load: Order) -> List<Text> {
  var lines: List<Text> = ["trailer {load.trailer}", "route {load.route.join(" ")}".trim_end()]
  for car in load.cars {
    lines.push("car {car.vin} {load.stop_name(car.stop)} height={car.height} weight={car.weight}")
  }

  lines
}
