// How plans are put to people.
import ./gauge { Breach }
import ./order { Order }
import ./plan { Plan }
import ./slots { bay_count, slot_count }

pub fn plan_lines(proposal: Plan) -> List<Text> {
  var lines: List<Text> = ["temporary-unloads {proposal.temporary_unloads()}"]
  for leg, dealer in proposal.order.route {
    cars = proposal.legs[leg]
    reading = gauge.read(proposal.rig, cars)
    lines.push(
      "leg to {dealer} height={reading.height} payload={reading.payload} front={reading.front} "
        + "rear={reading.rear} top-heavy={reading.top_heavy}{deck_settings(proposal, leg)}"
    )

    for slot in 0..slot_count {
      car = cars[slot] else continue
      lines.push("  {slots.label(slot)} {car.vin} {proposal.order.stop_name(car.stop)}")
    }
  }

  lines
}

// The height of each upper position's floor on a leg, with a space before each.
fn deck_settings(proposal: Plan, leg: Int) -> Text {
  var text = ""
  for bay in 1..=bay_count {
    height = gauge.deck_height(proposal.rig, proposal.legs[leg], bay) else continue
    text.add(" {slots.label(slots.upper(bay))}={height}")
  }

  text
}

pub fn no_plan(load: Order, leg: Int, breach: Breach) -> Text {
  problem: Text = match breach {
    :no_position(slot) => "uses {slots.label(slot)}, which the trailer lacks"
    :capacity(slot, over) => "is {over} kg over the weight limit of {slots.label(slot)}"
    :height(over) => "is {over} mm over the height limit"
    :payload(over) => "is {over} kg over the payload limit"
    :front(over) => "is {over} kg over the front limit"
    :rear(over) => "is {over} kg over the rear limit"
    :top_heavy(over) => "is {over} kg over the top-heavy limit"
  }

  "the best layout found for leaving {load.stop_name(leg)} {problem}"
}
