// A load, at each stage of its life.
import ./names { Name, Vin }
import ./order { Order }
import ./plan { Plan }
import ./trip { Trip }

pub type Load = draft(Order) | planned(Plan) | started(Trip) | abandoned(Trip)

pub fn Load.order(self) -> Order {
  match self {
    :draft(entered) => entered
    :planned(proposal) => proposal.order
    :started(current) | :abandoned(current) => current.plan.order
  }
}

pub fn Load.trip(self) -> read Trip? {
  match self {
    :draft(_) | :planned(_) => none
    :started(current) | :abandoned(current) => current
  }
}

pub fn Load.status(self) -> Text {
  match self {
    :draft(_) => "draft"
    :planned(_) => "planned"
    :started(current) if current.is_finished() => "delivered"
    :started(current) if current.is_closed => "driving to {current.plan.order.route[current.stop]}"
    :started(current) => "at {current.plan.order.stop_name(current.stop)}"
    :abandoned(_) => "abandoned"
  }
}

// An ended load no longer holds its cars or its trailer, though REOPEN may take them back.
pub fn Load.has_ended(self) -> Bool {
  match self {
    :draft(_) | :planned(_) => false
    :started(current) => current.is_finished()
    :abandoned(_) => true
  }
}

pub fn Load.is_under_way(self) -> Bool { self is :started(_) and not @has_ended() }

// These two are for claims, so they don't rely on the methods above.
pub spec fn Load.uses_trailer(self, name: Name) -> Bool {
  self is :started(current) and not current.is_finished() and current.plan.order.trailer == name
}

pub spec fn Load.holds_car(self, vin: Vin) -> Bool {
  match self {
    :draft(entered) => lists_car(entered, vin)
    :planned(proposal) => lists_car(proposal.order, vin)
    :started(current) => not current.is_finished() and lists_car(current.plan.order, vin)
    :abandoned(_) => false
  }
}

spec fn lists_car(entered: Order, vin: Vin) -> Bool {
  any car in entered.cars { car.vin == vin }
}
