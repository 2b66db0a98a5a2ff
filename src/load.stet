// A load, at each stage of its life.
import ./order { Order }
import ./plan { Plan }

pub type Load = draft(Order) | planned(Plan)

pub fn Load.order(self) -> Order {
  match self {
    :draft(entered) => entered
    :planned(proposal) => proposal.order
  }
}

pub fn Load.status(self) -> Text {
  match self {
    :draft(_) => "draft"
    :planned(_) => "planned"
  }
}
