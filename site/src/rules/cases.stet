// Shipments that each make one point well, for a clerk to open in front of a customer.
import json { Json }
import time
import ./changes { with_policy_up_to_date, under_term }
import ./cover { Policy }
import ./desk { Desk }
import ./route { Route }
import ./shipment { Pick, Shipment }

pub table Case | title: Str                  | lesson: Str {
  paid_voyage  | "Paid for, but not at risk" | "The seller buys the voyage that the buyer risks."
  late_papers  | "The ship beats its papers" | "A short hop, two banks and a courier."
  idle_policy  | "Insured, but not covered"  | "A buyer's policy can't cover the seller's legs."
  no_gaps      | "Nothing left to chance"    | "Door to door, with an electronic bill."
}

// A case goes by the desk's longest or shortest route, since the desk may have changed them.
pub fn Case.shipment(self, desk: Desk, agreed_on: time.Date) -> Shipment {
  by_length = desk.routes.sorted_by(route => route.sea_days)
  route = if self == :late_papers { by_length[0] } else { by_length[by_length.size - 1] }
  plain = Shipment { agreed_on, route_id: route.id, seller_pick: Pick {} }
  everywhere = Policy { reach: :door_to_door }
  match self {
    :paid_voyage => under_term(plain, :cpt, desk)
    :late_papers => under_term(plain, :cif, desk)
    :idle_policy =>
      under_term(Shipment { ..plain, load: :shared, buyer_policy: everywhere }, :fob, desk)
    :no_gaps => {
      seller_pick = Pick { policy: everywhere }
      under_term(Shipment { ..plain, seller_pick, release: :electronic }, :cip, desk)
    }
  }
}

// A case that's still as it was opened has none of the clerk's work in it.
pub fn is_untouched(shipment: Shipment, desk: Desk) -> Bool {
  Case.all.any(case => {
    shipment == Shipment { ..case.shipment(desk, shipment.agreed_on), sources: shipment.sources }
  })
}

// A shipment that a case took the place of. Its route is kept too, since the rules may be replaced
// meanwhile.
pub data SetAside { shipment: Shipment, route: Route }

pub SetAside is Json

pub fn SetAside.restored(self, desk: Desk) -> Shipment {
  with_policy_up_to_date(Shipment { ..@shipment, route_id: desk.counterpart(@route).id }, desk)
}
