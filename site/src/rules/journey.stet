// The ten points that every shipment passes, the nine legs between them, and the two handovers
// that divide those legs between the seller and the buyer.
import json { Json }

pub table Party | label: Str {
  seller        | "Seller"
  buyer         | "Buyer"
}

pub Party is Json

pub fn Party.other(self) -> Party {
  if self == :seller { :buyer } else { :seller }
}

// `phrase` finishes a sentence such as "The seller pays until the cargo is …".
pub table Point | label: Str      | phrase: Str {
  works         | "Seller's door" | "ready at the seller's door"
  on_truck      | "On truck"      | "on the truck at the seller's door"
  depot         | "Origin depot"  | "handed in at the origin depot"
  alongside     | "Alongside"     | "alongside the ship"
  on_board      | "On board"      | "on board"
  arrived       | "Ship arrives"  | "on the ship at its berth"
  landed        | "Landed"        | "landed on the quay"
  released      | "Released"      | "released from the terminal"
  buyer_door    | "Buyer's door"  | "on the truck at the buyer's door"
  unloaded      | "Unloaded"      | "unloaded at the buyer's door"
}

pub Point is Json

pub table Leg  | label: Str     | start: Point | end: Point {
  loading      | "Loading"      | :works       | :on_truck
  haulage      | "Haulage"      | :on_truck    | :depot
  origin_port  | "Origin port"  | :depot       | :alongside
  lifting_on   | "Lifting on"   | :alongside   | :on_board
  voyage       | "Voyage"       | :on_board    | :arrived
  lifting_off  | "Lifting off"  | :arrived     | :landed
  arrival_port | "Arrival port" | :landed      | :released
  delivery     | "Delivery"     | :released    | :buyer_door
  unloading    | "Unloading"    | :buyer_door  | :unloaded
}

pub Leg is Json

// The legs join up, so no part of the journey lies outside them.
claim every leg: Leg { Int(leg.start) == Int(leg) and Int(leg.end) == Int(leg) + 1 }
claim Point.all.size == Leg.all.size + 1

// Where the seller stops paying, and where the seller stops bearing the risk.
pub data Handover { cost: Point, risk: Point }

pub Handover is Json

// A leg is the seller's if it's over by the time of the handover, and otherwise the buyer's.
pub fn party_for(leg: Leg, handover: Point) -> Party {
  claim (result == :seller) == (Int(leg.end) <= Int(handover))
  claim (result == :buyer) == (Int(leg.start) >= Int(handover))

  if Int(leg) < Int(handover) { :seller } else { :buyer }
}

pub fn Handover.payer(self, leg: Leg) -> Party { party_for(leg, @cost) }

pub fn Handover.risk_bearer(self, leg: Leg) -> Party { party_for(leg, @risk) }

// A seller who has handed over the risk never gets it back, wherever the cost ends.
pub proof fn risk_passes_once(handover: Handover, earlier: Leg, later: Leg, cost: Point) {
  claim if Int(earlier) < Int(later) and handover.risk_bearer(earlier) == :buyer {
    handover.risk_bearer(later) == :buyer
  }

  claim Handover { ..handover, cost }.risk_bearer(later) == handover.risk_bearer(later)
}

test "the seller can pay for a voyage that's at the buyer's risk" {
  handover = Handover { cost: :arrived, risk: :on_board }
  expect handover.payer(:voyage) == :seller and handover.risk_bearer(:voyage) == :buyer
  expect handover.risk_bearer(:lifting_on) == :seller and handover.payer(:lifting_off) == :buyer
}

expect Leg.all.all(leg => party_for(leg, :works) == :buyer)
expect Leg.all.all(leg => party_for(leg, :unloaded) == :seller)
