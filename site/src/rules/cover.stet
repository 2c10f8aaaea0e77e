// Which legs are insured. A policy only counts on a leg if whoever bears the risk there can claim
// on it.
import json { Json }
import ./bands { Stretch }
import ./journey { Handover, Leg, Party, Point }

// The Institute Cargo Clauses.
pub table Clause | letter: Str | label: Str {
  basic          | "C"         | "Major accidents"
  all_risks      | "A"         | "All risks"
}

pub Clause is Json

pub fn Clause.is_at_least(self, required: Clause) -> Bool {
  self == :all_risks or required == :basic
}

// How far a policy runs. Each end that reaches inland adds to its premium.
pub table Reach | label: Str     | start: Point | end: Point | inland_ends: Int {
  nowhere       | "No policy"    | :works       | :works     | 0
  port_to_port  | "Port to port" | :alongside   | :landed    | 0
  door_to_port  | "Door to port" | :works       | :landed    | 1
  port_to_door  | "Port to door" | :alongside   | :unloaded  | 1
  door_to_door  | "Door to door" | :works       | :unloaded  | 2
}

pub Reach is Json

pub data Policy { reach: Reach = :nowhere, clause: Clause = :all_risks }

pub Policy is Json

pub fn Policy.is_taken_out(self) -> Bool { @reach != :nowhere }

pub fn Policy.runs_over(self, leg: Leg) -> Bool {
  claim result == (Int(@reach.start) <= Int(leg.start) and Int(leg.end) <= Int(@reach.end))

  Int(@reach.start) <= Int(leg) < Int(@reach.end)
}

// Wherever the other policy runs, this one does too, and on clauses that are no narrower.
pub spec fn Policy.has_all_of(self, other: Policy) -> Bool {
  every leg: Leg {
    if other.runs_over(leg) {
      @runs_over(leg) and (@clause == other.clause or @clause == :all_risks)
    }
  }
}

// Under a term that has the seller insure for the buyer, the seller's policy is assigned to them.
pub data Insurance { seller: Policy, buyer: Policy, is_assigned: Bool }

pub type Cover = insured(Clause, bought_by: Party) | uninsured

pub fn Insurance.policy_of(self, party: Party) -> Policy {
  if party == :seller { @seller } else { @buyer }
}

fn Insurance.pays(self, holder: Party, claimant: Party, leg: Leg) -> Bool {
  @policy_of(holder).runs_over(leg) and (holder == claimant or (holder == :seller and @is_assigned))
}

// Whether anyone would make good a loss on this leg, said from the side of whoever would suffer it.
pub spec fn is_protected(insurance: Insurance, handover: Handover, leg: Leg) -> Bool {
  if Int(leg.end) <= Int(handover.risk) { return insurance.seller.runs_over(leg) }
  insurance.buyer.runs_over(leg) or (insurance.is_assigned and insurance.seller.runs_over(leg))
}

// Where two policies would pay, this gives the wider one.
pub fn Insurance.cover_on(self, leg: Leg, handover: Handover) -> Cover {
  claim (result != :uninsured) == is_protected(self, handover, leg)
  claim if result is :insured(clause, holder) {
    @policy_of(holder).runs_over(leg) and @policy_of(holder).clause == clause
  }

  bearer = handover.risk_bearer(leg)
  by_seller = @pays(:seller, bearer, leg)
  by_buyer = @pays(:buyer, bearer, leg)
  if by_seller and (not by_buyer or @seller.clause.is_at_least(@buyer.clause)) {
    :insured(@seller.clause, :seller)
  } else if by_buyer {
    :insured(@buyer.clause, :buyer)
  } else {
    :uninsured
  }
}

// Each leg is in one stretch, which says "uninsured" exactly when a loss there wouldn't be paid.
pub spec fn Insurance.has_every_gap_in(self, band: [Stretch<Cover>], handover: Handover) -> Bool {
  every leg: Leg {
    bands.depth_at(band, Int(leg)) == 1 and every stretch in band {
      if stretch.has(Int(leg)) {
        (stretch.value != :uninsured) == is_protected(self, handover, leg)
      }
    }
  }
}

pub fn Insurance.band(self, handover: Handover) -> List<Stretch<Cover>> {
  claim @has_every_gap_in(result, handover)

  bands.stretches(Leg.all.map(leg => @cover_on(leg, handover)))
}
