// Everything that the clerk chooses about one shipment.
import json { Json }
import time
import ./cover { Clause, Policy, Reach }
import ./journey { Handover, Leg, Point }
import ./sources { Sources }
import ./terms { Term, TermRule }

pub type Sgd = Decimal(2)

// These limits are far above any real shipment, and keep the sums well inside an Int.
pub type Value = Sgd where 0 <= it <= 1_000_000_000, "Enter an amount from 0 to 1,000,000,000."
pub type Quantity = Int where 1 <= it <= 999, "Enter a whole number from 1 to 999."

pub table Load | label: Str         | code: Str {
  full         | "Full container"   | "FCL"
  shared       | "Shared container" | "LCL"
}

pub table Payment | label: Str         | hint: Str {
  advance         | "Cash in advance"  | "The cargo stays put until the buyer has paid."
  open_account    | "Open account"     | "The seller sends the papers on trust, and is paid later."
  collection      | "Bank collection"  | "The banks hand over the papers once the buyer pays."
  credit          | "Letter of credit" | "Both banks check the papers before anyone pays."
}

pub table Release | label: Str      | hint: Str {
  paper           | "Paper"         | "The original bill of lading travels by courier."
  electronic      | "Electronic"    | "An electronic bill changes hands online."
  telex           | "Telex release" | "The seller surrenders the bill at the origin."
  waybill         | "Sea waybill"   | "A waybill replaces the bill, so no original is needed."
}

pub Load is Json
pub Payment is Json
pub Release is Json

pub fn Payment.goes_through_banks(self) -> Bool { self is :collection | :credit }

pub fn Release.sends_the_bill(self) -> Bool { self is :paper | :electronic }

// The seller's policy as the clerk chose it. One that fell short of the term when she picked it
// `stays_short`, and isn't widened until she asks.
pub data Pick { policy: Policy = Policy {}, stays_short: Bool = false }

pub Pick is Json

// `seller_policy` is the one in force, which `insure_seller` works out from `seller_pick`. A
// shipment that an earlier version saved has no pick, so read that by `clerks_pick`.
pub data Shipment {
  agreed_on: time.Date,
  sails_on: time.Date? = none,
  route_id: Int = 1,
  load: Load = :full,
  containers: Quantity = 1,
  cubic_meters: Quantity = 6,
  value: Value = 80_000,
  term: Term = :cif,
  handover: Handover = Handover { cost: :arrived, risk: :on_board },
  seller_policy: Policy = Policy { reach: :port_to_port, clause: :basic },
  seller_pick: Pick? = none,
  buyer_policy: Policy = Policy {},
  payment: Payment = :credit,
  release: Release = :paper,
  wants_letter: Bool = false,  // The tick for a letter of indemnity, which may not be needed.
  sources: Sources = Sources {},
}

pub Shipment is Json

// The sailing date in days from the sale, which is negative if the ship has already left.
pub fn Shipment.sailing_day(self) -> Int? { time.days_between(@agreed_on, try @sails_on) }

pub fn Shipment.may_use_letter(self) -> Bool { @wants_letter and @release.sends_the_bill() }

// What the charges are counted in: containers if they're full, and cubic meters of a shared one.
pub fn Shipment.units(self) -> Quantity {
  if @load == :full { @containers } else { @cubic_meters }
}

// The shortest policy that runs from where the risk passes to where the seller stops paying.
fn least_policy(handover: Handover, clause: Clause) -> Policy {
  claim result.clause == clause and meets_duty(result, handover, clause)

  starts_inland = Int(handover.risk) < Int(Point.alongside)
  ends_inland = Int(handover.cost) > Int(Point.landed)
  Policy { reach: reach_for(starts_inland, ends_inland), clause }
}

table reach_for(starts_inland: Bool, ends_inland: Bool) -> Reach {
  false | false => :port_to_port
  true  | false => :door_to_port
  false | true  => :port_to_door
  true  | true  => :door_to_door
}

pub fn meets_duty(policy: Policy, handover: Handover, required: Clause) -> Bool {
  claim if result { policy.clause == required or policy.clause == :all_risks }

  claim every leg: Leg {
    if result and handover.payer(leg) == :seller and handover.risk_bearer(leg) == :buyer {
      policy.runs_over(leg)
    }
  }

  // Where the seller pays for legs at the buyer's risk, nothing more than that is asked.
  spec runs_far_enough = every leg: Leg {
    if Int(handover.risk) <= Int(leg) < Int(handover.cost) { policy.runs_over(leg) }
  }

  claim if Int(handover.risk) < Int(handover.cost) and runs_far_enough {
    result == (policy.clause == required or policy.clause == :all_risks)
  }

  policy.is_taken_out()
    and policy.clause.is_at_least(required)
    and Int(policy.reach.start) <= Int(handover.risk)
    and Int(policy.reach.end) >= Int(handover.cost)
}

pub fn falls_short(policy: Policy, handover: Handover, rule: TermRule) -> Bool {
  rule.required_cover is some(clause) and not meets_duty(policy, handover, clause)
}

// Adds to a policy just what it lacks of the duty.
fn widened(policy: Policy, handover: Handover, required: Clause) -> Policy {
  least = least_policy(handover, required)
  if not policy.is_taken_out() { return least }

  starts_inland = policy.reach.start == :works or least.reach.start == :works
  ends_inland = policy.reach.end == :unloaded or least.reach.end == :unloaded
  Policy {
    reach: reach_for(starts_inland, ends_inland),
    clause: if policy.clause.is_at_least(required) { policy.clause } else { required },
  }
}

// Where no pick was saved, the policy in force is hers, unless it's the least that the term
// requires.
pub fn Shipment.clerks_pick(self, rule: TermRule) -> Pick {
  claim if @seller_pick is some(pick) { result == pick }

  if @seller_pick is some(pick) { return pick }
  if rule.required_cover is some(clause) and @seller_policy == least_policy(@handover, clause) {
    return Pick {}
  }

  Pick { policy: @seller_policy, stays_short: falls_short(@seller_policy, @handover, rule) }
}

// The pick is on record, and the seller has all of its policy. That's all that the seller has,
// unless the term widens it, to the smallest policy that meets the duty.
pub spec fn Shipment.honors(self, pick: Pick, rule: TermRule) -> Bool {
  if @seller_pick != some(pick) or not @seller_policy.has_all_of(pick.policy) { return false }
  clause = rule.required_cover else return @seller_policy == pick.policy
  if pick.stays_short { return @seller_policy == pick.policy }

  meets_duty(@seller_policy, @handover, clause) and every other: Policy {
    if other.has_all_of(pick.policy) and meets_duty(other, @handover, clause) {
      other.has_all_of(@seller_policy)
    }
  }
}

// The pick, the rule and the handovers leave only one policy that the seller can have.
pub proof fn one_policy_honors(one: Shipment, other: Shipment, pick: Pick, rule: TermRule) {
  require one.honors(pick, rule) and other.honors(pick, rule) and one.handover == other.handover
  claim one.seller_policy == other.seller_policy
}

// Everything but the seller's policy, and the record of who chose it, is as in the other shipment.
pub spec fn Shipment.is_otherwise(self, other: Shipment) -> Bool {
  self == Shipment { ..other, seller_policy: @seller_policy, seller_pick: @seller_pick }
}

// Gives the seller the clerk's policy, with whatever the term adds to it.
pub fn Shipment.insure_seller(edit self, pick: Pick, rule: TermRule) {
  claim @honors(pick, rule) and @is_otherwise(old self)

  @seller_pick = pick
  @seller_policy = if rule.required_cover is some(clause) and not pick.stays_short {
    widened(pick.policy, @handover, clause)
  } else {
    pick.policy
  }
}

// Takes the new term with these handovers, and widens the clerk's policy as far as it requires.
pub fn Shipment.change_term(
  edit self,
  term: Term,
  handover: Handover,
  from: TermRule,
  to: TermRule,
) {
  claim @is_otherwise(Shipment { ..old self, term, handover })
  claim if to.required_cover is some(clause) { meets_duty(@seller_policy, @handover, clause) }

  hers = @clerks_pick(from).policy
  @term = term
  @handover = handover
  @insure_seller(Pick { policy: hers }, to)
}
