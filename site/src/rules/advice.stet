// What the clerk should point out about a plan. The notices' buttons are in remedies.stet.
import ./bands { Stretch }
import ./cover { Clause }
import ./desk { Desk }
import ./journey { Leg, Party, Point }
import ./plan { Plan }
import ./shipment { Shipment, meets_duty }
import ./tariff { Condition }
import ./terms { Term }

// These legs are uninsured, and a loss on them would fall on `party`.
pub data Gap { party: Party, start: Int, end: Int }

// Whoever is left with the loss if the buyer takes the cargo and doesn't pay.
pub table Creditor | phrase: Str {
  seller           | "the seller"
  buyers_bank      | "the buyer's bank"
}

pub type Notice =
  | papers_late(days: Int)
  | papers_in_time(days_early: Int)
  | sailing_missed(day: Int)
  | cargo_held(days: Int)
  | unpaid(Creditor)
  | unpriced(Condition)
  | varied
  | duty_unmet(Clause)
  | uninsured(Gap)
  | better_for_containers(Term)

// Who would be out of pocket after a loss on this leg, if anyone would.
spec fn loser_on(plan: Plan, leg: Leg) -> Party? {
  handover = plan.shipment.handover
  if cover.is_protected(plan.insurance, handover, leg) { return none }
  if Int(leg.end) <= Int(handover.risk) { :seller } else { :buyer }
}

spec fn Gap.has(self, leg: Leg) -> Bool { @start <= Int(leg) < @end }

spec fn Gap.is_true_of(self, plan: Plan) -> Bool {
  0 <= @start < @end <= Leg.all.size and every leg: Leg {
    if @has(leg) { loser_on(plan, leg) == @party }
  }
}

spec fn Notice.warns_of(self, leg: Leg) -> Bool { self is :uninsured(gap) and gap.has(leg) }

pub fn notices(plan: Plan) -> List<Notice> {
  // The first notice is a warning exactly when the papers would come after the ship.
  spec papers_day = plan.days.papers_day(plan.shipment)
  claim (result[0] is :papers_late(_)) == (papers_day > plan.days.day(:arrived))
  claim if result[0] is :papers_late(days) { days == papers_day - plan.days.day(:arrived) }

  // A letter of indemnity never makes that warning go away.
  claim if plan.has(:indemnity) { result[0] is :papers_late(_) }

  claim every day: Int {
    result.has(:sailing_missed(day)) == (plan.missed_sailing() == day)
  }

  // Cargo that can be taken unpaid gets a warning, which names who would lose.
  claim every creditor: Creditor {
    result.has(:unpaid(creditor)) == (unpaid_creditor(plan) == creditor)
  }

  claim every answer: Condition { result.has(:unpriced(answer)) == (plan.unpriced == answer) }

  // Each uninsured leg is in one notice, which names who would lose and takes in no insured leg.
  claim every leg: Leg {
    if loser_on(plan, leg) is not none { result.count(notice => notice.warns_of(leg)) == 1 }
  }

  claim every notice in result {
    if notice is :uninsured(gap) { gap.is_true_of(plan) }
  }

  // A seller is told whenever the policy falls short of what the term requires.
  claim every clause: Clause {
    result.has(:duty_unmet(clause))
      == (plan.rule.required_cover == clause
        and not meets_duty(plan.shipment.seller_policy, plan.shipment.handover, clause))
  }

  var found: List<Notice> = [papers_notice(plan)]
  if plan.missed_sailing() is some(day) { found.push(:sailing_missed(day)) }
  held = plan.days.days_held(plan.shipment)
  if held > 0 and not plan.days.are_papers_late(plan.shipment) { found.push(:cargo_held(held)) }
  if unpaid_creditor(plan) is some(creditor) { found.push(:unpaid(creditor)) }
  if plan.unpriced is some(answer) { found.push(:unpriced(answer)) }

  (term, handover) = (plan.shipment.term, plan.shipment.handover)
  if plan.is_varied() { found.push(:varied) }
  if plan.rule.required_cover is some(clause)
      and not meets_duty(plan.shipment.seller_policy, handover, clause) {
    found.push(:duty_unmet(clause))
  }

  open = gaps(plan)
  for at, gap in open {
    invariant every leg: Leg {
      found.count(notice => notice.warns_of(leg)) == open[..at].count(it => it.has(leg))
    }

    found.push(:uninsured(gap))
  }

  if term.for_containers() is some(other)
      and Int(handover.risk) > Int(Point.depot)
      and not plan.is_varied() {
    found.push(:better_for_containers(other))
  }

  found
}

fn papers_notice(plan: Plan) -> Notice {
  late = plan.days.days_late(plan.shipment)
  if plan.days.are_papers_late(plan.shipment) { :papers_late(late) } else { :papers_in_time(-late) }
}

// It's none if the buyer has to pay to get the cargo. Dates don't count, since a payment that's
// planned for an earlier day can still be withheld.
pub fn unpaid_creditor(plan: Plan) -> Creditor? {
  spec skips_the_banks = plan.shipment.release == :waybill or plan.documents(:buyer).has(:indemnity)
  claim result == match plan.shipment.payment {
    :advance => none
    :open_account => some(Creditor.seller)
    :collection => if skips_the_banks { some(Creditor.seller) } else { none }
    :credit => if skips_the_banks { some(Creditor.buyers_bank) } else { none }
  }

  payment = plan.shipment.payment
  needs_no_bill = plan.shipment.release == :waybill or plan.days.uses_letter
  if payment == :open_account or (payment.goes_through_banks() and needs_no_bill) {
    if payment == :credit { :buyers_bank } else { :seller }
  } else {
    none
  }
}

// A customer who isn't warned can count on the money: the cargo doesn't leave the seller until it's
// paid for, or its delivery order isn't begun until the bank is paid. That's so on any desk.
pub proof fn no_cargo_goes_unpaid_unsaid(plan: Plan) {
  spec is_told = notices(plan).any(notice => notice is :unpaid(_))
  claim is_told
    or (plan.has(:prepayment) and plan.days.follows(:collected, :prepayment))
    or (plan.has(:paid) and plan.days.follows(:delivery_order, :paid))
}

// An answer is never quoted for nothing without a word, just because the desk has no charge for it.
pub proof fn no_answer_goes_unpriced_unsaid(shipment: Shipment, desk: Desk, answer: Condition) {
  spec drawn = Plan(shipment, desk)
  spec is_in_use = match answer {
    :telex => shipment.release == :telex
    :waybill => shipment.release == :waybill
    :indemnity => drawn.has(:indemnity)
    else => false
  }

  claim notices(drawn).has(:unpriced(answer))
    == (is_in_use and every fee in desk.tariff.fees { fee.condition != answer })
}

fn exposed_party(plan: Plan, leg: Leg) -> Party? {
  claim result == loser_on(plan, leg)

  handover = plan.shipment.handover
  if plan.insurance.cover_on(leg, handover) == :uninsured {
    handover.risk_bearer(leg)
  } else {
    none
  }
}

fn gaps(plan: Plan) -> List<Gap> {
  claim every leg: Leg {
    if loser_on(plan, leg) is not none { result.count(gap => gap.has(leg)) == 1 }
  }

  claim every gap in result { gap.is_true_of(plan) }

  exposure = bands.stretches(Leg.all.map(leg => exposed_party(plan, leg)))
  prove every leg: Leg { bands.depth_at(exposure, Int(leg)) == 1 }
  var found = List<Gap>()
  for at, stretch in exposure {
    invariant every leg: Leg {
      if loser_on(plan, leg) is not none {
        found.count(gap => gap.has(leg)) == bands.depth_at(exposure[..at], Int(leg))
      }
    }

    party = stretch.value else continue
    found.push(Gap { party, start: stretch.start, end: stretch.end })
  }

  found
}

// A customer who reads only the notices, as in an email, hears of every gap that the strip shows.
pub proof fn no_gap_goes_unsaid(shipment: Shipment, desk: Desk, leg: Leg) {
  spec drawn = Plan(shipment, desk)
  spec is_told = notices(drawn).any(notice => notice.warns_of(leg))
  claim every stretch in drawn.cover {
    if stretch.has(Int(leg)) { is_told == (stretch.value == :uninsured) }
  }

  claim if not shipment.seller_policy.runs_over(leg) and not shipment.buyer_policy.runs_over(leg) {
    is_told
  }
}
