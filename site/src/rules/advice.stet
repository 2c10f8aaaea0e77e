// What the clerk should point out about a plan, and the changes that would help.
import ../words
import ./bands { Stretch }
import ./changes
import ./cover { Clause, Policy }
import ./desk { Desk }
import ./journey { Leg, Party, Point }
import ./plan { Plan }
import ./shipment { Shipment, meets_duty }
import ./sources { Sources }
import ./tariff { Condition }
import ./terms { Term }

// These legs are uninsured, and a loss on them would fall on `party`.
pub data Gap { party: Party, start: Int, end: Int }

// Whoever is left with the loss if the buyer takes the cargo and doesn't pay.
pub table Creditor | phrase: Str {
  seller           | "the seller"
  buyers_bank      | "the buyer's bank"
}

pub type Notice =
  | papers_late(days: Int)
  | papers_in_time(days_early: Int)
  | sailing_missed(day: Int)
  | cargo_held(days: Int)
  | unpaid(Creditor)
  | unpriced(Condition)
  | varied
  | duty_unmet(Clause)
  | uninsured(Gap)
  | better_for_containers(Term)

// Who would be out of pocket after a loss on this leg, if anyone would.
spec fn loser_on(plan: Plan, leg: Leg) -> Party? {
  handover = plan.shipment.handover
  if cover.is_protected(plan.insurance, handover, leg) { return none }
  if Int(leg.end) <= Int(handover.risk) { :seller } else { :buyer }
}

spec fn Gap.has(self, leg: Leg) -> Bool { @start <= Int(leg) < @end }

spec fn Gap.is_true_of(self, plan: Plan) -> Bool {
  0 <= @start < @end <= Leg.all.size and every leg: Leg {
    if @has(leg) { loser_on(plan, leg) == @party }
  }
}

spec fn Notice.warns_of(self, leg: Leg) -> Bool { self is :uninsured(gap) and gap.has(leg) }

pub fn notices(plan: Plan) -> List<Notice> {
  // The first notice is a warning exactly when the papers would come after the ship.
  spec papers_day = plan.days.papers_day(plan.shipment)
  claim (result[0] is :papers_late(_)) == (papers_day > plan.days.day(:arrived))
  claim if result[0] is :papers_late(days) { days == papers_day - plan.days.day(:arrived) }

  // A letter of indemnity never makes that warning go away.
  claim if plan.has(:indemnity) { result[0] is :papers_late(_) }

  claim every day: Int {
    result.has(:sailing_missed(day)) == (plan.missed_sailing() == day)
  }

  // Cargo that can be taken unpaid gets a warning, which names who would lose.
  claim every creditor: Creditor {
    result.has(:unpaid(creditor)) == (unpaid_creditor(plan) == creditor)
  }

  claim every answer: Condition { result.has(:unpriced(answer)) == (plan.unpriced == answer) }

  // Each uninsured leg is in one notice, which names who would lose and takes in no insured leg.
  claim every leg: Leg {
    if loser_on(plan, leg) is not none { result.count(notice => notice.warns_of(leg)) == 1 }
  }

  claim every notice in result {
    if notice is :uninsured(gap) { gap.is_true_of(plan) }
  }

  // A seller is told whenever the policy falls short of what the term requires.
  claim every clause: Clause {
    result.has(:duty_unmet(clause))
      == (plan.rule.required_cover == clause
        and not meets_duty(plan.shipment.seller_policy, plan.shipment.handover, clause))
  }

  var found: List<Notice> = [papers_notice(plan)]
  if plan.missed_sailing() is some(day) { found.push(:sailing_missed(day)) }
  held = plan.days.days_held(plan.shipment)
  if held > 0 and not plan.days.are_papers_late(plan.shipment) { found.push(:cargo_held(held)) }
  if unpaid_creditor(plan) is some(creditor) { found.push(:unpaid(creditor)) }
  if plan.unpriced is some(answer) { found.push(:unpriced(answer)) }

  (term, handover) = (plan.shipment.term, plan.shipment.handover)
  if plan.is_varied() { found.push(:varied) }
  if plan.rule.required_cover is some(clause)
      and not meets_duty(plan.shipment.seller_policy, handover, clause) {
    found.push(:duty_unmet(clause))
  }

  open = gaps(plan)
  for at, gap in open {
    invariant every leg: Leg {
      found.count(notice => notice.warns_of(leg)) == open[..at].count(it => it.has(leg))
    }

    found.push(:uninsured(gap))
  }

  if term.for_containers() is some(other)
      and Int(handover.risk) > Int(Point.depot)
      and not plan.is_varied() {
    found.push(:better_for_containers(other))
  }

  found
}

fn papers_notice(plan: Plan) -> Notice {
  late = plan.days.days_late(plan.shipment)
  if plan.days.are_papers_late(plan.shipment) { :papers_late(late) } else { :papers_in_time(-late) }
}

// It's none if the buyer has to pay to get the cargo. Dates don't count, since a payment that's
// planned for an earlier day can still be withheld.
fn unpaid_creditor(plan: Plan) -> Creditor? {
  spec skips_the_banks = plan.shipment.release == :waybill or plan.documents(:buyer).has(:indemnity)
  claim result == match plan.shipment.payment {
    :advance => none
    :open_account => some(Creditor.seller)
    :collection => if skips_the_banks { some(Creditor.seller) } else { none }
    :credit => if skips_the_banks { some(Creditor.buyers_bank) } else { none }
  }

  payment = plan.shipment.payment
  needs_no_bill = plan.shipment.release == :waybill or plan.days.uses_letter
  if payment == :open_account or (payment.goes_through_banks() and needs_no_bill) {
    if payment == :credit { :buyers_bank } else { :seller }
  } else {
    none
  }
}

// A customer who isn't warned can count on the money: the cargo doesn't leave the seller until it's
// paid for, or its delivery order isn't begun until the bank is paid. That's so on any desk.
pub proof fn no_cargo_goes_unpaid_unsaid(plan: Plan) {
  spec is_told = notices(plan).any(notice => notice is :unpaid(_))
  claim is_told
    or (plan.has(:prepayment) and plan.days.follows(:collected, :prepayment))
    or (plan.has(:paid) and plan.days.follows(:delivery_order, :paid))
}

// An answer is never quoted for nothing without a word, just because the desk has no charge for it.
pub proof fn no_answer_goes_unpriced_unsaid(shipment: Shipment, desk: Desk, answer: Condition) {
  spec drawn = Plan(shipment, desk)
  spec is_in_use = match answer {
    :telex => shipment.release == :telex
    :waybill => shipment.release == :waybill
    :indemnity => drawn.has(:indemnity)
    else => false
  }

  claim notices(drawn).has(:unpriced(answer))
    == (is_in_use and every fee in desk.tariff.fees { fee.condition != answer })
}

fn exposed_party(plan: Plan, leg: Leg) -> Party? {
  claim result == loser_on(plan, leg)

  handover = plan.shipment.handover
  if plan.insurance.cover_on(leg, handover) == :uninsured {
    handover.risk_bearer(leg)
  } else {
    none
  }
}

fn gaps(plan: Plan) -> List<Gap> {
  claim every leg: Leg {
    if loser_on(plan, leg) is not none { result.count(gap => gap.has(leg)) == 1 }
  }

  claim every gap in result { gap.is_true_of(plan) }

  exposure = bands.stretches(Leg.all.map(leg => exposed_party(plan, leg)))
  prove every leg: Leg { bands.depth_at(exposure, Int(leg)) == 1 }
  var found = List<Gap>()
  for at, stretch in exposure {
    invariant every leg: Leg {
      if loser_on(plan, leg) is not none {
        found.count(gap => gap.has(leg)) == bands.depth_at(exposure[..at], Int(leg))
      }
    }

    party = stretch.value else continue
    found.push(Gap { party, start: stretch.start, end: stretch.end })
  }

  found
}

// A customer who reads only the notices, as in an email, hears of every gap that the strip shows.
pub proof fn no_gap_goes_unsaid(shipment: Shipment, desk: Desk, leg: Leg) {
  spec drawn = Plan(shipment, desk)
  spec is_told = notices(drawn).any(notice => notice.warns_of(leg))
  claim every stretch in drawn.cover {
    if stretch.has(Int(leg)) { is_told == (stretch.value == :uninsured) }
  }

  claim if not shipment.seller_policy.runs_over(leg) and not shipment.buyer_policy.runs_over(leg) {
    is_told
  }
}

// A change that the page can offer, and the shipment that it would lead to.
pub data Remedy { label: Text, shipment: Shipment }

// A notice's button changes only the part of the shipment that the notice is about.
spec fn keeps_to(notice: Notice, was: Shipment, now: Shipment) -> Bool {
  match notice {
    :papers_late(_) => now == Shipment {
      ..was,
      release: now.release,
      payment: now.payment,
      wants_letter: now.wants_letter,
    }
    :varied | :better_for_containers(_) => now.is_otherwise(Shipment {
      ..was,
      term: now.term,
      handover: now.handover,
      sources: Sources { ..now.sources, route: was.sources.route },
    })
    :uninsured(gap) if gap.party == :buyer => now
      == Shipment { ..was, buyer_policy: now.buyer_policy }
    :uninsured(_) | :duty_unmet(_) => now.is_otherwise(was)
    :papers_in_time(_) | :sailing_missed(_) | :cargo_held(_) | :unpaid(_) | :unpriced(_) =>
      now == was
  }
}

pub fn remedies(notice: Notice, now: Shipment, desk: Desk) -> List<Remedy> {
  claim every remedy in result { keeps_to(notice, now, remedy.shipment) }

  match notice {
    :papers_late(days) => faster_papers(now, days, desk) + sooner_releases(now, desk)
    :varied => ways_out_of_varied(now, desk)
    :duty_unmet(_) => [
      Remedy { label: "Buy that policy", shipment: changes.with_required_cover(now, desk) },
    ]
    :uninsured(gap) => [insure(gap.party, now, desk)]
    :better_for_containers(term) => [switch_to(term, now, desk)]
    :papers_in_time(_) | :sailing_missed(_) | :cargo_held(_) | :unpaid(_) | :unpriced(_) => []
  }
}

// The desk's own handovers needn't be standard, and there's no going back to those from themselves.
fn ways_out_of_varied(now: Shipment, desk: Desk) -> List<Remedy> {
  var found = terms.matching(now.handover).map(term => rename_to(term, now, desk))
  if now.handover != desk.rule_for(now.term).handover { found.push(switch_to(now.term, now, desk)) }
  found
}

fn switch_to(term: Term, now: Shipment, desk: Desk) -> Remedy {
  Remedy {
    label: if term == now.term { "Back to the usual {term.code}" } else { "Switch to {term.code}" },
    shipment: changes.under_term(now, term, desk),
  }
}

// The notice has just said that the handovers fit this term, so its button keeps them, even if the
// desk set them. Choosing the term would keep only those that the clerk had moved.
fn rename_to(term: Term, now: Shipment, desk: Desk) -> Remedy {
  Remedy {
    label: "Switch to {term.code}",
    shipment: changes.under_term_keeping_handovers(now, term, desk),
  }
}

fn insure(party: Party, now: Shipment, desk: Desk) -> Remedy {
  Remedy {
    label: "Insure the {party.name} door to door",
    shipment: match party {
      :seller =>
        changes.with_seller_policy(now, Policy { ..now.seller_policy, reach: :door_to_door }, desk)
      :buyer => Shipment {
        ..now,
        buyer_policy: Policy { ..now.buyer_policy, reach: :door_to_door },
      }
    },
  }
}

// What a button for late papers has to own up to, since it would lead from one plan to the other.
fn caveats(now: Plan, trial: Plan) -> Text {
  risk = if unpaid_creditor(trial) is none { "" } else { ", unpaid" }
  loses_sailing = now.missed_sailing() is none and trial.missed_sailing() is not none
  if loses_sailing { "{risk}, misses the ship" } else { risk }
}

// Tries the mildest change first, and offers each only if it gains on the one before.
fn faster_papers(now: Shipment, days_late: Int, desk: Desk) -> List<Remedy> {
  online = Shipment { ..now, release: :electronic }
  prepaid = Shipment { ..online, payment: :advance }
  trials = [("Release electronically", online), ("Cash in advance, electronic release", prepaid)]

  as_it_is = Plan(now, desk)
  var found = List<Remedy>(), best = days_late
  for (change, shipment) in trials {
    trial = Plan(shipment, desk)
    late = trial.days.days_late(shipment)
    if best <= 0 or late >= best { continue }
    outcome = if late <= 0 { "in time" } else { "{late.with_noun("day", "days")} late" }
    found.push(Remedy { label: "{change}: {outcome}{caveats(as_it_is, trial)}", shipment })
    best = late
  }

  found
}

// Offers each of the three answers that would release the cargo sooner with nothing else changed.
fn sooner_releases(now: Shipment, desk: Desk) -> List<Remedy> {
  claim every other: Shipment {
    result.any(remedy => remedy.shipment == other)
      == (is_one_answer_from(now, other)
        and Plan(other, desk).days.day(:released) < Plan(now, desk).days.day(:released))
  }

  trials = [
    ("Telex release", Shipment { ..now, release: :telex }),
    ("Sea waybill", Shipment { ..now, release: :waybill }),
    ("Letter of indemnity", Shipment { ..now, wants_letter: true }),
  ]

  as_it_is = Plan(now, desk)
  var found = List<Remedy>()
  for (answer, shipment) in trials {
    trial = Plan(shipment, desk)
    day = trial.days.day(:released)
    if day >= as_it_is.days.day(:released) { continue }
    found.push(Remedy {
      label: "{answer}: cargo released {words.date(trial, day)}{caveats(as_it_is, trial)}",
      shipment,
    })
  }

  found
}

spec fn is_one_answer_from(now: Shipment, other: Shipment) -> Bool {
  other == Shipment { ..now, wants_letter: true }
    or (other.release is :telex | :waybill and other == Shipment { ..now, release: other.release })
}
