// What the clerk should point out about a plan, and the changes that would help.
import ./bands { Stretch }
import ./cover { Clause, Policy }
import ./desk { Desk }
import ./journey { Leg, Party, Point }
import ./plan { Plan }
import ./shipment { Shipment, meets_duty }
import ./terms { Term }

// These legs are uninsured, and a loss on them would fall on `party`.
pub data Gap { party: Party, start: Int, end: Int }

pub type Notice =
  | papers_late(days: Int)
  | papers_in_time(days_early: Int)
  | cargo_held(days: Int)
  | varied
  | duty_unmet(Clause)
  | uninsured(Gap)
  | better_for_containers(Term)

pub fn notices(plan: Plan) -> List<Notice> {
  // The first notice is a warning exactly when the papers would come after the ship.
  claim (result[0] is :papers_late(_)) == (plan.days.day(:received) > plan.days.day(:arrived))

  var found: List<Notice> = [papers_notice(plan)]
  held = plan.days.days_held(plan.shipment)
  if held > 0 and not plan.days.are_papers_late() { found.push(:cargo_held(held)) }

  (term, handover) = (plan.shipment.term, plan.shipment.handover)
  if plan.is_varied() { found.push(:varied) }
  if plan.rule.required_cover is some(clause)
      and not meets_duty(plan.shipment.seller_policy, handover, clause) {
    found.push(:duty_unmet(clause))
  }

  for gap in gaps(plan) { found.push(:uninsured(gap)) }
  if term.for_containers() is some(other)
      and Int(handover.risk) > Int(Point.depot)
      and not plan.is_varied() {
    found.push(:better_for_containers(other))
  }

  found
}

fn papers_notice(plan: Plan) -> Notice {
  late = plan.days.days_late()
  if plan.days.are_papers_late() { :papers_late(late) } else { :papers_in_time(-late) }
}

fn exposed_party(plan: Plan, leg: Leg) -> Party? {
  handover = plan.shipment.handover
  if plan.insurance.cover_on(leg, handover) == :uninsured {
    handover.risk_bearer(leg)
  } else {
    none
  }
}

fn gaps(plan: Plan) -> List<Gap> {
  exposure = bands.stretches(Leg.all.map(leg => exposed_party(plan, leg)))
  exposure.filter_map(stretch => Gap {
    party: try stretch.value,
    start: stretch.start,
    end: stretch.end,
  })
}

// A change that the page can offer, and the shipment that it would lead to.
pub data Remedy { label: Text, shipment: Shipment }

// A notice's button changes only the part of the shipment that the notice is about.
spec fn keeps_to(notice: Notice, was: Shipment, now: Shipment) -> Bool {
  match notice {
    :papers_late(_) => now == Shipment { ..was, release: now.release, payment: now.payment }
    :varied | :better_for_containers(_) =>
      now.is_otherwise(Shipment { ..was, term: now.term, handover: now.handover })
    :uninsured(gap) if gap.party == :buyer => now
      == Shipment { ..was, buyer_policy: now.buyer_policy }
    :uninsured(_) | :duty_unmet(_) => now.is_otherwise(was)
    :papers_in_time(_) | :cargo_held(_) => now == was
  }
}

pub fn remedies(notice: Notice, now: Shipment, desk: Desk) -> List<Remedy> {
  claim every remedy in result { keeps_to(notice, now, remedy.shipment) }

  match notice {
    :papers_late(days) => faster_papers(now, days, desk)
    :varied => (terms.matching(now.handover) + [now.term]).map(term => switch_to(term, now, desk))
    :duty_unmet(_) => [
      Remedy { label: "Buy that policy", shipment: plan.with_required_cover(now, desk) },
    ]
    :uninsured(gap) => [insure(gap.party, now, desk)]
    :better_for_containers(term) => [switch_to(term, now, desk)]
    :papers_in_time(_) | :cargo_held(_) => []
  }
}

fn switch_to(term: Term, now: Shipment, desk: Desk) -> Remedy {
  Remedy {
    label: if term == now.term { "Back to the usual {term.code}" } else { "Switch to {term.code}" },
    shipment: plan.under_term(now, term, desk),
  }
}

fn insure(party: Party, now: Shipment, desk: Desk) -> Remedy {
  Remedy {
    label: "Insure the {party.name} door to door",
    shipment: match party {
      :seller =>
        plan.with_seller_policy(now, Policy { ..now.seller_policy, reach: :door_to_door }, desk)
      :buyer => Shipment {
        ..now,
        buyer_policy: Policy { ..now.buyer_policy, reach: :door_to_door },
      }
    },
  }
}

// Tries the mildest change first, and offers each only if it gains on the one before.
fn faster_papers(now: Shipment, days_late: Int, desk: Desk) -> List<Remedy> {
  online = Shipment { ..now, release: :electronic }
  prepaid = Shipment { ..online, payment: :advance }
  trials = [("Release electronically", online), ("Cash in advance, electronic release", prepaid)]

  var found = List<Remedy>(), best = days_late
  for (change, shipment) in trials {
    late = Plan(shipment, desk).days.days_late()
    if best <= 0 or late >= best { continue }
    outcome = if late <= 0 { "in time" } else { "{late.with_noun("day", "days")} late" }
    found.push(Remedy { label: "{change}: {outcome}", shipment })
    best = late
  }

  found
}
