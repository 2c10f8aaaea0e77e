// The buttons on a notice, each of which makes a change that would help.
import ../words
import ./advice { Notice, unpaid_creditor }
import ./changes
import ./cover { Policy }
import ./desk { Desk }
import ./journey { Party }
import ./plan { Plan }
import ./shipment { Shipment }
import ./sources { Sources }
import ./terms { Term }

// A change that the page can offer, and the shipment that it would lead to.
pub data Remedy { label: Text, shipment: Shipment }

// A notice's button changes only the part of the shipment that the notice is about.
spec fn keeps_to(notice: Notice, was: Shipment, now: Shipment) -> Bool {
  match notice {
    :papers_late(_) => now == Shipment {
      ..was,
      release: now.release,
      payment: now.payment,
      wants_letter: now.wants_letter,
    }
    :varied | :better_for_containers(_) => now.is_otherwise(Shipment {
      ..was,
      term: now.term,
      handover: now.handover,
      sources: Sources { ..now.sources, route: was.sources.route },
    })
    :uninsured(gap) if gap.party == :buyer => now
      == Shipment { ..was, buyer_policy: now.buyer_policy }
    :uninsured(_) | :duty_unmet(_) => now.is_otherwise(was)
    :papers_in_time(_) | :sailing_missed(_) | :cargo_held(_) | :unpaid(_) | :unpriced(_) =>
      now == was
  }
}

pub fn for_notice(notice: Notice, now: Shipment, desk: Desk) -> List<Remedy> {
  claim every remedy in result { keeps_to(notice, now, remedy.shipment) }

  match notice {
    :papers_late(days) => faster_papers(now, days, desk) + sooner_releases(now, desk)
    :varied => ways_out_of_varied(now, desk)
    :duty_unmet(_) => [
      Remedy { label: "Buy that policy", shipment: changes.with_required_cover(now, desk) },
    ]
    :uninsured(gap) => [insure(gap.party, now, desk)]
    :better_for_containers(term) => [switch_to(term, now, desk)]
    :papers_in_time(_) | :sailing_missed(_) | :cargo_held(_) | :unpaid(_) | :unpriced(_) => []
  }
}

// The desk's own handovers needn't be standard, and there's no going back to those from themselves.
fn ways_out_of_varied(now: Shipment, desk: Desk) -> List<Remedy> {
  var found = terms.matching(now.handover).map(term => rename_to(term, now, desk))
  if now.handover != desk.rule_for(now.term).handover { found.push(switch_to(now.term, now, desk)) }
  found
}

fn switch_to(term: Term, now: Shipment, desk: Desk) -> Remedy {
  Remedy {
    label: if term == now.term { "Back to the usual {term.code}" } else { "Switch to {term.code}" },
    shipment: changes.under_term(now, term, desk),
  }
}

// The notice has just said that the handovers fit this term, so its button keeps them, even if the
// desk set them. Choosing the term would keep only those that the clerk had moved.
fn rename_to(term: Term, now: Shipment, desk: Desk) -> Remedy {
  Remedy {
    label: "Switch to {term.code}",
    shipment: changes.under_term_keeping_handovers(now, term, desk),
  }
}

fn insure(party: Party, now: Shipment, desk: Desk) -> Remedy {
  Remedy {
    label: "Insure the {party.name} door to door",
    shipment: match party {
      :seller =>
        changes.with_seller_policy(now, Policy { ..now.seller_policy, reach: :door_to_door }, desk)
      :buyer => Shipment {
        ..now,
        buyer_policy: Policy { ..now.buyer_policy, reach: :door_to_door },
      }
    },
  }
}

// What a button for late papers has to own up to, since it would lead from one plan to the other.
fn caveats(now: Plan, trial: Plan) -> Text {
  risk = if unpaid_creditor(trial) is none { "" } else { ", unpaid" }
  loses_sailing = now.missed_sailing() is none and trial.missed_sailing() is not none
  if loses_sailing { "{risk}, misses the ship" } else { risk }
}

// Tries the mildest change first, and offers each only if it gains on the one before.
fn faster_papers(now: Shipment, days_late: Int, desk: Desk) -> List<Remedy> {
  online = Shipment { ..now, release: :electronic }
  prepaid = Shipment { ..online, payment: :advance }
  trials = [("Release electronically", online), ("Cash in advance, electronic release", prepaid)]

  as_it_is = Plan(now, desk)
  var found = List<Remedy>(), best = days_late
  for (change, shipment) in trials {
    trial = Plan(shipment, desk)
    late = trial.days.days_late(shipment)
    if best <= 0 or late >= best { continue }
    outcome = if late <= 0 { "in time" } else { "{late.with_noun("day", "days")} late" }
    found.push(Remedy { label: "{change}: {outcome}{caveats(as_it_is, trial)}", shipment })
    best = late
  }

  found
}

// Offers each of the three answers that would release the cargo sooner with nothing else changed.
fn sooner_releases(now: Shipment, desk: Desk) -> List<Remedy> {
  claim every other: Shipment {
    result.any(remedy => remedy.shipment == other)
      == (is_one_answer_from(now, other)
        and Plan(other, desk).days.day(:released) < Plan(now, desk).days.day(:released))
  }

  trials = [
    ("Telex release", Shipment { ..now, release: :telex }),
    ("Sea waybill", Shipment { ..now, release: :waybill }),
    ("Letter of indemnity", Shipment { ..now, wants_letter: true }),
  ]

  as_it_is = Plan(now, desk)
  var found = List<Remedy>()
  for (answer, shipment) in trials {
    trial = Plan(shipment, desk)
    day = trial.days.day(:released)
    if day >= as_it_is.days.day(:released) { continue }
    found.push(Remedy {
      label: "{answer}: cargo released {words.date(trial, day)}{caveats(as_it_is, trial)}",
      shipment,
    })
  }

  found
}

spec fn is_one_answer_from(now: Shipment, other: Shipment) -> Bool {
  other == Shipment { ..now, wants_letter: true }
    or (other.release is :telex | :waybill and other == Shipment { ..now, release: other.release })
}
