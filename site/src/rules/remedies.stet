// The buttons on a notice, each of which makes a change that would help.
import ../words
import ./advice { Notice, unpaid_creditor }
import ./changes
import ./cover { Policy }
import ./desk { Desk }
import ./journey { Party }
import ./plan { Plan }
import ./shipment { Shipment }
import ./sources { Sources }
import ./terms { Term }

// A change that the page can offer, and the shipment that it would lead to.
pub data Remedy { label: Text, shipment: Shipment }

// A notice's button changes only the part of the shipment that the notice is about.
spec fn keeps_to(notice: Notice, was: Shipment, now: Shipment) -> Bool {
  match notice {
    :papers_late(_) => now == Shipment {
      ..was,
      release: now.release,
      payment: now.payment,
      wants_letter: now.wants_letter,
    }
    :varied | :better_for_containers(_) => now.is_otherwise(Shipment {
      ..was,
      term: now.term,
      handover: now.handover,
      sources: Sources { ..now.sources, route: was.sources.route },
    })
    :uninsured(gap) if gap.party == :buyer => now
      == Shipment { ..was, buyer_policy: now.buyer_policy }
    :uninsured(_) | :duty_unmet(_) => now.is_otherwise(was)
    :papers_in_time(_) | :sailing_missed(_) | :cargo_held(_) | :unpaid(_) | :unpriced(_) =>
      now == was
  }
}

pub fn for_notice(notice: Notice, now: Shipment, desk: Desk) -> List<Remedy> {
  claim every remedy in result { keeps_to(notice, now, remedy.shipment) }

  match notice {
    :papers_late(days) =>
      papers_sooner_than_best_offer(now, days, desk) + release_sooner_than_present_plan(now, desk)
    :varied => ways_out_of_varied(now, desk)
    :duty_unmet(_) => [
      Remedy { label: "Buy that policy", shipment: changes.with_required_cover(now, desk) },
    ]
    :uninsured(gap) => [insure(gap.party, now, desk)]
    :better_for_containers(term) => [switch_to(term, now, desk)]
    :papers_in_time(_) | :sailing_missed(_) | :cargo_held(_) | :unpaid(_) | :unpriced(_) => []
  }
}

// The desk's own handovers needn't be standard, and there's no going back to those from themselves.
fn ways_out_of_varied(now: Shipment, desk: Desk) -> List<Remedy> {
  var found = terms.matching(now.handover).map(term => rename_to(term, now, desk))
  if now.handover != desk.rule_for(now.term).handover { found.push(switch_to(now.term, now, desk)) }
  found
}

fn switch_to(term: Term, now: Shipment, desk: Desk) -> Remedy {
  Remedy {
    label: if term == now.term { "Back to the usual {term.code}" } else { "Switch to {term.code}" },
    shipment: changes.under_term(now, term, desk),
  }
}

// The notice has just said that the handovers fit this term, so its button keeps them, even if the
// desk set them. Choosing the term would keep only those that the clerk had moved.
fn rename_to(term: Term, now: Shipment, desk: Desk) -> Remedy {
  Remedy {
    label: "Switch to {term.code}",
    shipment: changes.under_term_keeping_handovers(now, term, desk),
  }
}

fn insure(party: Party, now: Shipment, desk: Desk) -> Remedy {
  Remedy {
    label: "Insure the {party.name} door to door",
    shipment: match party {
      :seller =>
        changes.with_seller_policy(now, Policy { ..now.seller_policy, reach: :door_to_door }, desk)
      :buyer => Shipment {
        ..now,
        buyer_policy: Policy { ..now.buyer_policy, reach: :door_to_door },
      }
    },
  }
}

// A change that might help with late papers, and the plan that it would lead to.
data Trial { change: Str, plan: Plan }

fn Trial.new(change: Str, shipment: Shipment, desk: Desk) -> Trial {
  Trial { change, plan: Plan(shipment, desk) }
}

// Its button says what it would gain, and owns up to what it would cost her.
fn Trial.offer(self, gain: Str, present: Plan) -> Remedy {
  var label = "{@change}: {gain}"
  if unpaid_creditor(@plan) is not none { label.add(", unpaid") }
  if present.missed_sailing() is none and @plan.missed_sailing() is not none {
    label.add(", misses the ship")
  }

  Remedy { label, shipment: @plan.shipment }
}

// The mildest change comes first, and none is needed after one that gets the papers there in time.
fn papers_sooner_than_best_offer(now: Shipment, days_late: Int, desk: Desk) -> List<Remedy> {
  online = Shipment { ..now, release: :electronic }
  prepaid = Shipment { ..online, payment: :advance }
  trials = [
    Trial("Release electronically", online, desk),
    Trial("Cash in advance, electronic release", prepaid, desk),
  ]

  present = Plan(now, desk)
  var found = List<Remedy>(), best = days_late
  for trial in trials {
    late = trial.plan.days.days_late(trial.plan.shipment)
    if best <= 0 or late >= best { continue }
    found.push(trial.offer(if late <= 0 { "in time" } else { "{words.days(late)} late" }, present))
    best = late
  }

  found
}

// Offers each of the three answers that would release the cargo sooner with nothing else changed.
fn release_sooner_than_present_plan(now: Shipment, desk: Desk) -> List<Remedy> {
  claim every other: Shipment {
    result.any(remedy => remedy.shipment == other)
      == (is_one_answer_from(now, other)
        and Plan(other, desk).days.day(:released) < Plan(now, desk).days.day(:released))
  }

  trials = [
    Trial("Telex release", Shipment { ..now, release: :telex }, desk),
    Trial("Sea waybill", Shipment { ..now, release: :waybill }, desk),
    Trial("Letter of indemnity", Shipment { ..now, wants_letter: true }, desk),
  ]

  present = Plan(now, desk)
  trials.filter_map(trial => {
    day = trial.plan.days.day(:released)
    if day >= present.days.day(:released) { return none }
    trial.offer("cargo released {words.date(trial.plan, day)}", present)
  })
}

spec fn is_one_answer_from(now: Shipment, other: Shipment) -> Bool {
  other == Shipment { ..now, wants_letter: true }
    or (other.release is :telex | :waybill and other == Shipment { ..now, release: other.release })
}
