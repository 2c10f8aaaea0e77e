import ./sample { sample_desk }
import ./steps { Timings }

test "every uninsured leg has one notice, which names who would lose" (
  shipment: Shipment,
  desk: Desk,
) {
  drawn = Plan(shipment, desk)
  for leg in Leg.all {
    named = notices(drawn).filter_map(notice => {
      :uninsured(gap) = notice else return none
      if gap.start <= Int(leg) < gap.end { some(gap.party) } else { none }
    })

    is_gap = drawn.cover.any(stretch => stretch.has(Int(leg)) and stretch.value == :uninsured)
    expect named.size == if is_gap { 1 } else { 0 }
    expect named.all(party => party == shipment.handover.risk_bearer(leg))
  }
}

// The letter of indemnity frees the cargo, but leaves the papers as late as they were.
fn frees_by_letter(notice: Notice, was: Plan, now: Plan) -> Bool {
  notice is :papers_late(_)
    and now.shipment == Shipment { ..was.shipment, wants_letter: true }
    and now.days.day(:released) < was.days.day(:released)
}

test "each remedy makes its notice go away or change" (shipment: Shipment) {
  for notice in notices(Plan(shipment, sample_desk())) {
    for remedy in remedies(notice, shipment, sample_desk()) {
      after = Plan(remedy.shipment, sample_desk())
      expect not notices(after).has(notice)
        or frees_by_letter(notice, Plan(shipment, sample_desk()), after)
    }
  }
}

// The desk's own handovers may not be standard either, so going back to them can leave the notice.
test "on any desk, each remedy deals with its notice or returns to the desk's handovers" (
  saved: Shipment,
  rule: terms.TermRule,
  is_unmoved: Bool,
) {
  var desk = sample_desk()
  desk.set_rule(saved.term, rule)
  handover = if is_unmoved { rule.handover } else { saved.handover }
  shipment = plan.with_handover(saved, handover, desk)
  for notice in notices(Plan(shipment, desk)) {
    for remedy in remedies(notice, shipment, desk) {
      has_returned = handover != rule.handover and remedy.shipment.handover == rule.handover
      expect not notices(Plan(remedy.shipment, desk)).has(notice)
        or (notice == :varied and has_returned)
        or frees_by_letter(notice, Plan(shipment, desk), Plan(remedy.shipment, desk))
    }
  }
}

test "an answer's button has the date and the risk of the shipment that it leads to" (
  drawn: Shipment,
  timings: Timings,
) {
  desk = Desk { ..sample_desk(), timings }
  for remedy in sooner_releases(Shipment { ..drawn, route_id: 2 }, desk) {
    after = Plan(remedy.shipment, desk)
    answer = if after.days.uses_letter {
      "Letter of indemnity"
    } else {
      after.shipment.release.label
    }

    risk = if notices(after).any(notice => notice is :unpaid(_)) { ", unpaid" } else { "" }
    expect remedy.label
      == "{answer}: cargo released {words.date(after, after.days.day(:released))}{risk}"
  }
}
