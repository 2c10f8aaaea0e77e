import ./sample { sample_desk }

test "every uninsured leg has one notice, which names who would lose" (
  shipment: Shipment,
  desk: Desk,
) {
  drawn = Plan(shipment, desk)
  for leg in Leg.all {
    named = notices(drawn).filter_map(notice => {
      :uninsured(gap) = notice else return none
      if gap.start <= Int(leg) < gap.end { some(gap.party) } else { none }
    })

    is_gap = drawn.cover.any(stretch => stretch.has(Int(leg)) and stretch.value == :uninsured)
    expect named.size == if is_gap { 1 } else { 0 }
    expect named.all(party => party == shipment.handover.risk_bearer(leg))
  }
}

test "each remedy makes its notice go away or change" (shipment: Shipment) {
  for notice in notices(Plan(shipment, sample_desk())) {
    for remedy in remedies(notice, shipment, sample_desk()) {
      expect not notices(Plan(remedy.shipment, sample_desk())).has(notice)
    }
  }
}

// The desk's own handovers may not be standard either, so going back to them can leave the notice.
test "on any desk, each remedy deals with its notice or returns to the desk's handovers" (
  saved: Shipment,
  rule: terms.TermRule,
  is_unmoved: Bool,
) {
  var desk = sample_desk()
  desk.set_rule(saved.term, rule)
  handover = if is_unmoved { rule.handover } else { saved.handover }
  shipment = plan.with_handover(saved, handover, desk)
  for notice in notices(Plan(shipment, desk)) {
    for remedy in remedies(notice, shipment, desk) {
      has_returned = handover != rule.handover and remedy.shipment.handover == rule.handover
      expect not notices(Plan(remedy.shipment, desk)).has(notice)
        or (notice == :varied and has_returned)
    }
  }
}
