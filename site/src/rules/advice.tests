test "every uninsured leg has one notice, which names who would lose" (
  shipment: Shipment,
  desk: Desk,
) {
  drawn = Plan(shipment, desk)
  for leg in Leg.all {
    named = notices(drawn).filter_map(notice => {
      :uninsured(gap) = notice else return none
      if gap.start <= Int(leg) < gap.end { some(gap.party) } else { none }
    })

    is_gap = drawn.cover.any(stretch => stretch.has(Int(leg)) and stretch.value == :uninsured)
    expect named.size == if is_gap { 1 } else { 0 }
    expect named.all(party => party == shipment.handover.risk_bearer(leg))
  }
}
