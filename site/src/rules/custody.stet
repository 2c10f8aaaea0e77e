// Who holds the bill of lading, and the papers that travel with it, on each day.
import ./bands { Stretch }
import ./schedule { Schedule }
import ./shipment { Shipment }
import ./steps { Step }

pub table Holder | label: Str {
  not_issued     | "Not yet issued"
  seller         | "Seller"
  sellers_bank   | "Seller's bank"
  in_transit     | "On the way"
  buyers_bank    | "Buyer's bank"
  buyer          | "Buyer"
  carrier        | "Surrendered"
  no_original    | "No original needed"
}

// Nobody has the bill before it's issued, and the buyer doesn't have it, or surrender it, before it
// has come. Under telex release it stays at the origin, and with a waybill there's none to hold.
spec fn could_hold(holder: Holder, day: Int, days: Schedule, shipment: Shipment) -> Bool {
  issued = days.day(if shipment.release == :waybill { :waybill } else { :bill })
  if day < issued { return holder == :not_issued }
  match shipment.release {
    :waybill => holder == :no_original
    :telex => holder == if day < days.day(:telex) { :seller } else { :carrier }
    :paper | :electronic => holder is not :not_issued | :no_original
      and (holder is not :buyer | :carrier or day >= days.day(:received))
      and (not days.uses_letter or (holder == :carrier) == (day >= days.day(:received)))
  }
}

// On a day when the papers change hands, this gives whoever has them at the end of it.
pub fn holder_on(day: Int, days: Schedule, shipment: Shipment) -> Holder {
  claim could_hold(result, day, days, shipment)
  claim if result is :sellers_bank | :buyers_bank { shipment.payment is :collection | :credit }

  has_banks = shipment.payment.goes_through_banks()
  crossing: Step = if shipment.release == :paper { :couriered } else { :transferred }
  if day < days.day(steps.transport_document(shipment.release)) { return :not_issued }
  if shipment.release == :waybill { return :no_original }
  if shipment.release == :telex {
    return if day < days.day(:telex) { :seller } else { :carrier }
  }

  // A buyer who has given a letter of indemnity surrenders the bill on the day that it comes.
  if days.uses_letter and day >= days.day(:received) { return :carrier }
  if day < days.day(:sent) { return :seller }
  if has_banks and day < days.day(:forwarded) { return :sellers_bank }
  if day < days.day(:received) {
    return if has_banks and day >= days.day(crossing) { :buyers_bank } else { :in_transit }
  }

  if day < days.day(:delivery_order) { :buyer } else { :carrier }
}

pub spec fn has_one_holder_a_day(
  spells: [Stretch<Holder>],
  days: Schedule,
  shipment: Shipment,
) -> Bool {
  to_surrender = if days.uses_letter { days.day(:received) + 1 } else { 0 }
  every day in 0..max(days.day(:unloaded), to_surrender) {
    bands.depth_at(spells, day) == 1 and every spell in spells {
      if spell.has(day) { could_hold(spell.value, day, days, shipment) }
    }
  }
}

// The stretches count days, from the sale until the cargo is unloaded. If the bill is surrendered
// no sooner than that, they go on through that day.
pub fn band(days: Schedule, shipment: Shipment) -> List<Stretch<Holder>> {
  claim has_one_holder_a_day(result, days, shipment)

  var end = days.day(:unloaded)
  if days.uses_letter { end = max(end, days.day(:received) + 1) }

  // The papers only change hands when a step is done, so this skips the days between.
  var spells = List<Stretch<Holder>>(), start = 0, day = 0
  while day < end {
    invariant 0 <= start <= day <= end and (day < end or start == end)
    invariant every open in start..day {
      holder_on(open, days, shipment) == holder_on(day, days, shipment)
    }

    invariant every spell in spells {
      spell.end <= start
        and every held in spell.start..spell.end { spell.value == holder_on(held, days, shipment) }
    }

    invariant every done in 0..start { bands.depth_at(spells, done) == 1 }

    holder = holder_on(day, days, shipment)
    day = next_step_day(day, end, days)
    if day == end or holder_on(day, days, shipment) != holder {
      spells.push(Stretch { start, end: day, value: holder })
      start = day
    }
  }

  spells
}

// The first later day on which a step is done, or `end` if that's sooner.
fn next_step_day(day: Int, end: Int, days: Schedule) -> Int {
  proved require day < end
  claim day < result <= end
  claim every step: Step { days.day(step) <= day or result <= days.day(step) }

  var next = end
  for step in Step.all {
    if day < days.day(step) < next { next = days.day(step) }
  }

  next
}
