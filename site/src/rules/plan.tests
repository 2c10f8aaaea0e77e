import time
import ./changes { under_term }
import ./sample { sample_desk }
import ./shipment { Release }
import ./tariff { Tariff }

const to_rotterdam = Shipment { agreed_on: time.Date { year: 2027, month: 3, day: 1 } }

fn spells(shipment: Shipment) -> List<Text> {
  Plan(shipment, sample_desk()).papers.map(spell => "{spell.start} {spell.value.name}")
}

test "under a credit, the papers pass through both banks" {
  expect spells(to_rotterdam) == [
    "0 not_issued", "11 seller", "13 sellers_bank", "16 in_transit", "19 buyers_bank", "23 buyer",
    "36 carrier",
  ]
}

test "an electronic bill on open account goes straight to the buyer" {
  direct = Shipment { ..to_rotterdam, payment: :open_account, release: :electronic }
  expect spells(direct) == ["0 not_issued", "11 seller", "13 buyer", "36 carrier"]
}

test "late papers are still with the banks while the cargo is in the terminal" {
  plan = Plan(Shipment { ..to_rotterdam, route_id: 2 }, sample_desk())
  expect plan.holders(:voyage) == [Holder.not_issued]
  expect plan.holders(:lifting_off) == [Holder.seller]
  expect plan.holders(:delivery) == [Holder.carrier]
  expect plan.holders(:arrival_port).has(:buyers_bank)
}

test "the permits follow the term" {
  ex_works = Plan(under_term(to_rotterdam, :exw, sample_desk()), sample_desk())
  expect ex_works.documents(:seller)
    == [Step.invoice, Step.packing_list, Step.bill, Step.origin_proof]
  duty_paid = Plan(under_term(to_rotterdam, :ddp, sample_desk()), sample_desk())
  expect duty_paid.documents(:buyer) == [Step.credit, Step.delivery_order]
}

test "any shipment can be planned on any desk" (shipment: Shipment, desk: Desk) {
  plan = Plan(shipment, desk)
  for leg in Leg.all { expect not plan.holders(leg).is_empty() }

  // The papers never go back to someone who has had them.
  for i in 1..plan.papers.size {
    expect Int(plan.papers[i - 1].value) < Int(plan.papers[i].value)
  }

  listed = plan.steps()
  for at, step in listed {
    expect not listed[at..].any(later => desk.timings.needs(step, later))
    expect not listed[at..].any(later => steps.is_wait_built_in(step, later))
  }
}

test "the papers band is what asking who holds them on every day would give" (
  shipment: Shipment,
  desk: Desk,
) {
  plan = Plan(shipment, desk)
  to_surrender = if plan.has(:indemnity) { plan.days.day(:received) + 1 } else { 0 }
  end = max(plan.days.day(:unloaded), to_surrender)
  expect plan.papers
    == bands.stretches(List.filled_by(end, day => custody.holder_on(day, plan.days, shipment)))
}

// The same desk with every day, wait and fee that concerns the three answers taken out.
fn without_answers(desk: Desk) -> Desk {
  others = Step.all.filter(step => step is not :telex | :waybill | :indemnity)
  var plain = Desk { ..desk, timings: Timings() }
  plain.tariff.fees.retain(fee => fee.condition is not :telex | :waybill | :indemnity)
  for step in others {
    expect plain.timings.set_days(step, desk.timings.days_for(step))
    plain.timings.set_waits(step, others.filter(earlier => desk.timings.needs(step, earlier)))
  }

  plain
}

test "while no answer is in use, neither the tick nor the desk's rules for them change anything" (
  drawn: Shipment,
  timings: Timings,
  tariff: Tariff,
) {
  desk = Desk { ..sample_desk(), timings, tariff }
  shipment = Shipment {
    ..drawn,
    release: each(Release.paper, Release.electronic),
    wants_letter: true,
  }

  unticked = Shipment { ..shipment, wants_letter: false }
  plain = Plan(unticked, without_answers(desk))
  for idle in [Plan(shipment, desk), Plan(unticked, desk)] {
    if idle.has(:indemnity) { continue }
    expect idle.steps() == plain.steps() and idle.accounts == plain.accounts
    expect idle.steps().all(step => idle.days.slot(step) == plain.days.slot(step))
    expect idle.papers == plain.papers
  }
}

test "under telex release or a waybill, the tick does nothing" (drawn: Shipment, desk: Desk) {
  shipment = Shipment { ..drawn, release: each(Release.telex, Release.waybill) }
  ticked = Plan(Shipment { ..shipment, wants_letter: true }, desk)
  plain = Plan(Shipment { ..shipment, wants_letter: false }, desk)
  expect ticked.steps() == plain.steps() and ticked.days == plain.days
  expect ticked.accounts == plain.accounts and ticked.papers == plain.papers
}

test "a wait for the ship moves Alongside and all after it alike, and changes no charge" (
  drawn: Shipment,
  desk: Desk,
  days_early: i16,
) {
  unbooked = Shipment { ..drawn, agreed_on: to_rotterdam.agreed_on, sails_on: none }
  plain = Plan(unbooked, desk)
  sails_on = unbooked.agreed_on.plus_days(plain.days.day(:on_board) + days_early)
  booked = Plan(Shipment { ..unbooked, sails_on }, desk)
  expect booked.accounts == plain.accounts and booked.steps() == plain.steps()
  for step in plain.steps() {
    moved = if Int(step) >= Int(Step.alongside) { max(Int(days_early), 0) } else { 0 }
    expect booked.days.day(step) == plain.days.day(step) + moved
  }
}
