// Puts a plan into the words that the clerk would use.
import time
import ./rules/bands { Stretch }
import ./rules/charges
import ./rules/cover { Cover }
import ./rules/custody { Holder }
import ./rules/journey { Leg, Point }
import ./rules/plan { Plan }
import ./rules/shipment { Sgd }
import ./rules/steps { Step }

pub const samples_warning =
  "The desk's saved rules can't be read, so the prices and dates here are samples."

pub fn days(count: Int) -> Text { count.with_noun("day", "days") }

// Writes a day of the schedule as in "12 Mar". Past the year 9999, it can only be counted.
pub fn date(plan: Plan, day: Int) -> Text {
  found = plan.shipment.agreed_on.plus_days(day) else return "day {day}"
  "{found.day} {time.month_names[found.month - 1].first_bytes(3)}"
}

pub fn date_with_year(plan: Plan, day: Int) -> Text {
  found = plan.shipment.agreed_on.plus_days(day) else return date(plan, day)
  "{date(plan, day)} {found.year}"
}

pub fn dates(plan: Plan, first: Int, last: Int) -> Text {
  "{date(plan, first)} to {date(plan, last)}"
}

pub fn leg_dates(plan: Plan, leg: Leg) -> Text {
  dates(plan, plan.days.day_at(leg.start), plan.days.day_at(leg.end))
}

// A bill that isn't surrendered until the journey is over gets just that day.
pub fn spell_dates(plan: Plan, spell: Stretch<Holder>) -> Text {
  if spell.value == :carrier and spell.start >= plan.days.day(:unloaded) {
    return date(plan, spell.start)
  }

  dates(plan, spell.start, spell.end)
}

pub fn sgd(amount: Sgd) -> Text { "S${charges.money(amount)}" }

pub fn city_at(plan: Plan, point: Point) -> Text {
  if Int(point) <= Int(Point.on_board) { plan.route.origin } else { plan.route.destination }
}

// A term is named with the place where the seller stops paying, as in "CIF Rotterdam".
pub fn contract(plan: Plan) -> Text {
  "{plan.shipment.term.code} {city_at(plan, plan.shipment.handover.cost)}"
}

pub fn facts(plan: Plan) -> Text {
  (shipment, release) = (plan.shipment, plan.shipment.release)
  var parts: List<Text> = [
    plan.route.title(),
    "{charges.units_text(shipment)} ({shipment.load.code})",
    "Goods worth {sgd(shipment.value)}",
    shipment.payment.label,
    if release.sends_the_bill() { "{release.label} release" } else { release.label },
    "Agreed {date_with_year(plan, 0)}",
  ]
  if shipment.sailing_day() is some(day) {
    caveat = if plan.missed_sailing() is none { "" } else { " (the cargo can't make it)" }
    parts.push("Ship sails {date_with_year(plan, day)}{caveat}")
  }

  parts.join(" · ")
}

fn place(plan: Plan, point: Point) -> Text { "{point.phrase} in {city_at(plan, point)}" }

pub fn cost_sentence(plan: Plan) -> Text {
  "The seller pays until the cargo is {place(plan, plan.shipment.handover.cost)}."
}

pub fn risk_sentence(plan: Plan) -> Text {
  handover = plan.shipment.handover
  if handover.risk == handover.cost { return "The risk passes to the buyer at the same place." }
  gap = plan.days.day_at(handover.cost) - plan.days.day_at(handover.risk)
  when = if gap > 0 { "{days(gap)} earlier" } else { "{days(-gap)} later" }
  "But the risk passes to the buyer {when}, once it's {place(plan, handover.risk)}."
}

pub fn cover(value: Cover) -> Text {
  match value {
    :insured(clause, party) => "{clause.label} ({clause.letter}), {party.name}'s policy"
    :uninsured => "Uninsured"
  }
}

pub fn prerequisites(plan: Plan, step: Step) -> Text {
  labels = plan.prerequisites(step).map(earlier => earlier.label)
  if labels.is_empty() { "Once the sale is agreed" } else { "After: {labels.join(", ")}" }
}

// Names the legs from `start` up to `end` by the points at their two ends.
pub fn span(start: Int, end: Int) -> Text { "{Point.all[start].label} to {Point.all[end].label}" }
