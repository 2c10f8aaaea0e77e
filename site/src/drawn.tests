// Shipments and desks that are drawn from a seed, for the page tests to read back.
import json
import random { Rng }
import test_tabs { BrowserTab, open_tab }
import ./helpers { on_1_march }
import ./rules/cover { Clause, Policy, Reach }
import ./rules/desk { Desk }
import ./rules/journey { Handover, Party, Point }
import ./rules/plan { Plan }
import ./rules/sample { sample_desk }
import ./rules/shipment { Load, Payment, Release, Sgd, Shipment }
import ./rules/steps { Step }
import ./rules/tariff { Basis, Condition, Fee, all_follows }
import ./rules/terms { Term, TermRule }

fn one_of<T: Copy>(edit rng: Rng, choices: [T]) -> T { choices[rng.below(choices.size)] }

fn draw_policy(edit rng: Rng) -> Policy {
  Policy { reach: one_of(edit rng, Reach.all), clause: one_of(edit rng, Clause.all) }
}

fn draw_handover(edit rng: Rng) -> Handover {
  Handover { cost: one_of(edit rng, Point.all), risk: one_of(edit rng, Point.all) }
}

// It has no pick on record, so the page shows its policy as it is.
fn draw_shipment(edit rng: Rng, term: Term) -> Shipment {
  agreed_on = on_1_march.agreed_on.plus_days(rng.below(800)) else panic("that's in this century")
  Shipment {
    agreed_on,
    sails_on: if rng.chance(0.5) { agreed_on.plus_days(rng.between(-5, 45)) } else { none },
    route_id: rng.between(1, 8),
    load: one_of(edit rng, Load.all),
    containers: rng.between(1, 12),
    cubic_meters: rng.between(1, 30),
    value: Sgd.units(rng.below(one_of(edit rng, [100_000, 500_000_000]))),
    term,
    handover: if rng.chance(0.3) { term.standard_rule().handover } else { draw_handover(edit rng) },
    seller_policy: draw_policy(edit rng),
    buyer_policy: draw_policy(edit rng),
    payment: one_of(edit rng, Payment.all),
    release: one_of(edit rng, Release.all),
    wants_letter: rng.chance(0.7),
  }
}

// The sample desk, with some of every kind of edit. Its new fees may be alike in all but their ids.
fn draw_desk(edit rng: Rng, term: Term) -> Desk {
  var desk = sample_desk()
  desk.tariff.free_days = rng.below(6)
  desk.remove_route(rng.between(1, 8))
  desk.set_rule(term, TermRule {
    handover: draw_handover(edit rng),
    exporter: one_of(edit rng, Party.all),
    importer: one_of(edit rng, Party.all),
    required_cover: if rng.chance(0.5) { one_of(edit rng, Clause.all) } else { none },
  })

  for id in 100..106 {
    desk.tariff.fees.push(Fee {
      id,
      name: "Surcharge",
      condition: one_of(edit rng, Condition.all),
      follows: one_of(edit rng, all_follows),
      price: one_of(edit rng, [Sgd.units(0), Sgd.units(105), Sgd.units(123_456)]),
      basis: one_of(edit rng, Basis.all),
    })

    _ = desk.timings.set_days(one_of(edit rng, Step.all), rng.below(9))
    desk.timings.set_waits(one_of(edit rng, Step.all), rng.sample(Step.all, 2))
  }

  desk
}

// Shows a shipment under each term, and calls `check` with the plan that the page should be
// drawing. They follow one another in one tab, so anything that's left over from the last one would
// show.
pub fn show_each(seed: Int, check: fn(BrowserTab, Plan, Desk)) {
  var rng = random.new(seed)
  tab = open_tab("/")
  for term in Term.all {
    desk = if rng.chance(0.3) { sample_desk() } else { draw_desk(edit rng, term) }
    shipment = draw_shipment(edit rng, term)
    tab.store(:local, "desk", json.encode(desk))
    tab.store(:local, "shipment", json.encode(shipment))
    check(tab, Plan(shipment, desk), desk)
  }
}

// A day of the plan as the page should write it.
pub fn date_of(plan: Plan, day: Int) -> Text {
  date = plan.shipment.agreed_on.plus_days(day) else panic("that's in this century")
  months = "Jan Feb Mar Apr May Jun Jul Aug Sep Oct Nov Dec".words().list()
  "{date.day} {months[date.month - 1]}"
}

// A plain model of when the letter of indemnity is used.
pub fn has_letter(plan: Plan) -> Bool {
  plan.shipment.wants_letter
    and plan.shipment.release is :paper | :electronic
    and plan.days.day(:indemnity) < plan.days.day(:received)
}
