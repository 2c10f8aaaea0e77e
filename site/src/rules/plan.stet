// Applies the desk's rules to a shipment. Everything that the page shows is read from a Plan.
import ./bands { Stretch }
import ./charges { Accounts, Charge }
import ./cover { Cover, Insurance }
import ./custody { Holder }
import ./desk { Desk }
import ./due { item_of }
import ./journey { Leg, Party, Point }
import ./route { Route }
import ./schedule { Schedule }
import ./shipment { Sgd, Shipment }
import ./steps { Step, Timings }
import ./tariff { Condition }
import ./terms { TermRule }

// The bands for cost, risk and cover count legs, and the one for papers counts days.
pub type Plan {
  pub readonly shipment: Shipment,
  pub readonly route: Route,
  pub readonly rule: TermRule,
  pub readonly timings: Timings,
  pub readonly insurance: Insurance,
  pub readonly days: Schedule,
  pub readonly accounts: Accounts,
  pub readonly unpriced: Condition?,
  pub readonly cost: List<Stretch<Party>>,
  pub readonly risk: List<Stretch<Party>>,
  pub readonly cover: List<Stretch<Cover>>,
  pub readonly papers: List<Stretch<Holder>>,
}
  // dependencies.stet spells out what this comes to for each document.
  claim every step: Step {
    every earlier: Step {
      if schedule.waits_for(step, earlier, @shipment, @days.uses_letter, @timings) {
        @days.follows(step, earlier)
      }
    }
  }
  // The letter is used exactly when it's ticked, there's a bill to wait for, and it would come
  // first.
  claim @days.uses_letter
    == (@shipment.wants_letter
      and @shipment.release is :paper | :electronic
      and @days.day(:indemnity) < @days.day(:received))

pub fn Plan.new(shipment: Shipment, desk: Desk) -> Plan {
  // Whatever rules are typed or loaded, there's a plan to draw.
  claim never panics

  claim result.shipment == shipment and result.route == desk.route(shipment.route_id)
  claim result.rule == desk.rule_for(shipment.term) and result.timings == desk.timings

  // Every leg has one payer and one bearer of risk.
  claim changes_hands_at(result.cost, shipment.handover.cost)
  claim changes_hands_at(result.risk, shipment.handover.risk)

  // On every day, the bill of lading has one holder.
  claim custody.has_one_holder_a_day(result.papers, result.days, shipment)

  // Every uninsured leg is in the cover band.
  claim result.insurance.seller == shipment.seller_policy
    and result.insurance.buyer == shipment.buyer_policy
  claim result.insurance.is_assigned == (desk.rule_for(shipment.term).required_cover is not none)
  claim result.insurance.has_every_gap_in(result.cover, shipment.handover)

  // Every charge is on one account.
  spec days_stored = result.days.day(:released) - result.days.day(:landed)
  claim is_permutation(
    result.accounts.seller + result.accounts.buyer,
    charges.price(shipment, result.route, desk.tariff, days_stored, result.days.uses_letter),
  )

  // Those are the charges that are due, with none dropped, doubled or made up.
  claim is_permutation(
    (result.accounts.seller + result.accounts.buyer).map(item_of),
    due.items(shipment, result.route, desk.tariff, days_stored, result.days.uses_letter),
  )

  // It's the account of the party that the shipment's own handover and term point to.
  claim every party: Party {
    every charge in result.accounts.of(party) {
      charges.payer(charge.follows, shipment.handover, desk.rule_for(shipment.term)) == party
    }
  }

  // Nothing is dated before something that it needs.
  claim every step: Step {
    every earlier: Step {
      if result.has(earlier)
          and (steps.is_wait_built_in(step, earlier) or desk.timings.needs(step, earlier)) {
        result.days.day(earlier) <= result.days.day(step)
      }
    }
  }

  // A step takes the days that the desk gives it, or else its usual days. The voyage and the
  // courier take the route's.
  claim every step: Step {
    result.days.day(step) - result.days.slot(step).start == match step {
      :arrived => result.route.sea_days
      :couriered => result.route.courier_days
      else => desk.timings.given(step) else step.usual_days
    }
  }

  route = desk.route(shipment.route_id)
  rule = desk.rule_for(shipment.term)
  days = schedule.plan(shipment, route, desk.timings)
  stored = days.day(:released) - days.day(:landed)
  priced = charges.price(shipment, route, desk.tariff, stored, days.uses_letter)
  insurance = Insurance {
    seller: shipment.seller_policy,
    buyer: shipment.buyer_policy,
    is_assigned: rule.required_cover is not none,
  }

  Plan {
    shipment,
    route,
    rule,
    timings: desk.timings,
    insurance,
    days,
    accounts: charges.share_out(priced, shipment.handover, rule),
    unpriced: desk.tariff.unpriced(shipment, days.uses_letter),
    cost: party_band(shipment.handover.cost),
    risk: party_band(shipment.handover.risk),
    cover: insurance.band(shipment.handover),
    papers: custody.band(days, shipment),
  }
}

// Each leg is in exactly one stretch, which is the seller's if the leg is over by the handover.
spec fn changes_hands_at(band: [Stretch<Party>], handover: Point) -> Bool {
  every leg: Leg {
    bands.depth_at(band, Int(leg)) == 1 and every stretch in band {
      if stretch.has(Int(leg)) {
        (stretch.value == :seller) == (Int(leg.end) <= Int(handover))
      }
    }
  }
}

fn party_band(handover: Point) -> List<Stretch<Party>> {
  claim changes_hands_at(result, handover)

  bands.stretches(Leg.all.map(leg => journey.party_for(leg, handover)))
}

pub fn Plan.is_varied(self) -> Bool { not @shipment.term.allows(@shipment.handover) }

// The sailing date, if the cargo can't be on board by then.
pub fn Plan.missed_sailing(self) -> Int? {
  sailing = try @shipment.sailing_day()
  if sailing < @days.day(:on_board) { sailing } else { none }
}

// How long the cargo takes over the legs from `start` up to `end`.
pub fn Plan.days_between(self, start: Int, end: Int) -> Int {
  @days.day_at(Point.all[end]) - @days.day_at(Point.all[start])
}

pub fn Plan.charges_on(self, leg: Leg) -> List<Charge> {
  (@accounts.seller + @accounts.buyer).filter(charge => charge.follows == :leg(leg))
}

pub fn Plan.daily_fees(self, party: Party) -> Sgd {
  charges.total(@accounts.of(party).filter(charge => charge.is_daily))
}

pub fn Plan.has(self, step: Step) -> Bool { step.happens_in(@shipment, @days.uses_letter) }

fn Plan.waits_for(self, step: Step, earlier: Step) -> Bool {
  schedule.waits_for(step, earlier, @shipment, @days.uses_letter, @timings)
}

// Who has to obtain a document. It's none for a step that doesn't make one.
pub fn Plan.owner(self, step: Step) -> Party? {
  claim (result is not none) == (step.kind == :document)

  match step {
    :invoice | :packing_list | :seller_cover | :bill | :waybill | :origin_proof | :telex => :seller
    :prepayment | :credit | :buyer_cover | :indemnity | :delivery_order => :buyer
    :export_permit | :weighing => @rule.exporter
    :import_permit => @rule.importer
    :receipt => @shipment.handover.payer(:haulage)
    :booking => @shipment.handover.payer(:voyage)
    :arrival_notice => @shipment.handover.payer(:arrival_port)
    else => none
  }
}

// No step is listed above one with an earlier date, or above one that it waits for.
spec fn Plan.is_in_order(self, listed: [Step]) -> Bool {
  every below in 0..listed.size {
    every above in 0..below {
      @days.day(listed[above]) <= @days.day(listed[below])
        and not @waits_for(listed[above], listed[below])
    }
  }
}

// The steps that happen, by date. Within a day, a step comes after those that it waits for.
pub fn Plan.steps(self) -> List<Step> {
  claim every step: Step { result.count_of(step) == Int(@has(step)) }
  claim @is_in_order(result)

  prove every step: Step { Step.all.count_of(step) == 1 }
  happening = Step.all.filter(step => @has(step))
  prove every step: Step { happening.count_of(step) == Int(@has(step)) }
  prove every step: Step {
    every earlier: Step {
      if @waits_for(step, earlier) {
        Int(earlier) < Int(step) and @days.day(earlier) <= @days.day(step)
      }
    }
  }

  happening.sorted_by(step => (@days.day(step), Int(step)))
}

// The papers can still be on their way after the cargo is unloaded.
pub fn Plan.last_day(self) -> Int {
  claim every step: Step {
    if @has(step) { @days.day(step) <= result }
  }

  happening = Step.all.filter(step => @has(step))
  happening.map(step => @days.day(step)).max() else panic("the cargo always moves")
}

pub fn Plan.prerequisites(self, step: Step) -> List<Step> {
  Step.all.filter(earlier => @waits_for(step, earlier))
}

pub fn Plan.documents(self, party: Party) -> List<Step> {
  claim every step: Step {
    result.count_of(step) == Int(@has(step) and @owner(step) == party)
  }

  claim @is_in_order(result)

  @steps().filter(step => @owner(step) == party)
}

// The documents that a shipment calls for, said apart from the tables in steps.stet.
spec fn is_called_for(step: Step, shipment: Shipment, days: Schedule) -> Bool {
  match step {
    :invoice | :booking | :packing_list | :export_permit | :origin_proof => true
    :arrival_notice | :import_permit | :delivery_order => true
    :prepayment => shipment.payment == :advance
    :credit => shipment.payment == :credit
    :seller_cover => shipment.seller_policy.reach != :nowhere
    :buyer_cover => shipment.buyer_policy.reach != :nowhere
    :weighing => shipment.load == :full
    :receipt => shipment.load == :shared
    :bill => shipment.release != :waybill
    :waybill => shipment.release == :waybill
    :telex => shipment.release == :telex
    :indemnity => shipment.wants_letter
      and shipment.release is :paper | :electronic
      and days.day(:indemnity) < days.day(:received)
    else => false
  }
}

// No document is left for nobody to get, none is got twice, and nobody is sent for a needless one.
pub proof fn each_document_is_listed_once(plan: Plan, step: Step) {
  claim plan.documents(:seller).count_of(step) + plan.documents(:buyer).count_of(step)
    == Int(is_called_for(step, plan.shipment, plan.days))

  // Whoever clears customs gets the permit, and whoever pays for the voyage books it.
  claim plan.documents(plan.rule.exporter).has(:export_permit)
  claim plan.documents(plan.rule.importer).has(:import_permit)
  claim plan.documents(plan.shipment.handover.payer(:voyage)).has(:booking)
}

// The band stops when the cargo is unloaded, though the bill may not have been surrendered by then.
pub fn Plan.papers_on_band(self) -> List<Stretch<Holder>> {
  @papers.filter(spell => spell.start < @days.day(:unloaded))
}

// Everyone who holds the papers during a leg, in turn.
pub fn Plan.holders(self, leg: Leg) -> List<Holder> {
  (first, last) = (@days.day_at(leg.start), @days.day_at(leg.end))
  @papers.filter(spell => spell.start < last and spell.end > first).map(spell => spell.value)
}
