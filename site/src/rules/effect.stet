// What an edit to the desk did to the shipment, which Undo has to take back and Redo to repeat.
import ./changes {
  carried_over_by_ports, with_policy_up_to_date, with_cost_picked, with_handover_but_no_pick,
  with_risk_picked,
}
import ./desk { Desk }
import ./journey { Handover, Point }
import ./shipment { Shipment, one_policy_honors }
import ./sources { Source }
import ./terms { Term }

pub data Effect { from: Shipment, to: Shipment }

// `mark` has to differ from every other edit's.
pub fn Effect.new(from: Shipment, to: Shipment, mark: Int) -> Effect {
  sources = from.sources.marked(mark)
  Effect { from: Shipment { ..from, sources }, to: Shipment { ..to, sources } }
}

pub fn Effect.reversed(self) -> Effect { Effect { from: @to, to: @from } }

// Whether this is the shipment that the edit found, with no route picked for it since.
pub fn Effect.decides_route(self, shipment: Shipment) -> Bool {
  shipment.sources.route.is_still(@from.sources.route) and shipment.route_id == @from.route_id
}

type Passing = cost | risk

fn Passing.point(self, handover: Handover) -> Point {
  if self == :cost { handover.cost } else { handover.risk }
}

fn Passing.source(self, shipment: Shipment) -> Source {
  if self == :cost { shipment.sources.cost } else { shipment.sources.risk }
}

fn Effect.point_for(
  self,
  passing: Passing,
  shipment: Shipment,
  before: Desk,
  after: Desk,
) -> Point {
  (point, source) = (passing.point(shipment.handover), passing.source(shipment))
  if source.is_still(passing.source(@from))
      and shipment.term == @from.term
      and point == passing.point(@from.handover) {
    return passing.point(@to.handover)
  }

  follows_term =
    source.is_by_term and point == passing.point(before.rule_for(shipment.term).handover)
  if follows_term { passing.point(after.rule_for(shipment.term).handover) } else { point }
}

// Carries a shipment over to other rules. Its route and each handover go where they went that time,
// if they're the ones that the edit found. Otherwise only a term's own handover moves, with its
// rule.
pub fn Effect.replay(self, shipment: Shipment, before: Desk, after: Desk) -> Shipment {
  claim changes.keeps_pick(shipment, before, result, after)
  claim result.is_otherwise(Shipment {
    ..shipment,
    route_id: result.route_id,
    handover: result.handover,
  })

  // A route or a handover of hers that doesn't have the edit's mark stays.
  spec route = before.route(shipment.route_id)
  claim if shipment.sources.route.mark != @from.sources.route.mark and after.routes.has(route) {
    after.route(result.route_id) == route
  }

  claim every passing: Passing {
    if passing.source(shipment).mark != passing.source(@from).mark
        and not passing.source(shipment).is_by_term {
      passing.point(result.handover) == passing.point(shipment.handover)
    }
  }

  var carried = carried_over_by_ports(shipment, before, after)
  if @decides_route(shipment) { carried.route_id = @to.route_id }
  cost = @point_for(:cost, shipment, before, after)
  risk = @point_for(:risk, shipment, before, after)
  with_handover_but_no_pick(carried, Handover { cost, risk }, after)
}

// Whatever the edit was, and whichever route it put the shipment on, Undo leaves no trace of it but
// its mark.
pub proof fn undo_gives_the_shipment_back(
  saved: Shipment,
  before: Desk,
  after: Desk,
  route_id: Int,
  mark: Int,
) {
  spec from = with_policy_up_to_date(saved, before)
  spec effect =
    Effect(from, Shipment { ..carried_over_by_ports(from, before, after), route_id }, mark)
  claim effect.reversed().replay(effect.to, after, before)
    == Shipment { ..from, sources: from.sources.marked(mark) }

  spec undone = effect.reversed().replay(effect.to, after, before)
  spec rule = before.rule_for(from.term)
  one_policy_honors(undone, from, from.clerks_pick(rule), rule)
}

// What she has just picked outlasts the Undo or Redo of any edit, even if it's what she had
// already.
pub proof fn her_pick_stays(
  effect: Effect,
  shipment: Shipment,
  before: Desk,
  after: Desk,
  route_id: Int,
  point: Point,
) {
  spec rerouted = effect.replay(changes.with_route_picked(shipment, route_id), before, after)
  claim if after.routes.has(before.route(route_id)) {
    after.route(rerouted.route_id) == before.route(route_id)
  }

  claim effect.replay(with_cost_picked(shipment, point, before), before, after).handover.cost
    == point
  claim effect.replay(with_risk_picked(shipment, point, before), before, after).handover.risk
    == point
}

// Handovers that came from choosing a term follow the desk's rule for it.
pub proof fn a_term_follows_its_rule(
  effect: Effect,
  shipment: Shipment,
  term: Term,
  before: Desk,
  after: Desk,
) {
  claim if not changes.were_moved_into(term, shipment, before) {
    effect.replay(changes.under_term(shipment, term, before), before, after).handover
      == after.rule_for(term).handover
  }
}
