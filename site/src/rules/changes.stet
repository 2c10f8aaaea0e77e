// How a shipment changes when the clerk makes a choice, or when the desk's rules change under it.
import ./cover { Policy }
import ./desk { Desk }
import ./journey { Handover, Point }
import ./route { Route }
import ./shipment { Pick, Shipment, falls_short }
import ./sources { Source, Sources }
import ./terms { Term }

// Whether the clerk has moved the handovers out of their own term and into this one.
pub fn were_moved_into(term: Term, shipment: Shipment, desk: Desk) -> Bool {
  points = shipment.handover
  points != desk.rule_for(shipment.term).handover
    and term.allows(points)
    and not shipment.term.allows(points)
}

// The same shipment as it would be if the clerk chose this term from among the eleven. That asks
// for the desk's handovers, so the present ones stay only if she has moved them into it herself.
pub fn under_term(take shipment: Shipment, term: Term, desk: Desk) -> Shipment {
  spec hers = (old shipment).clerks_pick(desk.rule_for(old shipment.term)).policy
  claim result.term == term and result.honors(Pick { policy: hers }, desk.rule_for(term))

  spec were_moved_here = old shipment.handover != desk.rule_for(old shipment.term).handover
    and term.allows(old shipment.handover)
    and not (old shipment.term).allows(old shipment.handover)
  spec handover = if were_moved_here { old shipment.handover } else { desk.rule_for(term).handover }
  spec sources = if were_moved_here {
    old shipment.sources
  } else {
    (old shipment.sources).after_term()
  }

  claim result.is_otherwise(Shipment { ..old shipment, term, handover, sources })

  // A clerk who has moved nothing is quoted the desk's own term, whichever one she came from.
  claim if old shipment.handover == desk.rule_for(old shipment.term).handover {
    result.handover == desk.rule_for(term).handover
  }

  if were_moved_into(term, shipment, desk) {
    return under_term_keeping_handovers(shipment, term, desk)
  }

  rule = desk.rule_for(term)
  shipment.change_term(term, rule.handover, desk.rule_for(shipment.term), rule)
  shipment.sources = shipment.sources.after_term()
  shipment
}

// The handovers stay, whoever set them. They didn't come from this term and she hasn't picked them
// anew, so their sources stay too, and Undo treats them as it would have before.
pub fn under_term_keeping_handovers(take shipment: Shipment, term: Term, desk: Desk) -> Shipment {
  spec hers = (old shipment).clerks_pick(desk.rule_for(old shipment.term)).policy
  claim result.honors(Pick { policy: hers }, desk.rule_for(term))
  claim result.is_otherwise(Shipment { ..old shipment, term })

  handover = shipment.handover
  shipment.change_term(term, handover, desk.rule_for(shipment.term), desk.rule_for(term))
  shipment
}

// The term and the clerk's pick are as they were, and the seller's policy follows from them.
pub spec fn keeps_pick(was: Shipment, old_desk: Desk, now: Shipment, desk: Desk) -> Bool {
  now.term == was.term
    and now.honors(was.clerks_pick(old_desk.rule_for(was.term)), desk.rule_for(now.term))
}

// A shipment stays on its route while that's unchanged, and keeps its ports if any route has them.
// Otherwise it takes the route that has its number, or else the first.
spec fn keeps_route(was: Route, now: Route, desk: Desk) -> Bool {
  if desk.routes.has(was) { return now == was }
  if desk.routes.any(route => route.has_ports_of(was)) { return now.has_ports_of(was) }
  now == desk.route(was.id)
}

// Carries a shipment over to new routes and a new reading of its term, apart from what the clerk
// chose herself. A file or the samples may number the routes otherwise, so it goes by the ports.
pub fn carried_over_by_ports(take shipment: Shipment, before: Desk, after: Desk) -> Shipment {
  claim keeps_pick(old shipment, before, result, after)
  claim keeps_route(before.route(old shipment.route_id), after.route(result.route_id), after)

  // Handovers that were the term's own move with it, and those that she had moved stay put.
  spec were_usual = old shipment.handover == before.rule_for(old shipment.term).handover
  spec handover = if were_usual {
    after.rule_for(old shipment.term).handover
  } else {
    old shipment.handover
  }

  claim result.is_otherwise(Shipment { ..old shipment, handover, route_id: result.route_id })

  shipment.route_id = after.counterpart(before.route(shipment.route_id)).id
  (was, now) = (before.rule_for(shipment.term), after.rule_for(shipment.term))
  pick = shipment.clerks_pick(was)
  if shipment.handover == was.handover { shipment.handover = now.handover }
  shipment.insure_seller(pick, now)
  shipment
}

// An edit in Desk rules keeps the routes' numbers, as a file needn't. So the shipment stays on its
// route, whatever the ports are now called.
pub fn carried_over_by_route_number(shipment: Shipment, before: Desk, after: Desk) -> Shipment {
  spec carried = carried_over_by_ports(shipment, before, after)
  spec was = before.route(shipment.route_id)
  spec is_still_there = after.routes.any(route => route.id == was.id)
  claim result == if is_still_there { Shipment { ..carried, route_id: was.id } } else { carried }

  id = before.route(shipment.route_id).id
  var edited = carried_over_by_ports(shipment, before, after)
  if after.route(id).id == id { edited.route_id = id }
  edited
}

// Brings the seller's policy into line with the desk, for a shipment that was saved or set aside.
pub fn with_policy_up_to_date(take shipment: Shipment, desk: Desk) -> Shipment {
  claim keeps_pick(old shipment, desk, result, desk) and result.is_otherwise(old shipment)

  // One that was saved without a pick opens as it was.
  claim if old shipment.seller_pick is none {
    result == Shipment { ..old shipment, seller_pick: result.seller_pick }
  }

  rule = desk.rule_for(shipment.term)
  shipment.insure_seller(shipment.clerks_pick(rule), rule)
  shipment
}

// Moves the handovers without counting that as the clerk's pick, as while she's still dragging one.
pub fn with_handover_but_no_pick(
  take shipment: Shipment,
  handover: Handover,
  desk: Desk,
) -> Shipment {
  claim result.handover == handover and keeps_pick(old shipment, desk, result, desk)
  claim result.is_otherwise(Shipment { ..old shipment, handover })

  rule = desk.rule_for(shipment.term)
  pick = shipment.clerks_pick(rule)
  shipment.handover = handover
  shipment.insure_seller(pick, rule)
  shipment
}

// The clerk picks the route or a handover. That's a new choice, even if it's the same as before, so
// it gets a new source, and Undo leaves it alone.
pub fn with_route_picked(shipment: Shipment, route_id: Int) -> Shipment {
  Shipment { ..shipment, route_id, sources: Sources { ..shipment.sources, route: Source {} } }
}

pub fn with_cost_picked(take shipment: Shipment, cost: Point, desk: Desk) -> Shipment {
  spec handover = Handover { ..old shipment.handover, cost }
  claim result.is_otherwise(Shipment { ..old shipment, handover, sources: result.sources })
  claim keeps_pick(old shipment, desk, result, desk)

  shipment.sources.cost = Source {}
  with_handover_but_no_pick(shipment, Handover { ..shipment.handover, cost }, desk)
}

pub fn with_risk_picked(take shipment: Shipment, risk: Point, desk: Desk) -> Shipment {
  spec handover = Handover { ..old shipment.handover, risk }
  claim result.is_otherwise(Shipment { ..old shipment, handover, sources: result.sources })
  claim keeps_pick(old shipment, desk, result, desk)

  shipment.sources.risk = Source {}
  with_handover_but_no_pick(shipment, Handover { ..shipment.handover, risk }, desk)
}

// The clerk picks the seller's policy, which may fall short of the term.
pub fn with_seller_policy(take shipment: Shipment, policy: Policy, desk: Desk) -> Shipment {
  claim result.seller_policy == policy and result.is_otherwise(old shipment)
  claim result.seller_pick is some(pick) and pick.policy == policy

  rule = desk.rule_for(shipment.term)
  stays_short = falls_short(policy, shipment.handover, rule)
  shipment.insure_seller(Pick { policy, stays_short }, rule)
  shipment
}

// Widens a policy that she picked short, as choosing the term would, but moves no handover.
pub fn with_required_cover(take shipment: Shipment, desk: Desk) -> Shipment {
  spec hers = (old shipment).clerks_pick(desk.rule_for(old shipment.term)).policy
  claim result.honors(Pick { policy: hers }, desk.rule_for(result.term))
  claim result.is_otherwise(old shipment)

  rule = desk.rule_for(shipment.term)
  shipment.insure_seller(Pick { policy: shipment.clerks_pick(rule).policy }, rule)
  shipment
}

spec fn after_tour(start: Shipment, tour: [Term], desk: Desk) -> Shipment {
  term = tour.last() else return start
  under_term(after_tour(start, tour[..tour.size - 1], desk), term, desk)
}

// However many terms she tries, the customer is never quoted less than the policy that she picked,
// and is quoted no other unless the term requires cover.
pub proof fn outlasts_any_tour(shipment: Shipment, hers: Policy, tour: [Term], desk: Desk) {
  spec end = after_tour(with_seller_policy(shipment, hers, desk), tour, desk)
  claim end.seller_policy.has_all_of(hers)
  claim if desk.rule_for(end.term).required_cover is none { end.seller_policy == hers }
  claim end.seller_pick is some(pick) and pick.policy == hers

  // Nor does the tour touch the cargo, the route, the payment, the release or the buyer's policy.
  spec sources = Sources { ..end.sources, route: shipment.sources.route }
  claim end.is_otherwise(Shipment { ..shipment, term: end.term, handover: end.handover, sources })

  if tour.size > 0 {
    outlasts_any_tour(shipment, hers, tour[..tour.size - 1], desk)
  }
}
