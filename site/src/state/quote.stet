// The clerk's choices that take more than setting a field, and the plan that the page draws.
import ../rules/changes {
  under_term, with_cost_picked, with_handover_but_no_pick, with_risk_picked, with_route_picked,
  with_seller_policy,
}
import ../rules/cover { Policy }
import ../rules/journey { Handover, Point }
import ../rules/plan { Plan }
import ../rules/terms { Term }
import ./store { choose }

// A drag is drawn as it goes, but isn't saved until it's dropped.
var dragged: Handover? = none

live drawn_shipment = if @dragged is some(handover) {
  with_handover_but_no_pick(store.chosen_shipment, handover, store.rules)
} else {
  store.chosen_shipment
}

pub live drawn_plan = Plan(@drawn_shipment, store.rules)

pub fn preview_handover(handover: Handover?) { @dragged = handover }

pub fn choose_term(term: Term) { choose(under_term(store.chosen_shipment, term, store.rules)) }

pub fn pick_route(id: Int) { choose(with_route_picked(store.chosen_shipment, id)) }

pub fn pick_cost(point: Point) {
  choose(with_cost_picked(store.chosen_shipment, point, store.rules))
}

pub fn pick_risk(point: Point) {
  choose(with_risk_picked(store.chosen_shipment, point, store.rules))
}

pub fn pick_seller_policy(policy: Policy) {
  choose(with_seller_policy(store.chosen_shipment, policy, store.rules))
}
