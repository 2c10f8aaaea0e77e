// The desk's own rules, all of which the clerk can edit.
import json { Json }
import ./route { Route }
import ./steps { Timings }
import ./tariff { Tariff }
import ./terms { Term, TermRule }

// `terms` holds only those that the desk has changed.
pub data Desk {
  routes: List<Route>,
  tariff: Tariff,
  terms: Map<Term, TermRule> = Map(),
  timings: Timings = Timings(),
} where not routes.is_empty() and Set.of(routes.map(route => route.id)).size == routes.size

pub Desk is Json

pub fn Desk.rule_for(self, term: Term) -> TermRule { @terms.get(term) else term.standard_rule() }

// A shipment whose route has been removed goes by the first one.
pub fn Desk.route(self, id: Int) -> Route {
  claim @routes.has(result)
  claim if @routes.any(route => route.id == id) { result.id == id } else { result == @routes[0] }

  @routes.first_where(route => route.id == id) else @routes[0]
}

pub fn Desk.serves(self, other: Route) -> Bool { @routes.any(route => route.has_ports_of(other)) }

// Finds a route that came from other rules: by its ports if it can, and otherwise by its number.
pub fn Desk.counterpart(self, other: Route) -> Route {
  claim @routes.has(result)
  claim result.has_ports_of(other) or not @routes.any(route => route.has_ports_of(other))

  numbered = @route(other.id)
  if numbered.id == other.id and numbered.has_ports_of(other) { return numbered }
  @routes.first_where(route => route.has_ports_of(other)) else numbered
}

pub fn Desk.set_rule(edit self, term: Term, rule: TermRule) {
  claim every other: Term {
    @rule_for(other) == if other == term { rule } else { (old self).rule_for(other) }
  }

  claim identical(self, Desk { ..old self, terms: @terms })

  if rule == term.standard_rule() { _ = @terms.swap_remove(term) } else { @terms[term] = rule }
}

// A new route goes first, with the figures of the one that was there.
pub fn Desk.add_route(edit self) {
  id = @routes.map(route => route.id).max() else panic("there's always a route")
  @routes.insert(0, Route { ..@routes[0], id: id + 1, destination: "New port" })
}

pub fn Desk.set_route(edit self, changed: Route) {
  if @routes.find_where(route => route.id == changed.id) is some(at) { @routes[at] = changed }
}

// The last route stays, since a shipment has to go somewhere.
pub fn Desk.remove_route(edit self, id: Int) {
  others = @routes.filter(route => route.id != id)
  if not others.is_empty() { @routes = others }
}
