// The desk's own rules, all of which the clerk can edit.
import json { Json }
import ./route { Route }
import ./steps { Timings }
import ./tariff { Tariff }
import ./terms { Term, TermRule }

// `terms` holds only those that the desk has changed.
pub data Desk {
  routes: List<Route>,
  tariff: Tariff,
  terms: Map<Term, TermRule> = Map(),
  timings: Timings = Timings(),
} where not routes.is_empty()

pub Desk is Json

pub fn Desk.rule_for(self, term: Term) -> TermRule { @terms.get(term) else term.standard_rule() }

// A shipment whose route has been removed goes by the first one.
pub fn Desk.route(self, id: Int) -> Route {
  @routes.first_where(route => route.id == id) else @routes[0]
}
