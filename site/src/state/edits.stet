// Every way of changing the desk's rules, and where each one leaves the shipment.
import ../rules/changes { carried_over_by_ports, carried_over_by_route_number }
import ../rules/desk { Desk }
import ../rules/effect { Effect }
import ../rules/route { Route }
import ../rules/shipment { Shipment }
import ./history { Direction }
import ./lost_route
import ./store

// New rules, and the shipment as it will be under them. She's warned if they lose `old_route`.
data Change { desk: Desk, shipment: Shipment, old_route: Route? }

// A move that she expects, as when she retypes a port, gets no warning.
fn Change.new(desk: Desk, shipment: Shipment, expects_move: Bool = false) -> Change {
  Change { desk, shipment, old_route: if expects_move { none } else { store.chosen_route } }
}

fn adopt(change: Change) {
  store.save_rules(change.desk, change.shipment)
  if change.old_route is some(route) { lost_route.warn_if_lost(route) }
}

// Makes a change that Undo can take back.
fn record(desk: Desk, shipment: Shipment, expects_move: Bool = false) {
  if desk == store.rules { return }

  // Marks are saved with the shipment, and other tabs make them too, so a count wouldn't do.
  effect = Effect(store.chosen_shipment, shipment, Random.below(1 << 52))
  history.record(store.rules, effect)
  adopt(Change(desk, effect.to, expects_move: expects_move))
}

fn make_edit(alter: fn(edit Desk), shipment_under: fn(Desk) -> Shipment) {
  if not store.catch_up() { return }
  var edited = copy store.rules
  alter(edit edited)

  // A route that still has its number wasn't lost, whatever its ports are now called.
  id = store.chosen_route.id
  record(edited, shipment_under(edited), expects_move: edited.route(id).id == id)
}

pub fn edit_rules(alter: fn(edit Desk)) {
  make_edit(alter, it => carried_over_by_route_number(store.chosen_shipment, store.rules, it))
}

// The shipment takes the new route, so that the strip shows it as it's filled in.
pub fn add_route() {
  make_edit(
    it => it.add_route(),
    it => Shipment { ..store.chosen_shipment, route_id: it.routes[0].id },
  )
}

pub fn replace_rules(desk: Desk) {
  record(desk, carried_over_by_ports(store.chosen_shipment, store.rules, desk))
}

// Returns whether the browser saved the new rules. It leaves nothing for Undo to go back to.
pub fn replace_unreadable(desk: Desk) -> Bool {
  change = Change(desk, carried_over_by_ports(store.chosen_shipment, store.rules, desk))
  if not store.overwrite_unreadable(desk) { return false }
  history.clear()
  adopt(change)
  true
}

// Takes back an edit and what it did to the shipment, or repeats them.
pub fn retrace(direction: Direction) {
  if not store.catch_up() { return }
  (desk, effect) = history.step(direction, store.rules) else return
  shipment = effect.replay(store.chosen_shipment, store.rules, desk)
  gives_route_back = direction == :undo and effect.decides_route(store.chosen_shipment)
  adopt(Change(desk, shipment, expects_move: gives_route_back))
}
