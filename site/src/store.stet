// The page's state, which is kept in the browser: the shipment, any that were set aside for a case,
// and the desk's rules.
import json
import locale
import storage
import time
import extra/undo
import widgets/toasts
import ./rules/cases { Case, SetAside }
import ./rules/changes {
  carried_over_by_route_number, carried_over_by_ports, with_policy_up_to_date, under_term,
  with_cost_picked, with_handover_but_no_pick, with_risk_picked, with_route_picked,
  with_seller_policy,
}
import ./rules/cover { Policy }
import ./rules/desk { Desk }
import ./rules/effect { Effect }
import ./rules/journey { Handover, Point }
import ./rules/plan { Plan }
import ./rules/route { Route }
import ./rules/sample { sample_desk }
import ./rules/shipment { Pick, Shipment }
import ./rules/sources { Sources }
import ./rules/terms { Term }

var today = locale.local_date(Clock.now()) else time.date(Clock.now())

live saved_shipment = storage.slot("shipment", Shipment {
  agreed_on: @today,
  seller_pick: Pick {},
  sources: Sources {}.after_term(),
})

live saved_desk = storage.slot("desk", sample_desk(), on.outside_change: @history.clear())

// The rules' text as it was last seen. The slot doesn't give that, and it stops hearing other tabs
// while it has an edit that it couldn't save.
var saved_text = Storage.get(:local, "desk")
live other_tabs = storage.watch("desk", on.outside_change: catch_up())

// That text, while it can't be read.
pub live unreadable: Text? = if desk_in(@saved_text) is none { @saved_text } else { none }

// The shipments that cases have taken the place of, with the latest last.
live set_aside = storage.slot("set_aside", List<SetAside>())

// The rules after an edit, and what that edit did to the shipment. The first version has no edit.
pub data Version { desk: Desk, effect: Effect? }

// The earlier versions of the rules. They're forgotten if another tab edits, so as not to undo its
// work.
pub var history = undo.History<Version>.new()
var last_effect: Effect? = none

pub live rules: Desk = if @unreadable is none { @saved_desk.value } else { sample_desk() }
pub live chosen_shipment: Shipment = with_policy_up_to_date(@saved_shipment.value, @rules)
live chosen_route: Route = @rules.route(@chosen_shipment.route_id)

// A drag is drawn as it goes, but isn't saved until it's dropped.
var dragged: Handover? = none

live drawn_shipment = if @dragged is some(handover) {
  with_handover_but_no_pick(@chosen_shipment, handover, @rules)
} else {
  @chosen_shipment
}

pub live drawn_plan = Plan(@drawn_shipment, @rules)

// The shipment that "Go back" would bring back.
pub live previous: SetAside? = @set_aside.value.last()

pub fn choose_term(term: Term) {
  @saved_shipment.set(under_term(@chosen_shipment, term, @rules))
}

pub fn choose(shipment: Shipment) { @saved_shipment.set(shipment) }

pub fn pick_seller_policy(policy: Policy) {
  choose(with_seller_policy(@chosen_shipment, policy, @rules))
}

pub fn preview_handover(handover: Handover?) { @dragged = handover }

pub fn pick_route(id: Int) { choose(with_route_picked(@chosen_shipment, id)) }

pub fn move_cost(point: Point) { choose(with_cost_picked(@chosen_shipment, point, @rules)) }

pub fn move_risk(point: Point) { choose(with_risk_picked(@chosen_shipment, point, @rules)) }

pub fn open_case(case: Case) {
  shown = SetAside { shipment: @chosen_shipment, route: @chosen_route }
  if @previous is none or not cases.is_untouched(@chosen_shipment, @rules) {
    @set_aside.change(it => it.push(shown))
  }

  choose(case.shipment(@rules, @chosen_shipment.agreed_on))
}

pub fn go_back() {
  hers = copy (@previous else return)
  choose(hers.restored(@rules))
  @set_aside.change(it => { _ = it.pop() })
  warn_if_taken_off(hers.route)
}

// The shipment lost its route, and went to another. This lasts as long as the warning of it.
data Detour { lost: Route, taken: Route }

var detour: Detour? = none

fn warn_if_taken_off(route: Route) {
  if not @rules.serves(route) { @detour = Detour { lost: route, taken: @chosen_route } }
}

// Only a toast that has a button can be taken down again, by stopping the task that waits for it.
task warn_of_detour {
  restart on @detour

  Detour { lost, taken } = @detour else return
  _ = await toasts.show_with_button(
    "These rules have no route {lost.title()}, so the shipment now goes {taken.title()}.",
    "OK",
    kind: :warning,
    duration: 0s,
  )

  @detour = none
}

// The warning goes once either half of it is false, whichever change or tab made it so.
task forget_detour {
  run while @detour is some(told)
    and (@rules.serves(told.lost) or not @chosen_route.has_ports_of(told.taken))

  @detour = none
}

pub fn discard_set_aside() { @set_aside.set([]) }

fn desk_in(text: Text?) -> Desk? { json.try_decode<Desk>(try text) }

// A tab can miss another's save, so this comes before anything that writes the rules or relies on
// having the latest. It returns whether they can be read.
pub fn catch_up() -> ignorable Bool {
  @saved_shipment.read_again()
  @saved_desk.read_again()
  text = Storage.get(:local, "desk")

  // An edit that couldn't be saved gives way to rules that have been saved since.
  if @saved_desk.has_failed and text != @saved_text and desk_in(text) is some(newer) {
    @saved_desk.set(newer)
    @history.clear()
  }

  @saved_text = text
  @unreadable is none
}

// Rules to take the place of all of the desk's. They're either a file's or the samples.
pub data Replacement { desk: Desk, is_from_file: Bool }

// The replacement that the clerk is being asked about.
pub var proposed: Replacement? = none

// Replaces the rules at once if nothing would be lost, and otherwise leaves that to the clerk.
pub fn propose(replacement: Replacement) {
  if catch_up() and (@rules == sample_desk() or @rules == replacement.desk) {
    replace_rules(replacement)
  } else {
    @proposed = replacement
  }
}

pub fn accept_proposal() {
  replacement = @proposed.take() else return
  if catch_up() { replace_rules(replacement) } else { replace_unreadable(replacement) }
}

pub fn cancel_proposal() { @proposed = none }

fn replace_rules(replacement: Replacement) {
  record(replacement.desk, carried_over_by_ports(@chosen_shipment, @rules, replacement.desk))
  announce(replacement)
}

// This leaves nothing for Undo to go back to. It writes the text itself, since the slot skips
// saving the value that it already has, even over text that it can't read.
fn replace_unreadable(replacement: Replacement) {
  desk = replacement.desk
  change = change_to(desk, carried_over_by_ports(@chosen_shipment, @rules, desk))
  if Storage.set(:local, "desk", json.encode(desk)) and catch_up() {
    @history.clear()
    @last_effect = none
    adopt(change)
    announce(replacement)
  } else {
    toasts.show("This browser wouldn't save the new rules, so nothing was changed.", kind: :error)
  }
}

fn announce(replacement: Replacement) {
  if replacement.is_from_file {
    toasts.show("Loaded the rules from that file.", kind: :success)
  }
}

// New rules, and the shipment as it will be under them. She's warned if they lose `old_route`.
data Change { desk: Desk, shipment: Shipment, old_route: Route? }

// A move that she expects, as when she retypes a port, gets no warning.
fn change_to(desk: Desk, shipment: Shipment, expects_move: Bool = false) -> Change {
  Change { desk, shipment, old_route: if expects_move { none } else { @chosen_route } }
}

fn adopt(change: Change) {
  if @unreadable is not none { panic("an edit must never replace rules that can't be read") }
  choose(change.shipment)
  @saved_desk.set(change.desk)
  if change.old_route is some(route) { warn_if_taken_off(route) }
}

pub fn edit_rules(change: fn(edit Desk)) {
  make_edit(change, edited => carried_over_by_route_number(@chosen_shipment, @rules, edited))
}

// The shipment takes the new route, so that the strip shows it as it's filled in.
pub fn add_route() {
  make_edit(it => it.add_route(), it => Shipment { ..@chosen_shipment, route_id: it.routes[0].id })
}

fn make_edit(change: fn(edit Desk), shipment_under: fn(Desk) -> Shipment) {
  if not catch_up() { return }
  var edited = copy @rules
  change(edit edited)

  // A route that still has its number wasn't lost, whatever its ports are now called.
  id = @chosen_route.id
  record(edited, shipment_under(edited), expects_move: edited.route(id).id == id)
}

fn record(desk: Desk, shipment: Shipment, expects_move: Bool = false) {
  if desk == @rules { return }

  // Marks are saved with the shipment, and other tabs make them too, so a count wouldn't do.
  effect = Effect(@chosen_shipment, shipment, Random.below(1 << 52))
  @history.record(Version { desk: @rules, effect: @last_effect })
  @last_effect = effect
  adopt(change_to(desk, effect.to, expects_move: expects_move))
}

pub type Direction = undo | redo

// Moves one step through the history. It gives the rules there, and the effect that leads to them.
fn step(direction: Direction) -> (Desk, Effect)? {
  var version = Version { desk: @rules, effect: @last_effect }
  effect = match direction {
    :undo if @history.undo(edit version) => @last_effect?.reversed()
    :redo if @history.redo(edit version) => copy version.effect
    else => return none
  }

  @last_effect = version.effect
  (version.desk, effect else panic("every version but the first came from an edit"))
}

pub fn retrace(direction: Direction) {
  if not catch_up() { return }
  (desk, effect) = step(direction) else return
  gives_route_back = direction == :undo and effect.decides_route(@chosen_shipment)
  shipment = effect.replay(@chosen_shipment, @rules, desk)
  adopt(change_to(desk, shipment, expects_move: gives_route_back))
}
