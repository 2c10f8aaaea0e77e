// The page's state, which is kept in the browser: the shipment, any that were set aside for a case,
// and the desk's rules.
import locale
import storage
import time
import extra/undo
import widgets/toasts
import ./rules/cases { Case, SetAside }
import ./rules/cover { Policy }
import ./rules/desk { Desk }
import ./rules/effect { Effect }
import ./rules/journey { Handover }
import ./rules/plan {
  Plan, under_new_rules, under_rules, under_term, with_handover, with_seller_policy,
}
import ./rules/route { Route }
import ./rules/sample { sample_desk }
import ./rules/shipment { Pick, Shipment }
import ./rules/terms { Term }

var today = locale.local_date(Clock.now()) else time.date(Clock.now())

live saved_shipment = storage.slot("shipment", Shipment { agreed_on: @today, seller_pick: Pick {} })
live saved_desk = storage.slot("desk", sample_desk(), on.outside_change: @history.clear())

// The shipments that cases have taken the place of, with the latest last.
live set_aside = storage.slot("set_aside", List<SetAside>())

// The rules after an edit, and what that edit did to the shipment. The first version has no edit.
pub data Version { desk: Desk, effect: Effect? }

// The earlier versions of the rules. They're forgotten if another tab edits, so as not to undo its
// work.
pub var history = undo.History<Version>.new()
var last_effect: Effect? = none

pub live rules: Desk = @saved_desk.value
pub live chosen: Shipment = under_rules(@saved_shipment.value, @rules)

// A drag is drawn as it goes, but isn't saved until it's dropped.
var dragged: Handover? = none

live drawn = if @dragged is some(handover) {
  with_handover(@chosen, handover, @rules)
} else {
  @chosen
}

pub live current = Plan(@drawn, @rules)

// The shipment that "Go back" would bring back.
pub live previous: SetAside? = @set_aside.value.last()

pub fn choose_term(term: Term) { @saved_shipment.set(under_term(@chosen, term, @rules)) }

pub fn choose(shipment: Shipment) { @saved_shipment.set(shipment) }

pub fn pick_seller_policy(policy: Policy) { choose(with_seller_policy(@chosen, policy, @rules)) }

pub fn preview_handover(handover: Handover?) { @dragged = handover }

pub fn move_handover(handover: Handover) { choose(with_handover(@chosen, handover, @rules)) }

pub fn open_case(case: Case) {
  shown = SetAside { shipment: @chosen, route: @current.route }
  if @previous is none or not cases.is_untouched(@chosen, @rules) {
    @set_aside.change(it => it.push(shown))
  }

  choose(case.shipment(@rules, @chosen.agreed_on))
}

pub fn go_back() {
  hers = copy (@previous else return)
  choose(hers.restored(@rules))
  @set_aside.change(it => { _ = it.pop() })
  warn_if_taken_off(hers.route)
}

fn warn_if_taken_off(route: Route) {
  if @current.route.has_ports_of(route) { return }
  toasts.show(
    "These rules have no route {route.title()}, so the shipment now goes {@current.route.title()}.",
    kind: :warning,
    duration: 0s,
  )
}

pub fn discard_set_aside() { @set_aside.set([]) }

pub fn edit_rules(change: fn(edit Desk)) {
  var edited = copy @rules
  change(edit edited)
  record(edited, under_new_rules(@chosen, @rules, edited))
}

// Rules to take the place of all of the desk's. They're either a file's or the samples.
pub data Replacement { desk: Desk, is_from_file: Bool }

// The replacement that the clerk is being asked about.
pub var proposed: Replacement? = none

// Replaces the rules at once if nothing would be lost, and otherwise leaves that to the clerk.
pub fn propose(replacement: Replacement) {
  @saved_desk.read_again()
  if @rules == sample_desk() or @rules == replacement.desk {
    replace_rules(replacement)
  } else {
    @proposed = replacement
  }
}

pub fn accept_proposal() {
  @saved_desk.read_again()
  if @proposed.take() is some(replacement) { replace_rules(replacement) }
}

pub fn cancel_proposal() { @proposed = none }

fn replace_rules(replacement: Replacement) {
  route = copy @current.route
  record(replacement.desk, under_new_rules(@chosen, @rules, replacement.desk))
  warn_if_taken_off(route)
  if replacement.is_from_file { toasts.show("Loaded the rules from that file.", kind: :success) }
}

// The shipment takes the new route, so that the strip shows it as it's filled in.
pub fn add_route() {
  var edited = copy @rules
  edited.add_route()
  record(edited, Shipment { ..@chosen, route_id: edited.routes[0].id })
}

fn record(edited: Desk, shipment: Shipment) {
  if edited == @rules { return }
  @history.record(Version { desk: @rules, effect: @last_effect })
  adopt(Version { desk: edited, effect: Effect { from: @chosen, to: shipment } }, shipment)
}

pub fn undo_edit() {
  var version = Version { desk: @rules, effect: @last_effect }
  if @last_effect is some(effect) and @history.undo(edit version) {
    adopt(version, effect.reversed().replay(@chosen, @rules, version.desk))
  }
}

pub fn redo_edit() {
  var version = Version { desk: @rules, effect: @last_effect }
  if @history.redo(edit version) and version.effect is some(effect) {
    adopt(version, effect.replay(@chosen, @rules, version.desk))
  }
}

fn adopt(version: Version, shipment: Shipment) {
  choose(shipment)
  @saved_desk.set(version.desk)
  @last_effect = version.effect
}
