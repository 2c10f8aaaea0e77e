// Which ports the shipment has after the routes change, and what the clerk is told.
import json
import random { Rng }
import test_tabs { BrowserTab, css, open_tab, role, wait }
import ./helpers {
  add_route_to, colleagues_file, enter, headline, load_text, open_rules, pick_route, rotterdam,
  saved_rules, shown_route, sydney, totals,
}
import ./rules/desk { Desk }
import ./rules/route { Route }
import ./rules/sample { sample_desk }

with test_tabs

// Each warning's sentence, without the buttons that follow it.
fn route_warnings(tab: BrowserTab) -> List<Text> {
  tab.texts(css("[data-kind=warning]")).map(text => "{text.cut('.').0}.")
}

test "a shipment keeps its ports when a colleague's rules are loaded" {
  tab = open_rules("Routes")
  add_route_to(tab, "Busan")
  load_text(tab, colleagues_file(["Chennai", "Busan"]))
  tab.click("Replace them")
  expect tab.has_text(headline, "CIF Busan") and tab.count(css("[data-kind=warning]")) == 0
}

test "a shipment keeps its ports when the samples are restored" {
  tab = open_rules("Routes")
  add_route_to(tab, "sydney ")
  tab.click("Restore the samples")
  tab.click("Replace them")
  expect tab.has_text(headline, "CIF Sydney")
}

test "a shipment that's set aside keeps its ports too" {
  tab = open_rules("Routes")
  add_route_to(tab, "Busan")
  tab.click("The ship beats its papers")
  load_text(tab, colleagues_file(["Chennai", "Busan"]))
  tab.click("Replace them")
  tab.click("Go back")
  expect tab.has_text(headline, "CIF Busan")
}

test "a shipment stays on a route that's renamed, though another has its old ports" {
  tab = open_rules("Routes")
  tab.click("Add a route")
  enter(tab, "Singapore → New port: to", "Sydney")
  tab.type(css("tbody tr:first-child td:nth-child(2) input"), "Brisbane")
  tab.press("enter")
  expect tab.has_text(headline, "CIF Brisbane")
}

fn expect_the_samples_jakarta(tab: BrowserTab) {
  expect tab.has_text(headline, "CIF Jakarta")
    and tab.value("Route") == "2"
    and route_warnings(tab) == []
  expect totals(tab) == ["S$1,543.00", "S$10,755.00"]
}

test "a file that has her ports keeps her on them, though it has other ports under her number" {
  tab = open_rules("Routes")
  tab.click("Add a route")
  enter(tab, "Singapore → New port: days at sea", "4")
  enter(tab, "Singapore → New port: to", "Jakarta")
  load_text(tab, colleagues_file(["Manila"]))
  tab.click("Replace them")
  expect_the_samples_jakarta(tab)
}

test "the samples keep her on ports that she typed over another route's" {
  tab = open_rules("Routes")
  enter(tab, "Singapore → Rotterdam: to", "Jakarta")
  tab.click("Restore the samples")
  tab.click("Replace them")
  expect_the_samples_jakarta(tab)
}

test "removing the route in use falls back to the first, and the last one stays" {
  tab = open_rules("Routes")
  tab.click("Remove Singapore → Rotterdam")
  expect tab.has_text(headline, "CIF Jakarta") and tab.value("Route") == "2"
  for _ in 0..6 { tab.click(css("tbody tr:first-child button")) }
  expect tab.is_disabled("Remove Hamburg → Singapore")
  tab.click("Restore the samples")
  tab.click("Replace them")
  expect tab.count(css("tbody tr")) == 8 and tab.value("Route") == "8"
}

test "she's told when the new rules have no route between its ports" {
  tab = open_rules("Routes")
  add_route_to(tab, "Busan")
  load_text(tab, colleagues_file(["Chennai"]))
  tab.click("Replace them")
  expect tab.is_visible(
    "These rules have no route Singapore → Busan, so the shipment now goes Singapore → Chennai."
  )
  tab.click("Undo")
  tab.click("Restore the samples")
  tab.click("Replace them")
  expect tab.is_visible(
    "These rules have no route Singapore → Busan, so the shipment now goes Singapore → Rotterdam."
  )
}

test "she's told when one that's set aside has lost its route" {
  tab = open_rules("Routes")
  tab.click("The ship beats its papers")
  tab.click("Remove Singapore → Rotterdam")
  tab.click("Go back")
  expect tab.is_visible(
    "These rules have no route Singapore → Rotterdam, so the shipment now goes Singapore → Jakarta."
  )
}

test "removing her route gets a warning, which comes and goes with Undo and Redo" {
  warning =
    "These rules have no route Singapore → Sydney, so the shipment now goes Singapore → Rotterdam."
  tab = open_rules("Routes")
  tab.type("Route", sydney)
  tab.click("Remove Singapore → Sydney")
  expect tab.is_visible(warning) and tab.has_text(headline, "CIF Rotterdam")
  tab.click("Undo")
  expect tab.has_text(headline, "CIF Sydney") and route_warnings(tab) == []
  expect totals(tab) == ["S$2,643.00", "S$9,295.00"]
  tab.click("Desk rules")
  tab.click("Redo")
  expect route_warnings(tab) == [warning]
  tab.type("Route", "Singapore → Dubai, 11 days")
  expect route_warnings(tab) == []
  tab.click("Routes")
  tab.click("Remove Singapore → Jakarta")
  tab.type("Route", rotterdam)
  expect route_warnings(tab) == []
}

test "retyping her port gets no warning, and nor does Undo, but Redo does" {
  tab = open_rules("Routes")
  enter(tab, "Singapore → Rotterdam: to", "Antwerp")
  expect tab.has_text(headline, "CIF Antwerp") and route_warnings(tab) == []
  tab.click("Undo")
  expect tab.has_text(headline, "CIF Rotterdam") and route_warnings(tab) == []
  tab.click("Redo")
  expect tab.has_text(headline, "CIF Antwerp")
  expect route_warnings(tab) == [
    "These rules have no route Singapore → Rotterdam, so the shipment now goes Singapore → Antwerp.",
  ]
}

test "the warning of a second lost route takes the place of the first" {
  tab = open_rules("Routes")
  tab.type("Route", sydney)
  tab.click("Remove Singapore → Sydney")
  tab.click("Remove Singapore → Rotterdam")
  expect route_warnings(tab) == [
    "These rules have no route Singapore → Rotterdam, so the shipment now goes Singapore → Jakarta.",
  ]
}

test "she's told when Undo takes away the route that she has picked" {
  tab = open_rules("Routes")
  tab.type("Route", sydney)
  load_text(tab, colleagues_file(["Manila"]))
  tab.type("Route", "Singapore → Manila, 26 days")
  tab.click("Undo")
  expect tab.has_text(headline, "CIF Rotterdam")
  expect route_warnings(tab) == [
    "These rules have no route Singapore → Manila, so the shipment now goes Singapore → Rotterdam.",
  ]
}

test "a file's warning goes when Undo puts her back" {
  tab = open_rules("Routes")
  add_route_to(tab, "Chennai")
  load_text(tab, colleagues_file(["Manila"]))
  tab.click("Replace them")
  expect route_warnings(tab).size == 1
  tab.click("Undo")
  expect tab.has_text(headline, "CIF Chennai") and route_warnings(tab) == []
}

test "the warning stays until she dismisses it, and comes again if the route is lost again" {
  tab = open_rules("Routes")
  tab.click("Remove Singapore → Rotterdam")
  wait(5m)
  expect route_warnings(tab).size == 1
  tab.click(each("OK", "Dismiss"))
  expect route_warnings(tab) == []
  tab.click("Undo")
  tab.click("Redo")
  expect route_warnings(tab).size == 1
}

test "the warning goes when another tab picks a route, or gives the rules the lost one" {
  first = open_rules("Routes")
  second = open_tab("/")
  first.click("Remove Singapore → Rotterdam")
  expect route_warnings(first).size == 1
  if each(true, false) {
    second.type("Route", sydney)
  } else {
    second.click("Desk rules")
    second.click("Restore the samples")
    second.click("Replace them")
    expect first.has_text(headline, "CIF Jakarta")
  }

  expect route_warnings(first) == []
}

// There are few numbers and few ports, so that two desks often share one and not the other.
const ports: List<Text> = ["Busan", "Chennai", "Manila"]

fn draw_three_routes(edit rng: Rng) -> Desk {
  var routes = List<Route>()
  for id in rng.sample([1, 2, 3, 4], 3) {
    routes.push(Route { ..sample_desk().routes[0], id, destination: ports[rng.below(ports.size)] })
  }

  Desk { ..sample_desk(), routes }
}

fn lost(was: Route, now: Route) -> Text {
  "These rules have no route {was.title()}, so the shipment now goes {now.title()}."
}

test "a file keeps her ports if any of its routes has them, and otherwise she's told" {
  set_time_limit(240s)
  var rng = random.new(each(0..2))
  tab = open_rules("Routes")
  for _ in 0..10 {
    hers = draw_three_routes(edit rng)
    was = hers.routes[rng.below(hers.routes.size)]
    tab.store(:local, "desk", json.encode(hers))
    tab.reload()
    tab.click("Desk rules")
    pick_route(tab, was)

    // Half of the files have just her routes, but for the ports under her number.
    var file = if rng.chance(0.5) { copy hers } else { draw_three_routes(edit rng) }
    file.set_route(Route { ..was, destination: ports[rng.below(ports.size)], sea_days: 5 })
    file.tariff.free_days = 9
    load_text(tab, json.encode(file))
    tab.click("Replace them")

    alike = file.routes.filter(route => route.destination == was.destination)
    choices = if alike.is_empty() { file.routes } else { alike }
    now = choices.first_where(route => route.id == was.id) else choices[0]
    expect shown_route(tab) == now
    expect route_warnings(tab) == if alike.is_empty() { [lost(was, now)] } else { [] }
  }
}

// A plain model of the warning. It keeps the turns of her edits, and of her last pick of a route.
data Model {
  told: (Route, Route)? = none,
  picked: Int = 0,
  done: List<Int> = [],
  undone: List<Int> = [],
}

fn goes_to(desk: Desk, route: Route) -> Bool {
  desk.routes.any(other => other.destination == route.destination)
}

// A short list of routes is at the foot of the page, under the toasts, so she uses the keyboard.
fn push(tab: BrowserTab, button: Str) { tab.press_in(button, "enter") }

// Returns whether she'd have to be told, if the edit left no route between her ports.
fn make_an_edit(tab: BrowserTab, turn: Int, edit rng: Rng) -> Bool {
  routes = saved_rules(tab).routes
  at = if rng.chance(0.7) { routes.find(shown_route(tab)) else 0 } else { rng.below(routes.size) }
  row = "tbody tr:nth-child({at + 1})"
  match rng.below(5) {
    0 => {
      push(tab, role(:button, "Add a route"))
      false
    }
    1 => {
      others = ports.filter(port => port != routes[at].destination)
      tab.type(css("{row} td:nth-child(2) input"), others[rng.below(others.size)])
      tab.press("enter")
      false
    }
    2..=3 if routes.size > 1 => {
      push(tab, css("{row} button"))
      true
    }
    else => {
      var file = draw_three_routes(edit rng)
      file.tariff.free_days = 10 + turn
      load_text(tab, json.encode(file))
      tab.click("Replace them")
      true
    }
  }
}

// Returns what `make_an_edit` does.
fn Model.make_a_move(edit self, tab: BrowserTab, turn: Int, edit rng: Rng) -> Bool {
  kind = rng.below(10)
  others = saved_rules(tab).routes.filter(route => route != shown_route(tab))
  if kind < 3 and @done.pop() is some(edited) {
    push(tab, role(:button, "Undo"))
    @undone.push(edited)
    @picked > edited
  } else if kind < 5 and @undone.pop() is some(edited) {
    push(tab, role(:button, "Redo"))
    @done.push(edited)
    true
  } else if kind >= 8 and not others.is_empty() {
    pick_route(tab, others[rng.below(others.size)])
    @picked = turn
    false
  } else {
    @done.push(turn)
    @undone.clear()
    make_an_edit(tab, turn, edit rng)
  }
}

test "whatever happens to the routes, she's told when hers is lost, for as long as that's true" {
  set_time_limit(240s)
  var rng = random.new(each(0..4)), model = Model {}
  tab = open_rules("Routes")
  tab.store(:local, "desk", json.encode(draw_three_routes(edit rng)))
  for turn in 1..=30 {
    was = shown_route(tab)
    must_tell = model.make_a_move(tab, turn, edit rng)
    (now, rules) = (shown_route(tab), saved_rules(tab))
    if must_tell and not goes_to(rules, was) { model.told = (was, now) }
    if model.told is some((gone, taken))
        and (goes_to(rules, gone) or taken.destination != now.destination) {
      model.told = none
    }

    expect route_warnings(tab)
      == if model.told is some((gone, taken)) { [lost(gone, taken)] } else { [] }
  }
}
