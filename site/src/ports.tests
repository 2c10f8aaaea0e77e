// Which ports the shipment has after the routes change, and what the clerk is told.
import json
import random { Rng }
import test_tabs { BrowserTab, css }
import ./helpers {
  add_route_to, colleagues_file, enter, load_text, open_rules, pick_route, shown_route, totals,
}
import ./rules/desk { Desk }
import ./rules/route { Route }
import ./rules/sample { sample_desk }

with test_tabs

const heading = css(".headline h2")

// Each warning's sentence, without the buttons that follow it.
fn warnings(tab: BrowserTab) -> List<Text> {
  tab.texts(css("[data-kind=warning]")).map(text => "{text.cut('.').0}.")
}

fn expect_the_samples_jakarta(tab: BrowserTab) {
  expect tab.has_text(heading, "CIF Jakarta") and tab.value("Route") == "2" and warnings(tab) == []
  expect totals(tab) == ["S$1,543.00", "S$10,755.00"]
}

test "a file that has her ports keeps her on them, though it has other ports under her number" {
  tab = open_rules("Routes")
  tab.click("Add a route")
  enter(tab, "Singapore → New port: days at sea", "4")
  enter(tab, "Singapore → New port: to", "Jakarta")
  load_text(tab, colleagues_file(["Manila"]))
  tab.click("Replace them")
  expect_the_samples_jakarta(tab)
}

test "the samples keep her on ports that she typed over another route's" {
  tab = open_rules("Routes")
  enter(tab, "Singapore → Rotterdam: to", "Jakarta")
  tab.click("Restore the samples")
  tab.click("Replace them")
  expect_the_samples_jakarta(tab)
}

const sydney = "Singapore → Sydney, 14 days"

test "removing her route gets a warning, which comes and goes with Undo and Redo" {
  warning =
    "These rules have no route Singapore → Sydney, so the shipment now goes Singapore → Rotterdam."
  tab = open_rules("Routes")
  tab.type("Route", sydney)
  tab.click("Remove Singapore → Sydney")
  expect tab.is_visible(warning) and tab.has_text(heading, "CIF Rotterdam")
  tab.click("Undo")
  expect tab.has_text(heading, "CIF Sydney") and warnings(tab) == []
  expect totals(tab) == ["S$2,643.00", "S$9,295.00"]
  tab.click("Desk rules")
  tab.click("Redo")
  expect warnings(tab) == [warning]
  tab.type("Route", "Singapore → Dubai, 11 days")
  expect warnings(tab) == []
  tab.click("Routes")
  tab.click("Remove Singapore → Jakarta")
  tab.type("Route", "Singapore → Rotterdam, 26 days")
  expect warnings(tab) == []
}

test "she's told when Undo takes away the route that she has picked" {
  tab = open_rules("Routes")
  tab.type("Route", sydney)
  load_text(tab, colleagues_file(["Manila"]))
  tab.type("Route", "Singapore → Manila, 26 days")
  tab.click("Undo")
  expect tab.has_text(heading, "CIF Rotterdam")
  expect warnings(tab) == [
    "These rules have no route Singapore → Manila, so the shipment now goes Singapore → Rotterdam.",
  ]
}

test "a file's warning goes when Undo puts her back" {
  tab = open_rules("Routes")
  add_route_to(tab, "Chennai")
  load_text(tab, colleagues_file(["Manila"]))
  tab.click("Replace them")
  expect warnings(tab).size == 1
  tab.click("Undo")
  expect tab.has_text(heading, "CIF Chennai") and warnings(tab) == []
}

// There are few numbers and few ports, so that two desks often share one and not the other.
const ports: List<Text> = ["Busan", "Chennai", "Manila"]

fn draw_desk(edit rng: Rng) -> Desk {
  var routes = List<Route>()
  for id in rng.sample([1, 2, 3, 4], 3) {
    routes.push(Route { ..sample_desk().routes[0], id, destination: ports[rng.below(ports.size)] })
  }

  Desk { ..sample_desk(), routes }
}

fn lost(was: Route, now: Route) -> Text {
  "These rules have no route {was.title()}, so the shipment now goes {now.title()}."
}

test "a file keeps her ports if any of its routes has them, and otherwise she's told" {
  set_time_limit(240s)
  var rng = random.new(each(0..2))
  tab = open_rules("Routes")
  for _ in 0..10 {
    hers = draw_desk(edit rng)
    was = hers.routes[rng.below(hers.routes.size)]
    tab.store(:local, "desk", json.encode(hers))
    tab.reload()
    tab.click("Desk rules")
    pick_route(tab, was)

    // Half of the files have just her routes, but for the ports under her number.
    var file = if rng.chance(0.5) { copy hers } else { draw_desk(edit rng) }
    file.set_route(Route { ..was, destination: ports[rng.below(ports.size)], sea_days: 5 })
    file.tariff.free_days = 9
    load_text(tab, json.encode(file))
    tab.click("Replace them")

    alike = file.routes.filter(route => route.destination == was.destination)
    choices = if alike.is_empty() { file.routes } else { alike }
    now = choices.first_where(route => route.id == was.id) else choices[0]
    expect shown_route(tab) == now
    expect warnings(tab) == if alike.is_empty() { [lost(was, now)] } else { [] }
  }
}
