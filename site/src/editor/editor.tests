import json
import random
import test_tabs { BrowserTab, css, open_tab }
import ../helpers { enter, headline, jakarta, open_rules, shown_shipment, sydney, totals }
import ../rules/journey { Point }
import ../rules/sample { sample_desk }

with test_tabs

test "a shipment on a term's own handovers moves with the rule, and back with Undo" {
  tab = open_rules("Terms")
  expect tab.is_disabled("Undo") and tab.is_disabled("Restore the samples")
  tab.type("CIF cost passes", "Landed")
  expect tab.value("Cost passes") == "landed"
  tab.click("Undo")
  expect tab.value("Cost passes") == "arrived" and tab.value("CIF cost passes") == "arrived"
  tab.click("Redo")
  tab.reload()
  expect totals(tab) == ["S$3,588.00", "S$18,020.00"]
}

test "handovers that the clerk moved herself stay put" {
  tab = open_rules("Terms")
  tab.type("Cost passes", "Released")
  tab.type("CIF risk passes", "Alongside")
  expect tab.value("Cost passes") == "released" and tab.value("Risk passes") == "on_board"
}

test "Undo gives back her own handover, which the term's rule had met" {
  tab = open_rules("Terms")
  tab.type("Cost passes", "Landed")
  tab.type("CIF cost passes", "Landed")
  tab.click("Undo")
  expect tab.value("Cost passes") == "landed" and tab.value("CIF cost passes") == "arrived"
}

test "Undo puts the shipment back on the route that it left for a new one" {
  tab = open_rules("Routes")
  tab.type("Route", sydney)
  tab.click("Add a route")
  tab.click("Undo")
  expect tab.has_text(headline, "CIF Sydney")
  tab.click("Redo")
  expect tab.has_text(headline, "CIF New port")
}

// The desk's CIF now has handovers that would fit CPT, but its CPT pays for lifting off too.
test "choosing a term sets the desk's handovers, if she hasn't moved them herself" {
  tab = open_rules("Terms")
  tab.type("CIF risk passes", "Origin depot")
  tab.click("Compare terms")
  expect tab.texts(css(".compare tr:nth-child(7) td"))[2] == "S$3,500.00"
  tab.click(css(".terms button", text: "CPT"))
  expect tab.value("Cost passes") == "landed" and totals(tab) == ["S$3,500.00", "S$18,020.00"]
}

test "a notice's switch to a term that fits the desk's handovers keeps them" {
  tab = open_rules("Terms")
  tab.type("CIF risk passes", "Origin depot")
  tab.click("Switch to CPT")
  expect tab.has_text(headline, "CPT") and tab.value("Cost passes") == "arrived"
  expect totals(tab) == ["S$3,425.00", "S$18,095.00"]
}

test "going back to the usual handovers is offered only once she has left them" {
  tab = open_rules("Terms")
  tab.type("CIF risk passes", "Origin depot")
  expect tab.is_visible("These handovers aren't standard CIF.")
  expect not tab.is_visible("Back to the usual CIF")
  tab.type("Risk passes", "On truck")
  tab.click("Back to the usual CIF")
  expect tab.value("Risk passes") == "depot"
}

test "the desk decides who clears customs, and what cover is owed" {
  tab = open_rules("Terms")
  tab.type("CIF clears import", "Seller")
  tab.type("CIF clears export", "Buyer")
  tab.type("CIF required cover", "No")
  expect tab.value("Seller's policy") == "nowhere"
  expect totals(tab) == ["S$20,270.00", "S$1,250.00"]
}

test "a new route is taken at once, and its figures are used" {
  tab = open_rules("Routes")
  tab.click("Add a route")
  enter(tab, "Singapore → New port: to", "Busan")
  enter(tab, "Singapore → Busan: to", "  ")
  enter(tab, "Singapore → Busan: days at sea", "7")
  enter(tab, "Singapore → Busan: days at sea", "0")
  enter(tab, "Singapore → Busan: days by courier", "2")
  enter(tab, "Singapore → Busan: a container", "850.5")
  enter(tab, "Singapore → Busan: duty and tax", "10")
  expect tab.has_text(headline, "CIF Busan")
  expect tab.is_visible("The papers would arrive 6 days after the cargo.")
  expect totals(tab) == ["S$2,013.50", "S$9,515.00"]
}

test "a route that's added from a later page of the list is in sight" {
  var desk = sample_desk()
  for _ in 0..20 { desk.add_route() }
  tab = open_rules("Routes")
  tab.store(:local, "desk", json.encode(desk).replace("New port", "Busan"))
  tab.click("Next page")
  tab.click("Add a route")
  expect tab.is_visible("Remove Singapore → New port")
}

test "a shipment stays on a route that's renamed, though another has its old ports" {
  tab = open_rules("Routes")
  tab.click("Add a route")
  enter(tab, "Singapore → New port: to", "Sydney")
  tab.type(css("tbody tr:first-child td:nth-child(2) input"), "Brisbane")
  tab.press("enter")
  expect tab.has_text(headline, "CIF Brisbane")
}

test "removing the route in use falls back to the first, and the last one stays" {
  tab = open_rules("Routes")
  tab.click("Remove Singapore → Rotterdam")
  expect tab.has_text(headline, "CIF Jakarta") and tab.value("Route") == "2"
  for _ in 0..6 { tab.click(css("tbody tr:first-child button")) }
  expect tab.is_disabled("Remove Hamburg → Singapore")
  tab.click("Restore the samples")
  tab.click("Replace them")
  expect tab.count(css("tbody tr")) == 8 and tab.value("Route") == "8"
}

test "an edit in one tab reaches another, whose Undo can't then erase it" {
  first = open_rules("Terms")
  first.type("FOB clears export", "Buyer")
  second = open_tab("/")
  second.click("Desk rules")
  second.type("DAP clears import", "Seller")
  expect first.value("DAP clears import") == "seller" and first.is_disabled("Undo")
  expect second.value("FOB clears export") == "buyer"
}

test "a shared container goes by the route's rate for a cubic meter" {
  tab = open_rules("Routes")
  enter(tab, "Singapore → Rotterdam: a m³", "70")
  enter(tab, "Singapore → Rotterdam: from", "Port Klang")
  tab.click("Shared container")
  enter(tab, "Volume in m³", "10")
  enter(tab, "Value in S$", "10000")
  expect tab.has_text(css(".headline"), "on board in Port Klang")
  expect totals(tab) == ["S$1,715.00", "S$3,240.00"]
}

// There are few points to draw from, so that the rule's often meet the clerk's own.
fn move_point(tab: BrowserTab, field: Str, edit rng: random.Rng) {
  others = [Point.on_board, Point.arrived, Point.landed].filter(it => it.name != tab.value(field))
  tab.type(field, others[rng.below(others.size)].label)
}

fn make_an_edit(tab: BrowserTab, edit rng: random.Rng) {
  kind = rng.below(6)
  tab.click(if kind < 4 { "Terms" } else { "Routes" })
  match kind {
    0..=2 => move_point(tab, "CIF cost passes", edit rng)
    3 => move_point(tab, "CIF risk passes", edit rng)
    4 => tab.click("Add a route")
    else => tab.click(css("tbody tr:nth-child({rng.between(1, 2)}) button"))
  }
}

test "Undo and Redo show the shipment just as it was on either side of each edit" {
  set_time_limit(240s)
  var rng = random.new(each(0..6))
  tab = open_rules("Terms")
  tab.type("Route", jakarta)
  move_point(tab, "Cost passes", edit rng)
  var seen = List.filled(1, shown_shipment(tab))
  for _ in 0..6 {
    make_an_edit(tab, edit rng)
    seen.push(shown_shipment(tab))
  }

  for before in seen[..6].reversed() {
    tab.click("Undo")
    expect shown_shipment(tab) == before
  }

  for after in seen[1..] {
    tab.click("Redo")
    expect shown_shipment(tab) == after
  }
}

test "Undo leaves a route or a handover that she has chosen since the edit" {
  tab = open_rules("Terms")
  tab.type("CIF cost passes", "Landed")
  tab.click("Routes")
  tab.click("Add a route")
  tab.type("Route", sydney)
  tab.type("Cost passes", "Released")
  for button in ["Undo", "Undo", "Redo", "Redo"] {
    tab.click(button)
    expect tab.has_text(headline, "CIF Sydney") and tab.value("Cost passes") == "released"
  }
}
