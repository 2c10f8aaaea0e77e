// Editing the desk's terms and routes.
import json
import test_tabs { css }
import ../helpers { enter, headline, open_rules, totals }
import ../rules/sample { sample_desk }

with test_tabs

test "handovers that the clerk moved herself stay put" {
  tab = open_rules("Terms")
  tab.type("Cost passes", "Released")
  tab.type("CIF risk passes", "Alongside")
  expect tab.value("Cost passes") == "released" and tab.value("Risk passes") == "on_board"
}

// The desk's CIF now has handovers that would fit CPT, but its CPT pays for lifting off too.
test "choosing a term sets the desk's handovers, if she hasn't moved them herself" {
  tab = open_rules("Terms")
  tab.type("CIF risk passes", "Origin depot")
  tab.click("Compare terms")
  expect tab.texts(css(".compare tr:nth-child(7) td"))[2] == "S$3,500.00"
  tab.click(css(".terms button", text: "CPT"))
  expect tab.value("Cost passes") == "landed" and totals(tab) == ["S$3,500.00", "S$18,020.00"]
}

test "a notice's switch to a term that fits the desk's handovers keeps them" {
  tab = open_rules("Terms")
  tab.type("CIF risk passes", "Origin depot")
  tab.click("Switch to CPT")
  expect tab.has_text(headline, "CPT") and tab.value("Cost passes") == "arrived"
  expect totals(tab) == ["S$3,425.00", "S$18,095.00"]
}

test "going back to the usual handovers is offered only once she has left them" {
  tab = open_rules("Terms")
  tab.type("CIF risk passes", "Origin depot")
  expect tab.is_visible("These handovers aren't standard CIF.")
  expect not tab.is_visible("Back to the usual CIF")
  tab.type("Risk passes", "On truck")
  tab.click("Back to the usual CIF")
  expect tab.value("Risk passes") == "depot"
}

test "the desk decides who clears customs, and what cover is owed" {
  tab = open_rules("Terms")
  tab.type("CIF clears import", "Seller")
  tab.type("CIF clears export", "Buyer")
  tab.type("CIF required cover", "No")
  expect tab.value("Seller's policy") == "nowhere"
  expect totals(tab) == ["S$20,270.00", "S$1,250.00"]
}

test "a new route is taken at once, and its figures are used" {
  tab = open_rules("Routes")
  tab.click("Add a route")
  enter(tab, "Singapore → New port: to", "Busan")
  enter(tab, "Singapore → Busan: to", "  ")
  enter(tab, "Singapore → Busan: days at sea", "7")
  enter(tab, "Singapore → Busan: days at sea", "0")
  enter(tab, "Singapore → Busan: days by courier", "2")
  enter(tab, "Singapore → Busan: a container", "850.5")
  enter(tab, "Singapore → Busan: duty and tax", "10")
  expect tab.has_text(headline, "CIF Busan")
  expect tab.is_visible("The papers would arrive 6 days after the cargo.")
  expect totals(tab) == ["S$2,013.50", "S$9,515.00"]
}

test "a route that's added from a later page of the list is in sight" {
  var desk = sample_desk()
  for _ in 0..20 { desk.add_route() }
  tab = open_rules("Routes")
  tab.store(:local, "desk", json.encode(desk).replace("New port", "Busan"))
  tab.click("Next page")
  tab.click("Add a route")
  expect tab.is_visible("Remove Singapore → New port")
}

test "a shared container goes by the route's rate for a cubic meter" {
  tab = open_rules("Routes")
  enter(tab, "Singapore → Rotterdam: a m³", "70")
  enter(tab, "Singapore → Rotterdam: from", "Port Klang")
  tab.click("Shared container")
  enter(tab, "Volume in m³", "10")
  enter(tab, "Value in S$", "10000")
  expect tab.has_text(css(".headline"), "on board in Port Klang")
  expect totals(tab) == ["S$1,715.00", "S$3,240.00"]
}
