import test_tabs { css, open_tab }
import ../helpers { enter, open_rules, totals }

with test_tabs

const heading = css(".headline h2")

test "a shipment on a term's own handovers moves with the rule, and back with Undo" {
  tab = open_rules("Terms")
  expect tab.is_disabled("Undo") and tab.is_disabled("Restore the samples")
  tab.type("CIF cost passes", "Landed")
  expect tab.value("Cost passes") == "landed"
  tab.click("Undo")
  expect tab.value("Cost passes") == "arrived" and tab.value("CIF cost passes") == "arrived"
  tab.click("Redo")
  tab.reload()
  expect totals(tab) == ["S$3,588.00", "S$18,020.00"]
}

test "handovers that the clerk moved herself stay put" {
  tab = open_rules("Terms")
  tab.type("Cost passes", "Released")
  tab.type("CIF risk passes", "Alongside")
  expect tab.value("Cost passes") == "released" and tab.value("Risk passes") == "on_board"
}

test "Undo gives back her own handover, which the term's rule had met" {
  tab = open_rules("Terms")
  tab.type("Cost passes", "Landed")
  tab.type("CIF cost passes", "Landed")
  tab.click("Undo")
  expect tab.value("Cost passes") == "landed" and tab.value("CIF cost passes") == "arrived"
}

test "Undo puts the shipment back on the route that it left for a new one" {
  tab = open_rules("Routes")
  tab.type("Route", "Singapore → Sydney, 14 days")
  tab.click("Add a route")
  tab.click("Undo")
  expect tab.has_text(heading, "CIF Sydney")
  tab.click("Redo")
  expect tab.has_text(heading, "CIF New port")
}

test "the desk decides who clears customs, and what cover is owed" {
  tab = open_rules("Terms")
  tab.type("CIF clears import", "Seller")
  tab.type("CIF clears export", "Buyer")
  tab.type("CIF required cover", "No")
  expect tab.value("Seller's policy") == "nowhere"
  expect totals(tab) == ["S$20,270.00", "S$1,250.00"]
}

test "a new route is taken at once, and its figures are used" {
  tab = open_rules("Routes")
  tab.click("Add a route")
  enter(tab, "Singapore → New port: to", "Busan")
  enter(tab, "Singapore → Busan: to", "  ")
  enter(tab, "Singapore → Busan: days at sea", "7")
  enter(tab, "Singapore → Busan: days at sea", "0")
  enter(tab, "Singapore → Busan: days by courier", "2")
  enter(tab, "Singapore → Busan: a container", "850.5")
  enter(tab, "Singapore → Busan: duty and tax", "10")
  expect tab.has_text(heading, "CIF Busan")
  expect tab.is_visible("The papers would arrive 6 days after the cargo.")
  expect totals(tab) == ["S$2,013.50", "S$9,515.00"]
}

test "removing the route in use falls back to the first, and the last one stays" {
  tab = open_rules("Routes")
  tab.click("Remove Singapore → Rotterdam")
  expect tab.has_text(heading, "CIF Jakarta") and tab.value("Route") == "2"
  for _ in 0..6 { tab.click(css("tbody tr:first-child button")) }
  expect tab.is_disabled("Remove Hamburg → Singapore")
  tab.click("Restore the samples")
  expect tab.has_text(heading, "CIF Rotterdam")
}

test "an edit in one tab reaches another, whose Undo can't then erase it" {
  first = open_rules("Terms")
  first.type("FOB clears export", "Buyer")
  second = open_tab("/")
  second.click("Desk rules")
  second.type("DAP clears import", "Seller")
  expect first.value("DAP clears import") == "seller" and first.is_disabled("Undo")
  expect second.value("FOB clears export") == "buyer"
}

test "a shared container goes by the route's rate for a cubic meter" {
  tab = open_rules("Routes")
  enter(tab, "Singapore → Rotterdam: a m³", "70")
  enter(tab, "Singapore → Rotterdam: from", "Port Klang")
  tab.click("Shared container")
  enter(tab, "Volume in m³", "10")
  enter(tab, "Value in S$", "10000")
  expect tab.has_text(css(".headline"), "on board in Port Klang")
  expect totals(tab) == ["S$1,715.00", "S$3,240.00"]
}
