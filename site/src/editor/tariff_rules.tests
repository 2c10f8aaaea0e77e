import json
import test_tabs { css }
import ../helpers { enter, open_rules, totals }
import ../rules/sample { sample_desk }

with test_tabs

test "a new charge falls on whoever has its leg" {
  tab = open_rules("Charges")
  tab.click("Add a charge")
  enter(tab, "New charge: name", "Canal toll")
  enter(tab, "Canal toll: price", "100")
  enter(tab, "Canal toll: price", "-5")
  tab.type("Canal toll: for each", "Container or m³")
  enter(tab, "Containers", "2")
  expect totals(tab) == ["S$6,563.00", "S$18,840.00"]
  tab.click("FOB")
  expect tab.texts(css("article[aria-label=Buyer] .charge"))[1]
    == "Canal toll 2 containers × 100.00"
}

test "a charge can be moved to the other party, limited to a case, or removed" {
  tab = open_rules("Charges")
  tab.type("Arrival terminal handling: goes with", "Seller's own")
  tab.type("Import declaration: when", "Shared container")
  tab.click("Remove Export declaration")
  expect totals(tab) == ["S$3,758.00", "S$17,685.00"]
}

// The seller's premium becomes the minimum, the buyer's is 0.6% of 88,000, and one day is charged.
test "the rates and the free days are the desk's own" {
  tab = open_rules("Rates")
  enter(tab, "Major accidents (C), %", "0.05")
  enter(tab, "Minimum premium, S$", "50")
  enter(tab, "All risks (A), %", "0.5")
  enter(tab, "Each inland end, %", "0.1")
  enter(tab, "Free days", "0")
  tab.type("Buyer's policy", "Port to door")
  expect totals(tab) == ["S$3,475.00", "S$18,733.00"]
}

const rows = css("tbody tr")

test "all the sample charges are on one page, and still are once one is added" {
  tab = open_rules("Charges")
  samples = sample_desk().tariff.fees.size
  expect tab.count(rows) == samples and not tab.is_visible("Next page")
  tab.click("Add a charge")
  expect tab.count(rows) == samples + 1 and not tab.is_visible("Next page")
}

test "a longer list has pages, and a charge that's added from a later one is in sight" {
  var desk = sample_desk()
  for id in 100..140 {
    desk.tariff.fees.push(Fee { id, name: "Extra {id}", follows: :party(:seller), price: 1 })
  }

  tab = open_rules("Charges")
  tab.store(:local, "desk", json.encode(desk))
  tab.click("Next page")
  expect tab.count(rows) == desk.tariff.fees.size - 50 and tab.is_visible("Extra 139: name")
  tab.click("Add a charge")
  expect tab.count(rows) == 50 and tab.is_visible("New charge: name")
}
