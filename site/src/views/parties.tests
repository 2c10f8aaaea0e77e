import json
import test_tabs { BrowserTab, css }
import ../helpers { on_1_march, open_with }
import ../rules/sample { sample_desk }
import ../rules/shipment { Shipment }
import ../rules/tariff { Fee }

with test_tabs

fn lines(tab: BrowserTab, party: Str) -> List<Text> {
  rows = "article[aria-label={party}] tbody"
  names = tab.texts(css("{rows} .charge"))
  amounts = tab.texts(css("{rows} td:last-child"))
  List.filled_by(names.size, i => "{names[i]} = {amounts[i]}")
}

test "each party's charges are listed, and add up" {
  tab = open_with(on_1_march)
  expect lines(tab, "Seller") == [
    "Loading at the seller's = 60.00",
    "Haulage to the port 1 container × 220.00 = 220.00",
    "Export declaration = 45.00",
    "Certificate of origin = 30.00",
    "Origin terminal handling 1 container × 215.00 = 215.00",
    "Lifting on 1 container × 65.00 = 65.00",
    "Bill of lading = 150.00",
    "Ocean freight 1 container × 2,350.00 = 2,350.00",
    "Courier for the papers = 70.00",
    "Advising the credit = 220.00",
    "Insurance premium 0.10% of 110% of the value = 88.00",
  ]
  expect lines(tab, "Buyer") == [
    "Lifting off 1 container × 75.00 = 75.00",
    "Arrival terminal handling 1 container × 290.00 = 290.00",
    "Import duty and tax 21.00% of the goods' value = 16,800.00",
    "Import declaration = 120.00",
    "Haulage to the buyer 1 container × 380.00 = 380.00",
    "Unloading at the buyer's = 80.00",
    "Opening the credit = 350.00",
  ]
  expect tab.texts(css(".total")) == ["S$3,513.00", "S$18,095.00"]
}

// The cargo lands on day 12 and is released on day 23, of which five days are free.
test "late papers run up demurrage for whoever pays for the arrival port" {
  tab = open_with(Shipment { ..on_1_march, route_id: 2, containers: 2 })
  demurrage = "Demurrage 2 containers × 110.00 × 6 days = 1,320.00"
  expect lines(tab, "Buyer").has(demurrage) and not lines(tab, "Seller").has(demurrage)
  tab.click("DAP")
  expect lines(tab, "Seller").has(demurrage) and not lines(tab, "Buyer").has(demurrage)
}

test "a party with nothing to pay is told so" {
  tab = open_with(Shipment { ..on_1_march, payment: :advance, release: :electronic })
  tab.click("EXW")
  expect tab.is_visible("The seller has no charges.") and tab.texts(css(".total"))[0] == "S$0.00"
}

test "each document has its date, and says what it waits for" {
  tab = open_with(on_1_march)
  expect tab.texts(css("article[aria-label=Buyer] li")) == [
    "Letter of credit Once the sale is agreed 5 Mar",
    "Arrival notice After: Ship arrives 5 Apr",
    "Import permit After: Commercial invoice, Certificate of origin, Arrival notice 6 Apr",
    "Delivery order After: Buyer has the papers, Arrival notice 6 Apr",
  ]
  tab.click("Shared container")
  expect tab.texts(css("article[aria-label=Seller] li b")) == [
    "Commercial invoice", "Booking confirmation", "Seller's insurance certificate", "Packing list",
    "Export permit", "Warehouse receipt", "Bill of lading", "Certificate of origin",
  ]
}

// With these, the seller has the usual 11 charges and 130 more, of a dollar each.
fn open_long_account() -> BrowserTab {
  var desk = sample_desk()
  for id in 101..=230 {
    desk.tariff.fees.push(Fee { id, name: "Extra {id}", follows: :party(:seller), price: 1 })
  }

  tab = open_with(on_1_march)
  tab.store(:local, "desk", json.encode(desk))
  tab
}

test "a printout has every charge that's in its total, however many there are" {
  tab = open_long_account()
  tab.set_printing(true)
  expect tab.texts(css(".total"))[0] == "S$3,643.00"
  expect lines(tab, "Seller").size == 141

  // Nor is any of them scrolled out of sight.
  last = tab.bounding_box(css("article[aria-label=Seller] tbody tr:last-child"))
  expect last.y < tab.bounding_box(css("article[aria-label=Seller] h4")).y
}

test "the charges can be sorted, and none is lost by it" {
  tab = open_long_account()
  heading = css("article[aria-label=Seller] th button", text: "S$")
  unsorted = lines(tab, "Seller")
  tab.click(heading)
  expect lines(tab, "Seller")[0] == "Extra 101 = 1.00"
  tab.click(heading)
  expect lines(tab, "Seller")[0] == "Ocean freight 1 container × 2,350.00 = 2,350.00"
  expect lines(tab, "Seller").sorted() == unsorted.sorted()
}
