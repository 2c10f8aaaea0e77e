import test_tabs { BrowserTab, css }
import ../helpers { on_1_march, open_with }
import ../rules/shipment { Shipment }

with test_tabs

fn lines(tab: BrowserTab, party: Str) -> List<Text> {
  rows = "article[aria-label={party}] tbody"
  names = tab.texts(css("{rows} .charge"))
  amounts = tab.texts(css("{rows} td:last-child"))
  List.filled_by(names.size, i => "{names[i]} = {amounts[i]}")
}

test "each party's charges are listed, and add up" {
  tab = open_with(on_1_march)
  expect lines(tab, "Seller") == [
    "Loading at the seller's = 60.00",
    "Haulage to the port 1 container × 220.00 = 220.00",
    "Export declaration = 45.00",
    "Certificate of origin = 30.00",
    "Origin terminal handling 1 container × 215.00 = 215.00",
    "Lifting on 1 container × 65.00 = 65.00",
    "Bill of lading = 150.00",
    "Ocean freight 1 container × 2,350.00 = 2,350.00",
    "Courier for the papers = 70.00",
    "Advising the credit = 220.00",
    "Insurance premium 0.10% of 110% of the value = 88.00",
  ]
  expect lines(tab, "Buyer") == [
    "Lifting off 1 container × 75.00 = 75.00",
    "Arrival terminal handling 1 container × 290.00 = 290.00",
    "Import duty and tax 21.00% of the goods' value = 16,800.00",
    "Import declaration = 120.00",
    "Haulage to the buyer 1 container × 380.00 = 380.00",
    "Unloading at the buyer's = 80.00",
    "Opening the credit = 350.00",
  ]
  expect tab.texts(css(".total")) == ["S$3,513.00", "S$18,095.00"]
}

// The cargo lands on day 12 and is released on day 23, of which five days are free.
test "late papers run up demurrage for whoever pays for the arrival port" {
  tab = open_with(Shipment { ..on_1_march, route_id: 2, containers: 2 })
  demurrage = "Demurrage 2 containers × 110.00 × 6 days = 1,320.00"
  expect lines(tab, "Buyer").has(demurrage) and not lines(tab, "Seller").has(demurrage)
  tab.click("DAP")
  expect lines(tab, "Seller").has(demurrage) and not lines(tab, "Buyer").has(demurrage)
}

test "a party with nothing to pay is told so" {
  tab = open_with(Shipment { ..on_1_march, payment: :advance, release: :electronic })
  tab.click("EXW")
  expect tab.is_visible("The seller has no charges.") and tab.texts(css(".total"))[0] == "S$0.00"
}

test "each document has its date, and says what it waits for" {
  tab = open_with(on_1_march)
  expect tab.texts(css("article[aria-label=Buyer] li")) == [
    "Letter of credit Once the sale is agreed 5 Mar",
    "Arrival notice After: Ship arrives 5 Apr",
    "Import permit After: Commercial invoice, Certificate of origin, Arrival notice 6 Apr",
    "Delivery order After: Buyer has the papers, Arrival notice 6 Apr",
  ]
  tab.click("Shared container")
  expect tab.texts(css("article[aria-label=Seller] li b")) == [
    "Commercial invoice", "Booking confirmation", "Seller's insurance certificate", "Packing list",
    "Export permit", "Warehouse receipt", "Bill of lading", "Certificate of origin",
  ]
}
