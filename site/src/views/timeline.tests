import test_tabs { css }
import ../helpers { open_jakarta, place }

with test_tabs

// This shipment takes 25 days, so each day is 4% of the chart.
test "the steps are listed by date, and drawn to scale" {
  tab = open_jakarta()
  tab.click("Timeline")
  expect tab.texts(css(".chart li"))[11..] == [
    "On board 10 Mar",
    "Bill of lading 12 Mar",
    "Ship arrives 12 Mar",
    "Arrival notice 12 Mar",
    "Certificate of origin 13 Mar",
    "Landed 13 Mar",
    "Seller sends the papers 14 Mar",
    "Import permit 14 Mar",
    "Seller's bank checks them 16 Mar",
    "Seller's bank sends them on 17 Mar",
    "Courier delivers them 18 Mar",
    "Buyer's bank checks them 21 Mar",
    "Buyer pays the bank 22 Mar",
    "Buyer has the papers 22 Mar",
    "Delivery order 23 Mar",
    "Released from the terminal 24 Mar",
    "At the buyer's door 25 Mar",
    "Unloaded 26 Mar",
  ]
  expect place(tab, "[data-step=bill]") == "36% +8%"
    and place(tab, "[data-step=received]") == "84% +0%"
  expect tab.texts(css(".backdrop small")) == ["1 Mar", "8 Mar", "15 Mar", "22 Mar"]
}

test "the margin runs between the ship's day and the papers' day" {
  tab = open_jakarta()
  tab.click("Timeline")
  expect tab.is_visible("Papers 10 days late") and place(tab, ".margin") == "44% +40%"
  tab.type("Route", "Singapore → Rotterdam, 26 days")
  expect tab.is_visible("12 days to spare") and place(tab, ".margin") == "59% +30.8%"
}

test "picking a step lights up what it waits for, as long as it's on the chart" {
  tab = open_jakarta()
  tab.click("Timeline")
  expect tab.texts(css(".needed .name")) == ["On board"]
  tab.click("Buyer pays the bank 22 Mar")
  expect tab.texts(css(".needed .name")) == ["Courier delivers them", "Buyer's bank checks them"]
  tab.type("Payment", "Open account")
  expect tab.count(css(".needed")) == 0
}
