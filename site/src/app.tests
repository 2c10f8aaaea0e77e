import test_tabs { css, open_tab }
import time
import ./helpers { band, copied, enter, on_1_march, open_with, totals }
import ./rules/shipment { Shipment }

with test_tabs

// This is the example in README.md.
test "a quote for Dubai, from the first screen to the copied explanation" {
  tab = open_tab("/")
  enter(tab, "Sale agreed", "2027-03-01")
  tab.type("Route", "Singapore → Dubai, 11 days")
  expect tab.is_visible("The papers would arrive 2 days after the cargo.")
  expect tab.texts(css(".urgent button")) == [
    "Release electronically: in time",
    "Telex release: cargo released 24 Mar",
    "Sea waybill: cargo released 23 Mar, unpaid",
    "Letter of indemnity: cargo released 24 Mar, unpaid",
  ]

  tab.click("Release electronically: in time")
  expect tab.is_visible("The papers arrive on the same day as the cargo.")
  expect totals(tab) == ["S$2,253.00", "S$9,295.00"]
  expect copied(tab).lines()[..9] == [
    "CIF Dubai (Cost, Insurance and Freight)",
    "Singapore → Dubai · 1 container (FCL) · Goods worth S$80,000.00 · Letter of credit · Electronic release · Agreed 1 Mar 2027",
    "",
    "The seller pays until the cargo is on the ship at its berth in Dubai. But the risk passes to the buyer 11 days earlier, once it's on board in Singapore.",
    "",
    "- The papers arrive on the same day as the cargo. The ship is in on 21 Mar, and the buyer has the bill of lading on 21 Mar.",
    "- Uninsured: Seller's door to Alongside. For 4 days, the seller stands to lose S$80,000.00.",
    "- Uninsured: Landed to Unloaded. For 3 days, the buyer stands to lose S$80,000.00.",
    "- CIP suits a container better. Under CIF, the seller still bears the risk after handing the cargo in at the depot.",
  ]
}

test "every tab fits a phone" {
  set_time_limit(120s)
  tab = open_tab("/")
  tab.resize(390, 800)
  for name in [
    "Timeline",
    "Compare terms",
    "Desk rules",
    "Routes",
    "Charges",
    "Timings",
    "Charges and documents",
  ] {
    tab.click(name)
    expect not tab.overflows_horizontally(css("html"))
  }
}

test "the points' labels never run into each other" {
  set_time_limit(120s)
  tab = open_tab("/")
  for width in [360, 660, 760, 1000, 1180, 1320, 1440] {
    tab.resize(width, 800)
    boxes = tab.bounding_boxes(css(".ruler li"))
    expect boxes.size == 10
    for i in 1..boxes.size { expect not boxes[i - 1].overlaps(boxes[i]) }
  }
}

test "the page still gives a quote when neither the saved rules nor the shipment can be read" {
  tab = open_tab("/")
  tab.store(:local, "desk", `{"routes": [], "tariff": {"fees": []}}`)
  tab.store(:local, "shipment", "not JSON")
  tab.reload()
  expect tab.texts(css(".total")) == ["S$3,513.00", "S$18,095.00"]
}

test "a sale on the calendar's last day is still drawn" {
  tab = open_with(Shipment {
    ..on_1_march,
    agreed_on: time.Date { year: 9999, month: 12, day: 31 },
  })

  expect tab.texts(css(".ruler small"))[0] == "day 4" and band(tab, "Cover").size == 3
}

test "clicking and typing at random breaks nothing" {
  set_time_limit(240s)
  tab = open_tab("/")
  tab.run_random_steps(40)
  tab.reload()
  tab.click("Desk rules")
  tab.run_random_steps(40)
}
