import test_tabs { css, open_tab }
import time
import ./helpers { band, on_1_march, open_with }
import ./rules/shipment { Shipment }

with test_tabs

test "every tab fits a phone" {
  set_time_limit(120s)
  tab = open_tab("/")
  tab.resize(390, 800)
  for name in [
    "Timeline",
    "Compare terms",
    "Desk rules",
    "Routes",
    "Charges",
    "Timings",
    "Charges and documents",
  ] {
    tab.click(name)
    expect not tab.overflows_horizontally(css("html"))
  }
}

test "the points' labels never run into each other" {
  set_time_limit(120s)
  tab = open_tab("/")
  for width in [360, 660, 760, 1000, 1180, 1320, 1440] {
    tab.resize(width, 800)
    boxes = tab.bounding_boxes(css(".ruler li"))
    expect boxes.size == 10
    for i in 1..boxes.size { expect not boxes[i - 1].overlaps(boxes[i]) }
  }
}

test "saved text that can't be read gives way to the samples" {
  tab = open_tab("/")
  tab.store(:local, "desk", `{"routes": [], "tariff": {"fees": []}}`)
  tab.store(:local, "shipment", "not JSON")
  tab.reload()
  expect tab.texts(css(".total")) == ["S$3,513.00", "S$18,095.00"]
}

test "a sale on the calendar's last day is still drawn" {
  tab = open_with(Shipment {
    ..on_1_march,
    agreed_on: time.Date { year: 9999, month: 12, day: 31 },
  })

  expect tab.texts(css(".ruler small"))[0] == "day 4" and band(tab, "Cover").size == 3
}

test "clicking and typing at random breaks nothing" {
  set_time_limit(240s)
  tab = open_tab("/")
  tab.run_random_steps(40)
  tab.reload()
  tab.click("Desk rules")
  tab.run_random_steps(40)
}
