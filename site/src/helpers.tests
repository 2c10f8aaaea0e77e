// What the page tests share.
import json
import test_tabs { BrowserTab, css, open_blank_tab }
import time
import ./rules/shipment { Shipment }

// The page's first shipment, but agreed on a day that the tests can count from.
pub const on_1_march = Shipment { agreed_on: time.Date { year: 2027, month: 3, day: 1 } }

pub fn open_with(shipment: Shipment) -> BrowserTab {
  tab = open_blank_tab()
  tab.visit("/")
  tab.store(:local, "shipment", json.encode(shipment))
  tab
}

// Reads a band back as it's drawn: each piece's words, and where it begins and how wide it is.
pub fn band(tab: BrowserTab, name: Str) -> List<Text> {
  pieces = "ol[aria-label='{name}'] li"
  var found = List<Text>()
  for i, text in tab.texts(css(pieces)) {
    style = tab.attribute(css("{pieces}:nth-of-type({i + 1})"), "style") else ""
    sizes = style.replace(";", " ").words().list().filter(word => word.ends_with("%"))
    found.push("{text} {sizes.join(" +")}")
  }

  found
}
