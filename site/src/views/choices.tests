import test_tabs { css, open_tab }
import ../helpers { band, on_1_march, open_with }

with test_tabs

test "the route and the day of the sale set the dates" {
  tab = open_with(on_1_march)
  tab.type("Route", "Shanghai → Singapore, 6 days")
  tab.type("Sale agreed", "2027-12-20")
  tab.press("tab")
  expect tab.texts(css(".headline h2")) == ["CIF Singapore Cost, Insurance and Freight Papers late"]
  expect tab.texts(css(".ruler small"))[4..6] == ["29 Dec", "4 Jan"]
}

test "the handover points can be chosen one at a time, and a required policy follows them" {
  tab = open_with(on_1_march)
  tab.type("Risk passes", "Origin depot")
  expect band(tab, "Risk") == ["Seller's risk 0% +18%", "Buyer's risk 18% +82%"]
  expect band(tab, "Cost") == ["Seller pays 0% +64%", "Buyer pays 64% +36%"]
  expect tab.value("Seller's policy") == "door_to_port"
  tab.type("Cost passes", "On truck")
  expect tab.is_visible("Buyer pays, at the seller's risk")
}

test "a buyer's policy closes the gap that's at the buyer's risk, and no other" {
  tab = open_with(on_1_march)
  expect tab.is_disabled("Buyer's clauses")
  tab.type("Buyer's policy", "Door to door")
  expect band(tab, "Cover") == [
    "Uninsured 0% +27.5%",
    "Major accidents (C), seller's policy 27.5% +8.5%",
    "All risks (A), buyer's policy 36% +64%",
  ]
}

test "the payment and the release decide who handles the papers" {
  tab = open_with(on_1_march)
  tab.type("Payment", "Open account")
  holders = css("ol[aria-label='Papers'] li")
  expect tab.texts(holders) == ["Not yet issued", "Seller", "On the way", "Buyer", "Surrendered"]
  tab.click("Electronic")
  expect tab.texts(holders) == ["Not yet issued", "Seller", "Buyer", "Surrendered"]
}

test "a quantity that can't be shipped is refused, and each kind of load keeps its own" {
  tab = open_tab("/")
  for typed in ["3", "0", "many", ""] {
    tab.type("Containers", typed)
    tab.press("tab")
  }

  tab.click("Shared container")
  expect tab.value("Volume in m³") == "6"
  tab.reload()
  tab.click("Full container")
  expect tab.value("Containers") == "3"
}

test "the page still works when nothing can be saved" {
  tab = open_tab("/")
  tab.set_storage_full(true)
  tab.click("DDP")
  tab.click("Shared container")
  expect band(tab, "Risk") == ["Seller's risk 0% +91.5%", "Buyer's risk 91.5% +8.5%"]
}

test "a date can be typed a key at a time" {
  tab = open_with(on_1_march)
  tab.focus("Sale agreed")
  for key in ["1", "1", "1", "1", "2", "0", "2", "8", "tab"] { tab.press(key) }
  expect tab.value("Sale agreed") == "2028-11-11" and tab.texts(css(".ruler small"))[0] == "15 Nov"
}
