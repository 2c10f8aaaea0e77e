import test_tabs { BrowserTab, css }
import ../helpers { copied, on_1_march, open_with, totals }
import ../rules/shipment { Shipment }

with test_tabs

test "the copied explanation has the terms, the warnings and both parties' lists" {
  tab = open_with(Shipment { ..on_1_march, route_id: 2 })
  tab.click("Copy the explanation")
  copied = tab.copied() else ""
  lines = copied.lines()
  expect lines[..2] == [
    "CIF Jakarta (Cost, Insurance and Freight)",
    "Singapore → Jakarta · 1 container (FCL) · Goods worth S$80,000.00 · Letter of credit · Paper release · Agreed 1 Mar 2027",
  ]
  expect lines[5].starts_with("- The papers would arrive 10 days after the cargo.")
  expect lines.count(line => line.starts_with("- Uninsured")) == 2
  expect copied.contains("The seller pays S$1,543.00:\n- Loading at the seller's: S$60.00\n")
  expect copied.contains("The buyer pays S$10,755.00:\n- Lifting off: S$75.00\n")
  expect copied.ends_with("- Import permit: 14 Mar\n- Delivery order: 23 Mar")
}

fn copied_cover(tab: BrowserTab) -> List<Text> {
  rest = copied(tab).cut_text("\n\nHow the cargo is insured:\n").1 else return []
  rest.cut_text("\n\nWho holds the papers:\n").0.lines().map(line => Text(line))
}

test "the copied explanation says what each stretch is insured against" {
  tab = open_with(on_1_march)
  expect copied_cover(tab) == [
    "- Seller's door to Alongside: Uninsured",
    "- Alongside to Landed: Major accidents (C), seller's policy",
    "- Landed to Unloaded: Uninsured",
  ]

  tab.click("Insure the seller door to door")
  expect copied_cover(tab) == ["- Seller's door to Unloaded: Major accidents (C), seller's policy"]
  expect totals(tab)[0] == "S$3,583.40"
  tab.type("Seller's clauses", "All risks")
  expect copied_cover(tab) == ["- Seller's door to Unloaded: All risks (A), seller's policy"]
  expect totals(tab)[0] == "S$3,715.40"
}

test "a printout has the shipment's facts in place of the form" {
  tab = open_with(on_1_march)
  expect tab.is_visible("Route") and not tab.is_visible(css(".facts"))
  tab.set_printing(true)
  expect not tab.is_visible("Route") and tab.is_visible(css(".facts"))
}
