import test_tabs { css, role, wait }
import ../helpers { band, enter, on_1_march, open_with }

with test_tabs

test "each case shows what its title says" {
  tab = open_with(on_1_march)
  tab.click("Paid for, but not at risk")
  expect tab.is_visible("Seller pays, at the buyer's risk")
    and tab.has_text(css(".headline"), "CPT")
  tab.click("The ship beats its papers")
  expect tab.is_visible("The papers would arrive 10 days after the cargo.")
  tab.click("Insured, but not covered")
  expect band(tab, "Cover") == ["Uninsured 0% +36%", "All risks (A), buyer's policy 36% +64%"]
  tab.click("Nothing left to chance")
  expect tab.texts(css(".notices b")) == ["The papers arrive 18 days before the cargo."]

  // Each case's offer to go back replaces the one before.
  expect tab.count(role(:button, "Go back")) == 1
}

test "the clerk can have her own shipment back" {
  tab = open_with(on_1_march)
  tab.click("DDP")
  tab.click("The ship beats its papers")
  tab.click("Go back")
  expect tab.texts(css(".headline h2")) == ["DDP Rotterdam Delivered Duty Paid"]
}

test "her shipment outlasts a second case" {
  tab = open_with(on_1_march)
  tab.click("DDP")
  enter(tab, "Value in S$", "123456")
  tab.click("The ship beats its papers")
  tab.click("Nothing left to chance")
  tab.click("Go back")
  expect tab.texts(css(".headline h2")) == ["DDP Rotterdam Delivered Duty Paid"]
  expect tab.value("Value in S$") == "123456.00"
}

test "her shipment outlasts the time that a case takes to explain, and a reload" {
  tab = open_with(on_1_march)
  tab.click("DDP")
  tab.click("The ship beats its papers")
  wait(5m)
  expect tab.is_visible("Go back")
  tab.reload()
  tab.click("Go back")
  expect tab.texts(css(".headline h2")) == ["DDP Rotterdam Delivered Duty Paid"]
}
