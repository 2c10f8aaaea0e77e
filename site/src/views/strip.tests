import test_tabs { css }
import ../helpers { band, on_1_march, open_with }

with test_tabs

test "under CIF, the cost and the risk end at different places" {
  tab = open_with(on_1_march)
  expect band(tab, "Cost") == ["Seller pays 0% +64%", "Buyer pays 64% +36%"]
  expect band(tab, "Risk") == ["Seller's risk 0% +36%", "Buyer's risk 36% +64%"]
  expect tab.is_visible("Seller pays, at the buyer's risk")
  expect tab.texts(css(".headline p")) == [
    "The seller pays until the cargo is on the ship at its berth in Rotterdam. But the risk passes to the buyer 26 days earlier, once it's on board in Singapore.",
  ]
}

test "the cover band shows the gaps at both ends of a port-to-port policy" {
  expect band(open_with(on_1_march), "Cover") == [
    "Uninsured 0% +27.5%",
    "Major accidents (C), seller's policy 27.5% +45%",
    "Uninsured 72.5% +27.5%",
  ]
}

// The voyage is 28% of the strip and takes days 9 to 35, so day 11 is at 36 + 28 × 2 / 26.
test "the papers change hands under the part of the voyage that the ship has reached" {
  expect band(open_with(on_1_march), "Papers") == [
    "Not yet issued 0% +38.2%",
    "Seller 38.2% +2.2%",
    "Seller's bank 40.3% +3.2%",
    "On the way 43.5% +3.2%",
    "Buyer's bank 46.8% +4.3%",
    "Buyer 51.1% +21.4%",
    "Surrendered 72.5% +27.5%",
  ]
}

test "each point has its date" {
  expect open_with(on_1_march).texts(css(".ruler small"))
    == ["5 Mar", "6 Mar", "7 Mar", "9 Mar", "10 Mar", "5 Apr", "6 Apr", "7 Apr", "8 Apr", "9 Apr"]
}

test "another term redraws the strip" {
  tab = open_with(on_1_march)
  tab.click("EXW")
  expect tab.texts(css(".headline h2")) == ["EXW Singapore Ex Works"]
  expect band(tab, "Cost") == ["Buyer pays 0% +100%"]
    and band(tab, "Risk") == ["Buyer's risk 0% +100%"]
  expect band(tab, "Cover") == ["Uninsured 0% +100%"]
  expect not tab.is_visible("Seller pays, at the buyer's risk")
}
