import test_tabs { css }
import ../helpers { band, headline, on_1_march, open_with }
import ../rules/shipment { Shipment }

with test_tabs

test "under CIF, the cost and the risk end at different places" {
  tab = open_with(on_1_march)
  expect band(tab, "Cost") == ["Seller pays 0% +64%", "Buyer pays 64% +36%"]
  expect band(tab, "Risk") == ["Seller's risk 0% +36%", "Buyer's risk 36% +64%"]
  expect tab.is_visible("Seller pays, at the buyer's risk")
  expect tab.texts(css(".headline p")) == [
    "The seller pays until the cargo is on the ship at its berth in Rotterdam. But the risk passes to the buyer 26 days earlier, once it's on board in Singapore.",
  ]
}

test "the cover band shows the gaps at both ends of a port-to-port policy" {
  expect band(open_with(on_1_march), "Cover") == [
    "Uninsured 0% +27.5%",
    "Major accidents (C), seller's policy 27.5% +45%",
    "Uninsured 72.5% +27.5%",
  ]
}

// The voyage is 28% of the strip and takes days 9 to 35, so day 11 is at 36 + 28 × 2 / 26.
test "the papers change hands under the part of the voyage that the ship has reached" {
  expect band(open_with(on_1_march), "Papers") == [
    "Not yet issued 0% +38.2%",
    "Seller 38.2% +2.2%",
    "Seller's bank 40.3% +3.2%",
    "On the way 43.5% +3.2%",
    "Buyer's bank 46.8% +4.3%",
    "Buyer 51.1% +21.4%",
    "Surrendered 72.5% +27.5%",
  ]
}

test "each point has its date" {
  expect open_with(on_1_march).texts(css(".ruler small"))
    == ["5 Mar", "6 Mar", "7 Mar", "9 Mar", "10 Mar", "5 Apr", "6 Apr", "7 Apr", "8 Apr", "9 Apr"]
}

test "another term redraws the strip" {
  tab = open_with(on_1_march)
  tab.click("EXW")
  expect tab.texts(headline) == ["EXW Singapore Ex Works"]
  expect band(tab, "Cost") == ["Buyer pays 0% +100%"]
    and band(tab, "Risk") == ["Buyer's risk 0% +100%"]
  expect band(tab, "Cover") == ["Uninsured 0% +100%"]
  expect not tab.is_visible("Seller pays, at the buyer's risk")
}

const holders = css(".holders li")

const holders_to_jakarta: List<Text> = [
  "Not yet issued, 1 Mar to 12 Mar",
  "Seller, 12 Mar to 14 Mar",
  "Seller's bank, 14 Mar to 17 Mar",
  "On the way, 17 Mar to 18 Mar",
  "Buyer's bank, 18 Mar to 22 Mar",
  "Buyer, 22 Mar to 23 Mar",
  "Surrendered, 23 Mar to 26 Mar",
]

test "every holder of the papers is named on screen, on paper and in the email, under any tab" {
  set_time_limit(120s)
  tab = open_with(on_1_march)
  tab.type("Route", "Singapore → Jakarta, 2 days")
  for name in ["Charges and documents", "Timeline", "Compare terms", "Desk rules"] {
    tab.click(name)
    expect tab.texts(holders) == holders_to_jakarta
    tab.set_printing(true)
    expect tab.texts(holders) == holders_to_jakarta
    tab.set_printing(false)
  }

  tab.click("Copy the explanation")
  expect (tab.copied() else "").contains(
    "Who holds the papers:\n- {holders_to_jakarta.join("\n- ")}\n\n"
  )

  for i, holder in holders_to_jakarta {
    piece = css("ol[aria-label=Papers] li:nth-of-type({i + 1})")
    expect tab.attribute(piece, "data-tip") == holder.replace(",", ":")
  }
}

test "only those who hold the papers are listed" {
  tab = open_with(Shipment {
    ..on_1_march,
    route_id: 2,
    payment: :open_account,
    release: :electronic,
  })

  expect tab.texts(holders) == [
    "Not yet issued, 1 Mar to 12 Mar",
    "Seller, 12 Mar to 14 Mar",
    "Buyer, 14 Mar to 15 Mar",
    "Surrendered, 15 Mar to 18 Mar",
  ]
}

test "the holders are right under the band, and none is cut off on a phone" {
  tab = open_with(Shipment { ..on_1_march, route_id: 2 })
  for width in [320, 390, 1280] {
    tab.resize(width, 800)
    above = tab.bounding_box(css("ol[aria-label=Papers]"))
    expect 0.0 <= tab.bounding_box(css(".holders")).y - (above.y + above.height) < 12.0
    expect not tab.overflows_horizontally(css(".holders, .holders li"))
  }
}
