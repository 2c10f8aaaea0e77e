import test_tabs { css, role }
import ../helpers { add_wait, enter, open_rules, totals }

with test_tabs

const dates = css(".ruler small")

test "a slow permit holds the cargo, though the papers are in time" {
  tab = open_rules("Timings")
  enter(tab, "Import permit: days", "4")
  expect tab.texts(dates)[5..8] == ["5 Apr", "6 Apr", "10 Apr"]
  expect tab.texts(css(".notices p"))[1]
    == "The cargo waits 3 days to be released. The import permit and the delivery order aren't both ready until 9 Apr."
}

test "a slow bank makes the papers later, and the demurrage dearer" {
  tab = open_rules("Timings")
  tab.type("Route", "Singapore → Jakarta, 2 days")
  enter(tab, "Buyer's bank checks them: days", "5")
  expect tab.is_visible("The papers would arrive 12 days after the cargo.")
  expect tab.texts(dates)[7] == "26 Mar"
  expect totals(tab)[1] == "S$10,975.00"
  expect tab.texts(css("tr", showing: "Demurrage"))
    == ["Demurrage 1 container × 110.00 × 8 days Arrival port 880.00"]
}

test "a move of the cargo can't take no time" {
  tab = open_rules("Timings")
  enter(tab, "Alongside the ship: days", "0")
  expect tab.is_visible("Each move of the cargo takes at least a day.")
  expect tab.value("Alongside the ship: days") == "2" and tab.is_disabled("Undo")
}

test "an added wait delays what follows, until it's taken away" {
  tab = open_rules("Timings")
  tab.type("Booking confirmation: also waits for", "letter")
  tab.click(css("[role=option]", text: "Letter of credit"))
  expect tab.texts(dates)[1] == "8 Mar"
  tab.click(css(".chip-remove"))
  expect tab.texts(dates)[1] == "6 Mar"
}

test "a step can't be made to wait for a later one" {
  tab = open_rules("Timings")
  tab.type("Export permit: also waits for", "bill of lading")
  expect tab.is_visible("No earlier step has that name.")
}

test "the delivery order waits for one of four papers, and only the bill can be added to that" {
  tab = open_rules("Timings")
  expect tab.texts(css("tr:has([aria-label='Delivery order: days']) small")) == [
    "Arrival notice, and one of: Buyer has the papers, Sea waybill, Telex release, Letter of indemnity",
  ]

  tab.type("Delivery order: also waits for", "Buyer has")
  expect tab.texts(css("[role=option]")) == ["Buyer has the papers"]
  for paper in ["Telex", "Sea waybill", "Letter of indemnity"] {
    tab.type("Delivery order: also waits for", paper)
    expect tab.is_visible("No earlier step has that name.")
  }
}

test "cargo that isn't unpacked until the papers come is held up by them" {
  tab = open_rules("Timings")
  tab.type("Route", "Singapore → Jakarta, 2 days")
  tab.click("Shared container")
  add_wait(tab, "Unpacked from the shared container", "Buyer has the papers")
  expect tab.texts(dates)[5..8] == ["14 Mar", "15 Mar", "27 Mar"]
  expect tab.has_text(role(:alert), "The cargo sits for 9 days, at the buyer's risk.")
}

// The ship is in on 12 Mar, the papers on 22 Mar and the order on 26 Mar.
test "cargo that waits on the ship is at the risk of whoever bears it there" {
  tab = open_rules("Timings")
  tab.type("Route", "Singapore → Jakarta, 2 days")
  tab.type("Risk passes", "Landed")
  add_wait(tab, "Landed", "Buyer has the papers")
  expect tab.has_text(role(:alert), "The cargo sits for 10 days, at the seller's risk.")
  enter(tab, "Delivery order: days", "4")
  expect tab.has_text(
    role(:alert),
    "The cargo sits for 13 days, at the seller's risk and then the buyer's.",
  )
}

test "a wait on the ship is pointed out though the papers are in time" {
  tab = open_rules("Timings")
  enter(tab, "Arrival notice: days", "3")
  add_wait(tab, "Landed", "Arrival notice")
  expect tab.texts(css(".notices p"))[1]
    == "The cargo waits 3 days to be released. It can't be lifted off until 8 Apr."
}
