// Planning around the ship's sailing date. The dates and totals were worked out by hand.
import test_tabs { BrowserTab, css, open_tab }
import ./earlier { earlier_shipment }
import ./helpers { copied, enter, on_1_march, open_with, totals }

with test_tabs

const field = "Ship sails"

fn open_sailing(date: Str) -> BrowserTab {
  tab = open_with(on_1_march)
  enter(tab, field, date)
  tab
}

// The dates of Origin depot, Alongside, On board, Ship arrives and Unloaded.
fn cargo_dates(tab: BrowserTab) -> Text {
  dates = tab.texts(css(".ruler small"))
  "{dates[2..6].join(", ")}, {dates[9]}"
}

const with_no_date = "7 Mar, 9 Mar, 10 Mar, 5 Apr, 9 Apr"
const for_18_march = "7 Mar, 17 Mar, 18 Mar, 13 Apr, 17 Apr"

fn says(tab: BrowserTab, words: Str) -> Bool {
  tab.texts(css(".notices p")).any(notice => notice.contains(words))
}

// Coming from another field puts the cursor in the date's first part.
fn press_keys(tab: BrowserTab, keys: Str) {
  tab.focus("Containers")
  tab.focus(field)
  for key in keys.words() { tab.press(key) }
}

test "a new shipment has no sailing date, and nor has one that was saved earlier" {
  tab = open_tab("/")
  expect tab.value(field) == ""
  tab.store(:local, "shipment", earlier_shipment(cubic_meters: 7, has_letter_field: true))
  tab.reload()
  expect tab.value(field) == "" and cargo_dates(tab) == with_no_date
  expect totals(tab) == ["S$3,513.00", "S$18,095.00"]

  // This shows that it was read, and didn't give way to a new one.
  tab.click("Shared container")
  expect tab.value("Volume in m³") == "7"
}

fn expect_18_march(tab: BrowserTab) {
  expect tab.value(field) == "2027-03-18" and cargo_dates(tab) == for_18_march
  expect says(tab, "The papers arrive 12 days before the cargo.")
  expect says(tab, "Uninsured: Seller's door to Alongside. For 12 days, the seller")
  expect tab.texts(css(".holders li"))[0] == "Not yet issued, 1 Mar to 20 Mar"
  expect totals(tab) == ["S$3,513.00", "S$18,095.00"]
  expect tab.texts(css(".documents li")).has("Bill of lading After: On board 20 Mar")
  tab.click("Timeline")
  expect tab.is_visible("Export permit 6 Mar") and tab.is_visible("Bill of lading 20 Mar")

  // CIF is uninsured for 12 days before the ship, and 3 after it.
  tab.click("Compare terms")
  expect tab.texts(css(".compare td:nth-child(5)"))[5] == "15 days"
}

test "On board takes the sailing date, which survives a reload" {
  tab = open_with(on_1_march)
  expect says(tab, "Uninsured: Seller's door to Alongside. For 4 days, the seller")
  enter(tab, field, "2027-03-18")
  expect_18_march(tab)
  tab.reload()
  expect_18_march(tab)
}

test "the sailing date stays when the sale moves, and can be emptied" {
  tab = open_sailing("2027-03-18")
  enter(tab, "Sale agreed", "2027-03-04")
  expect cargo_dates(tab) == "10 Mar, 17 Mar, 18 Mar, 13 Apr, 17 Apr"
  expect says(tab, "Uninsured: Seller's door to Alongside. For 9 days, the seller")
  enter(tab, field, "")
  expect cargo_dates(tab) == "10 Mar, 12 Mar, 13 Mar, 8 Apr, 12 Apr"
}

test "the late warning's buttons go by the sailing date, and keep it" {
  tab = open_sailing("2027-03-18")
  tab.type("Route", "Singapore → Jakarta, 2 days")
  expect says(tab, "The papers would arrive 10 days after the cargo. The ship is in on 20 Mar,")
  expect tab.texts(css(".ruler small"))[7] == "1 Apr"
  expect totals(tab) == ["S$1,543.00", "S$10,755.00"]
  expect tab.texts(css(".urgent button")).filter(label => label.contains("cargo released")) == [
    "Sea waybill: cargo released 22 Mar, unpaid",
    "Letter of indemnity: cargo released 23 Mar, unpaid",
  ]
  tab.click("Sea waybill: cargo released 22 Mar, unpaid")
  expect tab.value(field) == "2027-03-18" and tab.is_visible(css(".tick.greyed"))
  expect tab.texts(css(".documents li")).has("Sea waybill After: On board 19 Mar")
}

test "a shared container is packed as before, and then waits for the ship" {
  tab = open_with(on_1_march)
  tab.click("FCA")
  tab.click("Shared container")
  expect says(tab, "Uninsured: Origin depot to Unloaded. For 37 days, the buyer")
  expect totals(tab) == ["S$545.00", "S$18,494.00"]
  enter(tab, field, "2027-03-25")
  expect cargo_dates(tab) == "7 Mar, 24 Mar, 25 Mar, 20 Apr, 26 Apr"
  expect says(tab, "Uninsured: Origin depot to Unloaded. For 50 days, the buyer")
  expect totals(tab) == ["S$545.00", "S$18,494.00"]
  tab.click("Timeline")
  expect tab.is_visible("Packed into the shared container 9 Mar")
}

test "a case opens without a sailing date, and going back brings hers" {
  tab = open_sailing("2027-03-18")
  tab.click("The ship beats its papers")
  expect tab.value(field) == "" and tab.texts(css(".ruler small"))[4] == "10 Mar"

  // A case that she has given a date is her work too.
  enter(tab, field, "2027-03-20")
  tab.click("Nothing left to chance")
  tab.reload()
  tab.click("Go back")
  expect tab.value(field) == "2027-03-20"
  tab.click("Go back")
  expect_18_march(tab)
}

test "the sailing date outlasts an edit to the desk's rules, and its Undo" {
  tab = open_sailing("2027-03-25")
  tab.click("Desk rules")
  tab.click("Timings")
  enter(tab, "On board: days", "3")
  expect cargo_dates(tab) == "7 Mar, 22 Mar, 25 Mar, 20 Apr, 24 Apr"
  enter(tab, field, "2027-03-18")
  tab.click("Undo")
  expect tab.value(field) == "2027-03-18" and cargo_dates(tab) == for_18_march
}

test "a date that's typed a key at a time changes nothing until it's whole" {
  set_time_limit(120s)
  tab = open_with(on_1_march)
  tab.focus(field)
  for key in ["0", "3", "1", "8", "2", "0", "2"] {
    tab.press(key)
    expect not (tab.stored(:local, "shipment") else "").contains("sails_on")
  }

  tab.press("7")
  expect (tab.stored(:local, "shipment") else "").contains("sails_on")
  expect cargo_dates(tab) == for_18_march
}

test "a date that's left with a part missing or a short year changes nothing" {
  set_time_limit(120s)
  tab = open_sailing("2027-03-18")
  press_keys(tab, each("backspace", "tab tab 2 8"))
  tab.click(css("h1"))
  expect cargo_dates(tab) == for_18_march
  tab.reload()
  expect tab.value(field) == "2027-03-18"
}

test "rubbing out every part of the date empties it" {
  set_time_limit(120s)
  tab = open_sailing("2027-03-18")
  press_keys(tab, "backspace tab backspace tab backspace")
  expect cargo_dates(tab) == with_no_date
}

test "the ship can sail any time after the sale" {
  tab = open_sailing("9999-03-18")
  enter(tab, "Sale agreed", "1000-03-01")
  expect cargo_dates(tab) == for_18_march and totals(tab) == ["S$3,513.00", "S$18,095.00"]
  tab.click("Timeline")
  expect tab.is_visible("On board 18 Mar")
  tab.click("Compare terms")
  expect tab.count(css(".compare tbody tr")) == 11
}

fn urgent_notices(tab: BrowserTab) -> List<Text> { tab.texts(css(".notices [role=alert]")) }

fn missed(sailing: Str, ready: Str) -> Text {
  "The cargo can't make the sailing on {sailing}. It can't be on board until {ready}, so the dates here are for a ship that sails then."
}

test "a sailing that the cargo can't make moves nothing, and gets a warning" {
  (typed, written) = each(("2027-03-09", "9 Mar 2027"), ("2026-03-18", "18 Mar 2026"))
  tab = open_sailing(typed)
  warning = missed(written, "10 Mar 2027")
  expect tab.value(field) == typed and cargo_dates(tab) == with_no_date
  expect totals(tab) == ["S$3,513.00", "S$18,095.00"]
  expect urgent_notices(tab) == [warning] and tab.is_visible("Misses the ship")
  expect copied(tab).contains("\n- {warning}\n")
  tab.set_printing(true)
  expect tab.is_visible("The cargo can't make the sailing on {written}.")
}

test "a sailing that the cargo just makes is missed after a later sale or slower rules" {
  tab = open_sailing("2027-03-10")
  expect urgent_notices(tab) == [] and not tab.is_visible("Misses the ship")
  enter(tab, "Sale agreed", "2027-03-02")
  expect urgent_notices(tab) == [missed("10 Mar 2027", "11 Mar 2027")]
  enter(tab, "Sale agreed", "2027-03-01")
  tab.click("Desk rules")
  tab.click("Timings")
  enter(tab, "On board: days", "3")
  expect urgent_notices(tab) == [missed("10 Mar 2027", "12 Mar 2027")]
  tab.click("Undo")
  expect urgent_notices(tab) == [] and tab.value(field) == "2027-03-10"
}

test "the line of facts gives any sailing date with its year, in the email and in print" {
  (typed, ending) = each(
    ("", ""),
    ("2027-03-18", " · Ship sails 18 Mar 2027"),
    ("2028-02-29", " · Ship sails 29 Feb 2028"),
    ("2027-03-09", " · Ship sails 9 Mar 2027 (the cargo can't make it)"),
  )

  tab = open_sailing(typed)
  facts = "Singapore → Rotterdam · 1 container (FCL) · Goods worth S$80,000.00 · Letter of credit · Paper release · Agreed 1 Mar 2027{ending}"
  expect copied(tab).lines()[1] == facts
  tab.set_printing(true)
  expect tab.is_visible(facts)
}

test "the timeline fits a phone, however long the wait" {
  set_time_limit(120s)
  tab = open_with(on_1_march)
  tab.resize(390, 800)
  tab.click("Timeline")
  for route in ["Singapore → Rotterdam, 26 days", "Singapore → Jakarta, 2 days"] {
    tab.type("Route", route)
    for date in ["2027-03-18", "2027-03-28", "2027-04-25", "2027-09-01", "2028-03-18"] {
      enter(tab, field, date)
      expect not tab.overflows_horizontally(css("html"))
    }
  }
}

test "a button for late papers says so if it would lose a sailing that the cargo now makes" {
  tab = open_sailing("2027-03-10")
  tab.type("Route", "Singapore → Jakarta, 2 days")
  tab.click("Desk rules")
  tab.click("Timings")
  enter(tab, "Proof of payment: days", "5")
  offers = css(".urgent button")
  expect tab.texts(offers)[1] == "Cash in advance, electronic release: 2 days late, misses the ship"
  expect tab.texts(offers).count(offer => offer.contains("ship")) == 1
  enter(tab, field, "2027-03-12")
  expect tab.texts(offers)[1] == "Cash in advance, electronic release: 2 days late"
  enter(tab, field, "2027-03-09")
  expect tab.texts(offers).size == 4 and not tab.texts(offers).any(offer => offer.contains("ship"))
}
