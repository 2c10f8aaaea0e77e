// Releasing the cargo without the original bill. The dates and totals were worked out by hand.
import json
import test_tabs { BrowserTab, css }
import ./earlier { earlier_desk, earlier_shipment }
import ./helpers {
  add_wait, band, copied, enter, on_1_march, open_jakarta, open_with, place, totals,
}
import ./rules/desk { Desk }
import ./rules/sample { sample_desk }
import ./rules/tariff { Fee }

with test_tabs

const holders = css(".holders li")
const offers = css(".urgent button")
const tick = "Letter of indemnity if needed"
const not_needed = "The letter isn't needed, since the papers would come no later."

// Each of a party's documents, as in "Import permit After: Arrival notice 6 Apr".
fn documents(tab: BrowserTab, party: Str) -> List<Text> {
  tab.click("Charges and documents")
  tab.texts(css("article[aria-label={party}] .documents li"))
}

fn charges(tab: BrowserTab) -> List<Text> { tab.texts(css(".parties .charge")) }

fn release_date(tab: BrowserTab) -> Text { tab.texts(css(".ruler small"))[7] }

// The first notice, which says whether the papers are early or late.
fn papers_notice(tab: BrowserTab) -> Text { tab.texts(css(".notices p"))[0] }

// Who the unpaid warning says would lose the cargo's value. It's none if there's no such warning.
fn loser(tab: BrowserTab) -> Text? {
  warning = try tab.texts(css(".notices [role=alert]"))
    .first_where(it => it.starts_with("The buyer can take the cargo without paying."))
  rest = warning.cut_text(", so ").1 else panic("it names nobody")
  Text(rest.strip_suffix(" stands to lose S$80,000.00.") else panic("it has the wrong value"))
}

test "a telex release waits for the bank to be paid, if there is one" {
  tab = open_jakarta()
  tab.type("Payment", "Bank collection")
  tab.click("Telex release")
  expect documents(tab, "Seller")
    .has("Telex release After: Bill of lading, Buyer pays the bank 17 Mar")
  expect documents(tab, "Buyer").has("Delivery order After: Telex release, Arrival notice 18 Mar")
  expect papers_notice(tab)
    == "The papers would arrive 5 days after the cargo. The ship is in on 12 Mar, and the telex release is sent on 17 Mar. The cargo sits for 5 days, at the buyer's risk. Daily fees come to S$110.00 for the buyer."
  expect release_date(tab) == "19 Mar"
  expect tab.texts(holders) == [
    "Not yet issued, 1 Mar to 12 Mar",
    "Seller, 12 Mar to 17 Mar",
    "Surrendered, 17 Mar to 21 Mar",
  ]
  expect totals(tab) == ["S$1,403.00", "S$9,945.00"] and loser(tab) is none
  expect charges(tab).has("Bill of lading and telex release")
    and not charges(tab).has("Bill of lading")
  expect copied(tab).contains(" · Bank collection · Telex release · Agreed ")
  tab.click("Timeline")
  expect tab.is_visible("Buyer pays the bank 16 Mar") and tab.is_visible("Papers 5 days late")
  expect tab.is_visible("Online transfer is accepted 15 Mar")

  tab.type("Payment", "Open account")
  expect documents(tab, "Seller").has("Telex release After: Bill of lading 13 Mar")
  expect papers_notice(tab).starts_with("The papers would arrive 1 day after the cargo.")
  expect release_date(tab) == "15 Mar" and totals(tab) == ["S$1,293.00", "S$9,745.00"]
  expect loser(tab) == "the seller"
}

test "the desk sets a telex release's days and waits" {
  tab = open_jakarta()
  tab.type("Payment", "Open account")
  tab.click("Telex release")
  tab.click("Desk rules")
  tab.click("Timings")
  enter(tab, "Telex release: days", "3")
  expect release_date(tab) == "17 Mar"
  add_wait(tab, "Telex release", "Certificate of origin")
  expect release_date(tab) == "18 Mar"
}

test "a sea waybill replaces the bill of lading, and the cargo doesn't wait for the banks" {
  tab = open_jakarta()
  tab.click("Sea waybill: cargo released 14 Mar, unpaid")
  sellers = documents(tab, "Seller")
  expect sellers[sellers.size - 2..] == [
    "Sea waybill After: On board 11 Mar",
    "Certificate of origin After: Commercial invoice, Sea waybill 12 Mar",
  ]
  expect documents(tab, "Buyer").has("Delivery order After: Sea waybill, Arrival notice 13 Mar")
  expect papers_notice(tab)
    == "The papers arrive 1 day before the cargo. The ship is in on 12 Mar, and the sea waybill is issued on 11 Mar."
  expect tab.texts(css(".ruler small"))[7..] == ["14 Mar", "15 Mar", "16 Mar"]
  expect tab.texts(holders)
    == ["Not yet issued, 1 Mar to 11 Mar", "No original needed, 11 Mar to 16 Mar"]
  expect band(tab, "Papers") == ["Not yet issued 0% +50%", "No original needed 50% +50%"]
  expect totals(tab) == ["S$1,373.00", "S$10,095.00"]
  expect not tab.screen().lower_ascii().contains("bill of lading")
  expect not copied(tab).lower_ascii().contains("bill of lading")

  // The last step is on day 19, which is four days after the cargo is unloaded.
  tab.click("Timeline")
  expect tab.texts(css(".chart li")).reversed()[..2]
    == ["Buyer has the papers 20 Mar", "Buyer pays the bank 20 Mar"]
  expect place(tab, "[data-step=paid]") == "94.7% +5.3%"
  expect tab.texts(css(".chart [aria-pressed=true]")) == ["Sea waybill 11 Mar"]
  expect tab.texts(css(".needed .name")) == ["On board"]
}

test "a slow waybill is late, and a wait that the desk added for the bill is ignored" {
  tab = open_jakarta()
  tab.click("Sea waybill")
  tab.click("Desk rules")
  tab.click("Timings")
  enter(tab, "Bill of lading: days", "30")
  add_wait(tab, "Landed", "Bill of lading")
  expect release_date(tab) == "14 Mar"
  enter(tab, "Sea waybill: days", "4")
  expect papers_notice(tab).starts_with("The papers would arrive 2 days after the cargo.")
  expect release_date(tab) == "17 Mar"
}

test "a desk that holds the cargo until the bank is paid isn't told that a permit holds it" {
  tab = open_jakarta()
  tab.click("Sea waybill")
  tab.click("Desk rules")
  tab.click("Timings")
  add_wait(tab, "Released from the terminal", "Buyer pays the bank")
  expect tab.texts(css(".notices p"))
    .has("The cargo waits 7 days to be released. The desk's rules hold it until 20 Mar.")
}

test "a desk can have the delivery order wait for the papers anyway, and the warning stays" {
  tab = open_jakarta()
  tab.click("Sea waybill")
  tab.click("Desk rules")
  tab.click("Timings")
  add_wait(tab, "Delivery order", "Buyer has the papers")
  expect release_date(tab) == "22 Mar" and loser(tab) == "the buyer's bank"
}

fn expect_letter_to_jakarta(tab: BrowserTab) {
  expect tab.is_checked(tick) and not tab.is_visible(not_needed)
  expect documents(tab, "Buyer")
    .has("Letter of indemnity After: Bill of lading, Arrival notice 13 Mar")
  expect documents(tab, "Buyer")
    .has("Delivery order After: Arrival notice, Letter of indemnity 14 Mar")
  expect tab.texts(css(".ruler small"))[7..] == ["15 Mar", "16 Mar", "17 Mar"]
  expect totals(tab) == ["S$1,543.00", "S$10,345.00"] and loser(tab) == "the buyer's bank"
  expect papers_notice(tab)
    == "The papers would arrive 10 days after the cargo. The ship is in on 12 Mar, and the buyer has the bill of lading on 22 Mar. The cargo sits for 1 day, at the buyer's risk. Under the letter of indemnity, the buyer answers to the carrier until 22 Mar."
  expect tab.texts(holders) == [
    "Not yet issued, 1 Mar to 12 Mar",
    "Seller, 12 Mar to 14 Mar",
    "Seller's bank, 14 Mar to 17 Mar",
    "On the way, 17 Mar to 18 Mar",
    "Buyer's bank, 18 Mar to 22 Mar",
    "Surrendered, 22 Mar",
  ]
  expect band(tab, "Papers")
    == ["Not yet issued 0% +64%", "Seller 64% +13.3%", "Seller's bank 77.3% +22.8%"]
}

test "a letter of indemnity releases the cargo while the bill is still with the banks" {
  tab = open_jakarta()
  tab.click(tick)
  expect_letter_to_jakarta(tab)
  expect copied(tab).contains("- Buyer's bank, 18 Mar to 22 Mar\n- Surrendered, 22 Mar\n\n")
  tab.click("Timeline")
  expect place(tab, "[data-step=received]") == "100% +0%"
  tab.reload()
  expect_letter_to_jakarta(tab)

  tab.click("Sea waybill")
  expect tab.is_checked(tick) and tab.is_disabled(tick)
  expect totals(tab) == ["S$1,373.00", "S$10,095.00"] and not lists_letter(tab)
  tab.click("Paper")
  expect_letter_to_jakarta(tab)
}

fn lists_letter(tab: BrowserTab) -> Bool {
  tab.click("Charges and documents")
  tab.has_text(css(".parties"), "Letter of indemnity")
}

fn give_letter(tab: BrowserTab, days: Str) {
  tab.click("Desk rules")
  tab.click("Timings")
  enter(tab, "Letter of indemnity: days", days)
}

test "the letter is used only if it would be dated before the papers come" {
  tab = open_with(on_1_march)
  expect not tab.is_visible(not_needed)
  tab.click(tick)
  expect tab.is_visible(not_needed) and not lists_letter(tab)
  expect totals(tab) == ["S$3,513.00", "S$18,095.00"] and loser(tab) is none

  tab.type("Route", "Singapore → Jakarta, 2 days")
  give_letter(tab, "10")
  expect tab.is_visible(not_needed) and not lists_letter(tab)
  expect totals(tab)[1] == "S$10,755.00"
    and not papers_notice(tab).contains("answers to the carrier")

  give_letter(tab, "9")
  expect documents(tab, "Buyer")
    .has("Letter of indemnity After: Bill of lading, Arrival notice 21 Mar")
  expect release_date(tab) == "23 Mar" and totals(tab)[1] == "S$10,895.00"
  expect tab.texts(css("tr", showing: "Demurrage"))
    == ["Demurrage 1 container × 110.00 × 5 days Arrival port 550.00"]
}

test "a bill that comes before the cargo is unloaded is surrendered that day" {
  tab = open_jakarta()
  tab.click("Shared container")
  tab.type("Payment", "Bank collection")
  tab.click(tick)
  expect documents(tab, "Buyer")
    .has("Letter of indemnity After: Bill of lading, Arrival notice 15 Mar")
  expect documents(tab, "Buyer")
    .has("Delivery order After: Arrival notice, Letter of indemnity 16 Mar")
  expect release_date(tab) == "18 Mar" and totals(tab) == ["S$949.00", "S$9,758.00"]
  expect loser(tab) == "the seller"
  expect tab.texts(holders)[4..]
    == ["Buyer's bank, 18 Mar to 19 Mar", "Surrendered, 19 Mar to 20 Mar"]
  expect papers_notice(tab)
    .contains("on 19 Mar. The cargo's release isn't held up. Under the letter")

  // With a day more at the bank, the bill comes on the day that the cargo is unloaded.
  tab.click("Desk rules")
  tab.click("Timings")
  enter(tab, "Buyer pays the bank: days", "2")
  expect tab.texts(holders)[4..] == ["Buyer's bank, 18 Mar to 20 Mar", "Surrendered, 20 Mar"]
  expect band(tab, "Papers").size == 5
}

test "a wait that the desk adds to the letter counts toward whether it's needed" {
  tab = open_jakarta()
  tab.click(tick)
  tab.click("Desk rules")
  tab.click("Timings")
  add_wait(tab, "Letter of indemnity", "Import permit")
  expect release_date(tab) == "17 Mar"
  add_wait(tab, "Letter of indemnity", "Buyer pays the bank")
  expect release_date(tab) == "24 Mar" and tab.is_visible(not_needed)
}

test "the unpaid warning is on screen, in print and in the email" {
  warning = "The buyer can take the cargo without paying. A sea waybill gives the banks no hold on it, so the buyer's bank stands to lose S$80,000.00."
  tab = open_jakarta()
  tab.click("Sea waybill")
  expect tab.texts(css("[role=alert]")) == [warning] and copied(tab).contains("\n- {warning}\n")
  tab.set_printing(true)
  expect tab.texts(css("[role=alert]")) == [warning]
}

test "a payment that's planned before the ship is in still doesn't hold the cargo" {
  tab = open_with(on_1_march)
  tab.type("Payment", "Bank collection")
  tab.click("Sea waybill")
  tab.click("Timeline")
  expect tab.is_visible("Buyer pays the bank 15 Mar") and tab.is_visible("Ship arrives 5 Apr")
  expect loser(tab) == "the seller" and totals(tab) == ["S$3,233.00", "S$17,835.00"]
  tab.type("Payment", "Cash in advance")
  expect loser(tab) is none
  tab.type("Payment", "Open account")
  tab.click("Paper")
  expect loser(tab) == "the seller"
}

// The cargo stays six days beyond the free ones.
test "the late warning gives the daily fees of each party that has any" {
  tab = open_jakarta()
  expect papers_notice(tab).ends_with(" risk. Daily fees come to S$660.00 for the buyer.")
  tab.click("DAP")
  expect papers_notice(tab).ends_with(" risk. Daily fees come to S$660.00 for the seller.")

  var desk = sample_desk()
  desk.tariff.fees.append([
    Fee { id: 100, name: "Power", follows: :party(:buyer), price: 7, basis: :unit_day },
    Fee { id: 101, name: "Guard", follows: :party(:seller), price: 1, basis: :unit_day },
  ])
  tab.store(:local, "desk", json.encode(desk))
  expect papers_notice(tab).ends_with("S$666.00 for the seller and S$42.00 for the buyer.")
  expect copied(tab).contains("- {papers_notice(tab)}\n")

  tab.type("Payment", "Cash in advance")
  expect papers_notice(tab).ends_with("The cargo sits for 3 days, at the seller's risk.")
}

test "the late warning offers each answer that would release the cargo sooner" {
  tab = open_jakarta()
  expect papers_notice(tab).starts_with("The papers would arrive 10 days after the cargo.")
  expect release_date(tab) == "24 Mar" and totals(tab) == ["S$1,543.00", "S$10,755.00"]
  expect loser(tab) is none
  expect tab.texts(offers) == [
    "Release electronically: 9 days late",
    "Cash in advance, electronic release: 2 days late",
    "Sea waybill: cargo released 14 Mar, unpaid",
    "Letter of indemnity: cargo released 15 Mar, unpaid",
  ]

  tab.type("Payment", "Cash in advance")
  expect tab.texts(offers) == [
    "Release electronically: 2 days late",
    "Telex release: cargo released 15 Mar",
    "Sea waybill: cargo released 14 Mar",
    "Letter of indemnity: cargo released 15 Mar",
  ]

  // Once the letter is used, only the waybill would be sooner.
  tab.click("Letter of indemnity: cargo released 15 Mar")
  expect tab.is_checked(tick) and release_date(tab) == "15 Mar"
  expect tab.texts(offers)[1..] == ["Sea waybill: cargo released 14 Mar"]
  tab.click("Sea waybill: cargo released 14 Mar")
  expect tab.is_checked(tick) and release_date(tab) == "14 Mar"
}

test "an electronic release says so if it would leave the cargo unpaid" {
  tab = open_jakarta()
  tab.click(tick)
  tab.click("Telex release")
  expect tab.texts(offers) == [
    "Release electronically: 9 days late, unpaid",
    "Cash in advance, electronic release: 2 days late",
    "Sea waybill: cargo released 14 Mar, unpaid",
  ]

  on_account = open_jakarta()
  on_account.type("Payment", "Open account")
  expect on_account.texts(offers)[0] == "Release electronically: 2 days late, unpaid"
}

test "no answer is offered where it wouldn't help" {
  tab = open_jakarta()
  tab.type("Payment", "Bank collection")
  tab.click("Telex release")
  expect not tab.texts(offers).any(offer => offer.starts_with("Letter of indemnity"))

  // Everything now waits for the arrival notice, which comes after the papers.
  tab.click("Paper")
  tab.click("Desk rules")
  tab.click("Timings")
  enter(tab, "Arrival notice: days", "20")
  expect not tab.texts(offers).any(offer => offer.contains("cargo released"))
}

// Opens what the page saved before it had the three answers.
fn open_earlier() -> BrowserTab {
  tab = open_with(on_1_march)
  tab.store(:local, "desk", earlier_desk)
  tab.store(:local, "shipment", earlier_shipment())
  tab.reload()
  tab
}

fn unpriced(tab: BrowserTab) -> List<Text> {
  tab.texts(css(".notices b")).filter(title => title.ends_with("isn't priced."))
}

test "rules that were saved earlier gain no charges, and an answer isn't priced until they do" {
  tab = open_earlier()
  expect tab.count(css("[role=alert]")) == 0 and not tab.is_checked(tick) and unpriced(tab) == []
  expect totals(tab)[0] == "S$4,163.00"
  tab.click("Telex release")
  expect documents(tab, "Seller")
    .has("Telex release After: Bill of lading, Buyer pays the bank 22 Mar")
  expect totals(tab)[0] == "S$3,943.00" and unpriced(tab) == ["Telex release isn't priced."]
  expect copied(tab)
    .contains("- Telex release isn't priced. The desk's rules have no charge for it")
  expect tab.stored(:local, "desk") == earlier_desk

  tab.click("Desk rules")
  tab.click("Charges")
  expect tab.count(css("tbody tr")) == 26
  tab.click("Add a charge")
  enter(tab, "New charge: price", "190")
  tab.type("New charge: goes with", "Lifting on")
  expect unpriced(tab) == ["Telex release isn't priced."]
  tab.type("New charge: when", "Telex release")
  expect unpriced(tab) == [] and totals(tab)[0] == "S$4,133.00"
}

test "only the answer that's in use is said not to be priced" {
  tab = open_earlier()
  tab.click(tick)
  expect unpriced(tab) == []
  tab.type("Route", "Singapore → Jakarta, 2 days")
  expect unpriced(tab) == ["Letter of indemnity isn't priced."]
  tab.click("Sea waybill")
  expect unpriced(tab) == ["Sea waybill isn't priced."]
}

test "the samples are the earlier ones, with a charge for each answer" {
  var earlier = json.decode<Desk>(earlier_desk)
  earlier.routes[0].per_container = 2350
  (was, now) = (earlier.tariff.fees, sample_desk().tariff.fees)
  added = now.filter(fee => not was.any(old_fee => Fee { ..old_fee, id: fee.id } == fee))
  expect earlier.routes == sample_desk().routes and now.size == was.size + 3
  expect added.map(
    fee => "{fee.name}, {fee.condition.name}, {fee.follows.label()}, {fee.price} a {fee.basis.name}"
  )
    == [
      "Bill of lading and telex release, telex, Lifting on, 190.00 a shipment",
      "Sea waybill, waybill, Lifting on, 50.00 a shipment",
      "Letter of indemnity, indemnity, Buyer's own, 250.00 a shipment",
    ]
}

test "no offer is cut off on a phone, where its last word may be unpaid" {
  tab = open_jakarta()
  tab.resize(320, 800)
  expect tab.count(offers) == 4 and not tab.overflows_horizontally(css(".notices, .urgent button"))
}
