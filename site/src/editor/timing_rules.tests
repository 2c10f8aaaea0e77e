import test_tabs { css }
import ../helpers { enter, open_rules }

with test_tabs

const dates = css(".ruler small")

test "a slow permit holds the cargo, though the papers are in time" {
  tab = open_rules("Timings")
  enter(tab, "Import permit: days", "4")
  expect tab.texts(dates)[5..8] == ["5 Apr", "6 Apr", "10 Apr"]
  expect tab.texts(css(".notices p"))[1]
    == "The cargo waits 3 days to be released. The import permit and the delivery order aren't both ready until 9 Apr."
}

test "a move of the cargo can't take no time" {
  tab = open_rules("Timings")
  enter(tab, "Alongside the ship: days", "0")
  expect tab.is_visible("Each move of the cargo takes at least a day.")
  expect tab.value("Alongside the ship: days") == "2" and tab.is_disabled("Undo")
}

test "an added wait delays what follows, until it's taken away" {
  tab = open_rules("Timings")
  tab.type("Booking confirmation: also waits for", "letter")
  tab.click(css("[role=option]", text: "Letter of credit"))
  expect tab.texts(dates)[1] == "8 Mar"
  tab.click(css(".chip-remove"))
  expect tab.texts(dates)[1] == "6 Mar"
}

test "a step can't be made to wait for a later one" {
  tab = open_rules("Timings")
  tab.type("Export permit: also waits for", "bill of lading")
  expect tab.is_visible("No earlier step has that name.")
}
