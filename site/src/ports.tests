// Which ports the shipment has after the routes change, and what the clerk is told.
import test_tabs { BrowserTab, css }
import ./helpers { colleagues_file, enter, load_text, open_rules, totals }

with test_tabs

const heading = css(".headline h2")

fn warnings(tab: BrowserTab) -> List<Text> { tab.texts(css("[data-kind=warning]")) }

fn expect_the_samples_jakarta(tab: BrowserTab) {
  expect tab.has_text(heading, "CIF Jakarta") and tab.value("Route") == "2" and warnings(tab) == []
  expect totals(tab) == ["S$1,543.00", "S$10,755.00"]
}

test "a file that has her ports keeps her on them, though it has other ports under her number" {
  tab = open_rules("Routes")
  tab.click("Add a route")
  enter(tab, "Singapore → New port: days at sea", "4")
  enter(tab, "Singapore → New port: to", "Jakarta")
  load_text(tab, colleagues_file(["Manila"]))
  tab.click("Replace them")
  expect_the_samples_jakarta(tab)
}

test "the samples keep her on ports that she typed over another route's" {
  tab = open_rules("Routes")
  enter(tab, "Singapore → Rotterdam: to", "Jakarta")
  tab.click("Restore the samples")
  tab.click("Replace them")
  expect_the_samples_jakarta(tab)
}
