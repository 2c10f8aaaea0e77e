// What Undo and Redo do to the shipment, once the clerk has gone on working since the edit.
import test_tabs { BrowserTab, css, open_tab }
import ./helpers { totals }

with test_tabs

const heading = css(".headline h2")
const short_hop = "The ship beats its papers"
const rotterdam = "Singapore → Rotterdam, 26 days"
const jakarta = "Singapore → Jakarta, 2 days"
const sydney = "Singapore → Sydney, 14 days"

fn open_desk(part: Str) -> BrowserTab {
  tab = open_tab("/")
  tab.click("Desk rules")
  tab.click(part)
  tab
}

fn choose_term(tab: BrowserTab, code: Str) { tab.click(css(".terms button", text: code)) }

test "undoing an edit that moved a case leaves her own shipment on its route" {
  tab = open_desk("Routes")
  tab.click(short_hop)
  tab.click("Remove Singapore → Jakarta")
  tab.click("Go back")
  tab.click("Undo")
  expect tab.is_visible("Remove Singapore → Jakarta") and tab.has_text(heading, "CIF Rotterdam")
  expect totals(tab) == ["S$3,513.00", "S$18,095.00"]
  tab.reload()
  expect tab.has_text(heading, "CIF Rotterdam") and totals(tab) == ["S$3,513.00", "S$18,095.00"]
}

test "Undo gives back a route that was removed, unless she has picked one since" {
  has_picked = each(true, false)
  tab = open_desk("Routes")
  tab.type("Route", jakarta)
  tab.click("Remove Singapore → Jakarta")
  if has_picked {
    tab.type("Route", sydney)
    tab.type("Route", rotterdam)
  }

  tab.click("Undo")
  expect tab.has_text(heading, if has_picked { "CIF Rotterdam" } else { "CIF Jakarta" })
}

test "undoing an edit that moved a case leaves her own handover" {
  tab = open_desk("Terms")
  tab.type("Cost passes", "Landed")
  tab.click(short_hop)
  tab.type("CIF cost passes", "Landed")
  tab.click("Go back")
  tab.click("Undo")
  expect tab.value("CIF cost passes") == "arrived" and tab.value("Cost passes") == "landed"
  expect totals(tab) == ["S$3,588.00", "S$18,020.00"]
}

test "Undo leaves a handover that she has moved away and back" {
  tab = open_desk("Terms")
  tab.type("CIF cost passes", "Landed")
  tab.type("Cost passes", "Released")
  tab.type("Cost passes", "Landed")
  tab.click("Undo")
  expect tab.value("CIF cost passes") == "arrived" and tab.value("Cost passes") == "landed"
  expect totals(tab) == ["S$3,588.00", "S$18,020.00"]
}

test "handovers that came from choosing a term follow its rule through Undo and Redo" {
  tab = open_desk("Terms")
  choose_term(tab, "FOB")
  tab.type("CIF cost passes", "Landed")
  choose_term(tab, "CIF")
  tab.click("Undo")
  expect tab.value("Cost passes") == "arrived"
  tab.click("Redo")
  expect tab.value("Cost passes") == "landed"
}
