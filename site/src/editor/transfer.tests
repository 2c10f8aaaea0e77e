import json
import test_tabs { BrowserTab, css, open_tab }
import ../helpers { enter, open_rules, totals }
import ../rules/sample { sample_desk }

with test_tabs

fn load_text(tab: BrowserTab, text: Str) {
  tab.add_file("rules.json", "application/json", text.bytes)
  tab.type(css("input[type=file]"), "rules.json")
}

test "rules that one clerk saves can be loaded by another, and undone" {
  first = open_rules("Routes")
  enter(first, "Singapore → Rotterdam: a container", "3000")
  first.click("Timings")
  enter(first, "Bill of lading: days", "5")
  first.click("Save to a file")

  second = open_tab("/", browser: "colleague")
  second.click("Desk rules")
  load_text(second, first.downloads()[0].text())
  expect second.is_visible("The papers arrive 9 days before the cargo.")
  expect totals(second) == ["S$4,163.00", "S$18,095.00"]
  second.click("Desk rules")
  second.click("Undo")
  expect totals(second) == ["S$3,513.00", "S$18,095.00"]
}

test "a file that would break a rule is refused" {
  good = json.encode(sample_desk())
  tab = open_rules("Terms")
  for (from, to) in [
    (`"routes"`, `"roads"`),
    (`"id":2,"origin"`, `"id":1,"origin"`),
    (`"id":2,"name"`, `"id":1,"name"`),
    (`"waits":[]`, `"waits":[{"step":"invoice","earlier":"bill"}]`),
    (`"days":[]`, `"days":[["on_board",0]]`),
  ] {
    expect good.contains(from)
    load_text(tab, good.replace(from, to))
    expect tab.is_disabled("Undo")
  }

  expect tab.has_text(css("body"), "That isn't a file of desk rules, so nothing was changed.")
}
