// Saving, loading and replacing the desk's rules, and saved rules that can't be read.
import json
import random { Rng }
import test_tabs { BrowserTab, css, open_tab, role }
import ../helpers {
  add_route_to, enter, headline, load_text, on_1_march, open_rules, open_with, totals,
}
import ../rules/route { Price, Route }
import ../rules/sample { sample_desk }
import ../rules/shipment { Sgd }
import ../rules/tariff { Tariff }

with test_tabs

test "rules that one clerk saves can be loaded by another, and undone" {
  first = open_rules("Routes")
  enter(first, "Singapore → Rotterdam: a container", "3000")
  first.click("Timings")
  enter(first, "Bill of lading: days", "5")
  first.click("Save to a file")

  second = open_tab("/", browser: "colleague")
  second.click("Desk rules")
  load_text(second, first.downloads()[0].text())
  expect second.is_visible("The papers arrive 9 days before the cargo.")
  expect totals(second) == ["S$4,163.00", "S$18,095.00"]
  second.click("Desk rules")
  second.click("Undo")
  expect totals(second) == ["S$3,513.00", "S$18,095.00"]
}

test "a file that would break a rule is refused" {
  good = json.encode(sample_desk())
  tab = open_rules("Terms")
  for (from, to) in [
    (`"routes"`, `"roads"`),
    (`"id":2,"origin"`, `"id":1,"origin"`),
    (`"id":2,"name"`, `"id":1,"name"`),
    (`"waits":[]`, `"waits":[{"step":"invoice","earlier":"bill"}]`),
    (`"days":[]`, `"days":[["on_board",0]]`),
  ] {
    expect good.contains(from)
    load_text(tab, good.replace(from, to))
    expect tab.is_disabled("Undo")
  }

  expect tab.has_text(css("body"), "That isn't a file of desk rules, so nothing was changed.")
}

// The samples, with another price for a container to Rotterdam.
fn rules_at(per_container: Price) -> Text {
  var desk = sample_desk()
  desk.set_route(Route { ..desk.routes[0], per_container })
  json.encode(desk)
}

fn is_asking(tab: BrowserTab) -> Bool { tab.is_visible("Replace all of the desk's rules?") }

// Reads the seller's total, and goes back to the rules.
fn sellers_total(tab: BrowserTab) -> Text {
  total = totals(tab)[0]
  tab.click("Desk rules")
  total
}

fn last_download(tab: BrowserTab) -> Text {
  (tab.downloads().last() else panic("nothing was saved")).text()
}

test "restoring the samples asks first, and she can cancel, save her rules or replace them" {
  tab = open_rules("Routes")
  enter(tab, "Singapore → Rotterdam: a container", "3000")
  tab.click("Restore the samples")
  expect is_asking(tab) and tab.is_focused("Cancel")
  expect tab.has_text(css("dialog"), "All of the desk's rules will be replaced with the samples.")
  tab.press("escape")
  expect not is_asking(tab)
  tab.reload()
  expect sellers_total(tab) == "S$4,163.00"

  tab.click("Restore the samples")
  tab.click("Save the present ones")
  expect json.encode(json.decode<Desk>(last_download(tab))) == rules_at(3000) and is_asking(tab)
  tab.click("Replace them")
  expect sellers_total(tab) == "S$3,513.00"
  tab.click("Undo")
  expect sellers_total(tab) == "S$4,163.00"
}

test "loading a file asks only if rules would be lost" {
  tab = open_rules("Terms")
  for _ in 0..2 {
    load_text(tab, rules_at(3000))
    expect not is_asking(tab) and sellers_total(tab) == "S$4,163.00"
  }

  load_text(tab, "hello")
  expect tab.is_visible("That isn't a file of desk rules, so nothing was changed.")
  expect not is_asking(tab)
  load_text(tab, rules_at(2500))
  expect tab.has_text(css("dialog"), "will be replaced with those in the file.")
  tab.click("Replace them")
  expect sellers_total(tab) == "S$3,663.00"
}

test "cancelling changes nothing, and doesn't say that the file was loaded" {
  tab = open_rules("Routes")
  add_route_to(tab, "Busan")
  before = (tab.screen(), tab.stored(:local, "desk"), tab.stored(:local, "shipment"))
  load_text(tab, rules_at(2500))
  tab.click("Cancel")
  expect (tab.screen(), tab.stored(:local, "desk"), tab.stored(:local, "shipment")) == before
  load_text(tab, rules_at(2500))
  tab.click("Replace them")
  expect tab.is_visible("Loaded the rules from that file.")
}

test "she's asked about rules that another tab has saved, even if this one missed that" {
  tab = open_rules("Terms")
  tab.store(:local, "desk", rules_at(3000), is_heard: false)
  load_text(tab, rules_at(2500))
  expect is_asking(tab)

  // Undo brings back what was replaced, which isn't always what was there when she was asked.
  tab.store(:local, "desk", rules_at(4000), is_heard: false)
  tab.click("Replace them")
  tab.click("Undo")
  expect sellers_total(tab) == "S$5,163.00"
}

const warning = "The desk's saved rules can't be read, so the prices and dates here are samples."

fn open_on(saved_rules: Str) -> BrowserTab {
  tab = open_with(on_1_march)
  tab.store(:local, "desk", saved_rules)
  tab.reload()
  tab
}

fn cut_short(text: Str) -> Text { text.first_bytes(text.size - 1) }

test "rules that can't be read get a warning everywhere, and are kept as they are" {
  damaged = cut_short(rules_at(3000))
  tab = open_on(damaged)
  expect tab.is_visible(warning) and sellers_total(tab) == "S$3,513.00"
  expect tab.texts(css(".unreadable button"))
    == ["Save the unreadable text", "Load a file", "Restore the samples"]
  tab.set_printing(true)
  expect tab.is_visible(warning) and not tab.is_visible(css(".unreadable button"))
  tab.set_printing(false)
  tab.click("Copy the explanation")
  expect (tab.copied() else "").starts_with("{warning}\n\nCIF Rotterdam")

  tab.click("FOB")
  tab.reload()
  tab.click("Desk rules")
  expect tab.has_text(headline, "FOB") and tab.is_visible(warning)
  expect tab.count(css(".details :is(input, select, [role=tabpanel] button)")) == 0
  expect tab.stored(:local, "desk") == damaged
  tab.click("Save the unreadable text")
  expect last_download(tab) == damaged
}

test "a file replaces rules that can't be read only once she agrees" {
  damaged = rules_at(3000).replace(`"sea_days":2,`, `"sea_days":-3,`)
  tab = open_on(damaged)
  expect tab.is_visible(warning)
  load_text(tab, rules_at(3000))
  tab.click("Cancel")
  expect tab.is_visible(warning) and tab.stored(:local, "desk") == damaged
  load_text(tab, rules_at(3000))
  tab.click("Replace them")
  expect not tab.is_visible(warning) and sellers_total(tab) == "S$4,163.00"

  // The samples only stood in for her rules, so they aren't something to go back to.
  expect tab.is_disabled("Undo")
  tab.reload()
  expect not tab.is_visible(warning) and sellers_total(tab) == "S$4,163.00"
}

test "any unreadable text can be saved from the question, and replaced with the samples" {
  damaged = each("", "null", " \u{feff}é\r\n\{")
  tab = open_on(damaged)
  tab.click("Restore the samples")
  tab.click("Save the present ones")
  expect tab.downloads()[0].body == damaged.bytes
  tab.click("Replace them")
  tab.reload()
  expect not tab.is_visible(warning) and sellers_total(tab) == "S$3,513.00"
}

test "the warning comes and goes with another tab's saves, and having no rules gets none" {
  first = open_rules("Routes")
  expect not first.is_visible(warning)
  enter(first, "Singapore → Rotterdam: a container", "3000")
  second = open_tab("/")
  second.store(:local, "desk", cut_short(rules_at(3000)))
  expect first.is_visible(warning) and sellers_total(first) == "S$3,513.00"

  load_text(second, rules_at(3000))
  second.click("Replace them")
  expect not first.is_visible(warning) and sellers_total(first) == "S$4,163.00"
  first.click("Routes")
  enter(first, "Singapore → Rotterdam: a container", "2500")
  expect sellers_total(second) == "S$3,663.00"

  second.store(:local, "desk", "hello")
  second.store(:local, "desk", none)
  expect not first.is_visible(warning) and sellers_total(first) == "S$3,513.00"
}

test "unreadable rules and their warning stay if there's no room for the new ones" {
  tab = open_on("hello")
  tab.set_storage_full(true)
  load_text(tab, rules_at(3000))
  tab.click("Replace them")
  expect tab.is_visible("This browser wouldn't save the new rules, so nothing was changed.")
  expect not tab.is_visible("Loaded the rules from that file.")
  expect tab.is_visible(warning) and tab.stored(:local, "desk") == "hello"
}

test "a tab that missed the damage can't add a route over it" {
  tab = open_rules("Routes")
  tab.store(:local, "desk", "hello", is_heard: false)
  tab.click("Add a route")
  expect tab.is_visible(warning) and tab.stored(:local, "desk") == "hello"
}

test "damage is noticed by a tab whose last edit couldn't be saved" {
  tab = open_rules("Rates")
  tab.set_storage_full(true)
  enter(tab, "Free days", "9")
  tab.set_storage_full(false)
  tab.store(:local, "desk", "hello")
  expect tab.is_visible(warning)
  load_text(tab, rules_at(3000))
  tab.click("Replace them")
  expect sellers_total(tab) == "S$4,163.00" and tab.stored(:local, "desk") == rules_at(3000)
}

test "a tab whose last edit couldn't be saved doesn't write over what another has saved since" {
  (is_heard, was_damaged) = (each(true, false), each(true, false))
  tab = open_rules("Rates")
  tab.set_storage_full(true)
  enter(tab, "Free days", "9")
  enter(tab, "Minimum premium, S$", "100")
  expect tab.value("Free days") == "9"
  tab.set_storage_full(false)
  if was_damaged { tab.store(:local, "desk", "hello", is_heard: is_heard) }
  tab.store(:local, "desk", rules_at(3000), is_heard: is_heard)
  enter(tab, "Free days", "7")
  expect sellers_total(tab) == "S$4,163.00"
  tab.click("Undo")
  expect tab.stored(:local, "desk") == rules_at(3000) and tab.is_disabled("Undo")
}

// A plain model of what the browser holds, and of the versions that Undo and Redo may bring back.
type Saved = rules(Desk) | damaged(Text)

data Model { saved: Saved, earlier: List<Desk> = [], later: List<Desk> = [] }

fn Model.save(edit self, desk: Desk) {
  if @saved == :rules(desk) { return }
  if @saved is :rules(was) { @earlier.push(was) }
  @later.clear()
  @saved = :rules(desk)
}

fn saved_in(tab: BrowserTab) -> Saved {
  text = tab.stored(:local, "desk") else return :rules(sample_desk())
  if json.try_decode<Desk>(text) is some(desk) { :rules(desk) } else { :damaged(text) }
}

// Each turn's text is new. This tab may not hear of it, as when it's frozen.
fn save_elsewhere(tab: BrowserTab, turn: Int, edit rng: Rng) -> Model {
  good = rules_at(Sgd.units(500_000 + turn))
  text = match rng.below(4) {
    0 => good.first_bytes(rng.below(good.size))
    1 => good.replace(`"sea_days":2,`, `"sea_days":-3,`)
    else => good
  }

  tab.store(:local, "desk", text, is_heard: rng.chance(0.5))
  Model { saved: saved_in(tab) }
}

fn can_press(tab: BrowserTab, button: Str) -> Bool {
  tab.count(role(:button, button)) == 1 and tab.is_enabled(button)
}

fn Model.answer(edit self, tab: BrowserTab, desk: Desk, edit rng: Rng) {
  loses_nothing = @saved == :rules(sample_desk()) or @saved == :rules(desk)
  expect is_asking(tab) == not loses_nothing
  if loses_nothing { return @save(desk) }

  tab.click("Save the present ones")
  match @saved {
    :rules(present) => expect json.decode<Desk>(last_download(tab)) == present
    :damaged(text) => expect last_download(tab) == text
  }

  expect saved_in(tab) == @saved
  match rng.below(4) {
    0 => tab.click("Cancel")
    1 => tab.press("escape")
    else => {
      tab.click("Replace them")
      @save(desk)
    }
  }
}

// She loads a file in place of a move that the page doesn't offer.
fn Model.make_a_move(edit self, tab: BrowserTab, turn: Int, edit rng: Rng) {
  match rng.below(9) {
    0..=2 if can_press(tab, "Rates") => {
      tab.click("Rates")
      enter(tab, "Free days", "{10 + turn}")
      if @saved is :rules(was) {
        @save(Desk { ..was, tariff: Tariff { ..was.tariff, free_days: 10 + turn } })
      }
    }
    3..=4 if can_press(tab, "Undo") => {
      tab.click("Undo")
      if @saved is :rules(was) and @earlier.pop() is some(desk) {
        @later.push(was)
        @saved = :rules(desk)
      }
    }
    3..=5 if can_press(tab, "Redo") => {
      tab.click("Redo")
      if @saved is :rules(was) and @later.pop() is some(desk) {
        @earlier.push(was)
        @saved = :rules(desk)
      }
    }
    5..=6 if can_press(tab, "Restore the samples") => {
      tab.click("Restore the samples")
      @answer(tab, sample_desk(), edit rng)
    }
    0..=7 => {
      load_text(tab, rules_at(3000))
      @answer(tab, json.decode<Desk>(rules_at(3000)), edit rng)
    }
    else => {
      tab.reload()
      self = Model { saved: @saved }
    }
  }
}

test "whatever happens in either tab, no rules go unasked, and no samples stand in unannounced" {
  set_time_limit(240s)
  var rng = random.new(each(0..6)), model = Model { saved: :rules(sample_desk()) }
  tab = open_rules("Rates")
  for turn in 0..25 {
    if rng.chance(0.3) { model = save_elsewhere(tab, turn, edit rng) }
    model.make_a_move(tab, turn, edit rng)
    expect saved_in(tab) == model.saved

    quoted = if model.saved is :rules(desk) { desk } else { sample_desk() }
    expect sellers_total(tab).replace(",", "") == "S${quoted.routes[0].per_container + 1163}"
    expect tab.is_visible(warning) == (model.saved is :damaged(_))
    expect can_press(tab, "Rates") == (model.saved is :rules(_))
    expect can_press(tab, "Undo") == not model.earlier.is_empty()
  }
}
