// What Undo and Redo do to the shipment, both straight after an edit and once the clerk has gone on
// working.
import random { Rng }
import test_tabs { BrowserTab, css, open_tab }
import ./earlier { earlier_shipment }
import ./helpers {
  enter, headline, jakarta, open_rules, pick_route, rotterdam, saved_rules, shown_route,
  shown_shipment, sydney, totals,
}
import ./rules/journey { Point }
import ./rules/route { Route }

with test_tabs

const short_hop = "The ship beats its papers"

fn choose_term(tab: BrowserTab, code: Str) { tab.click(css(".terms button", text: code)) }

test "a shipment on a term's own handovers moves with the rule, and back with Undo" {
  tab = open_rules("Terms")
  expect tab.is_disabled("Undo") and tab.is_disabled("Restore the samples")
  tab.type("CIF cost passes", "Landed")
  expect tab.value("Cost passes") == "landed"
  tab.click("Undo")
  expect tab.value("Cost passes") == "arrived" and tab.value("CIF cost passes") == "arrived"
  tab.click("Redo")
  tab.reload()
  expect totals(tab) == ["S$3,588.00", "S$18,020.00"]
}

test "Undo gives back her own handover, which the term's rule had met" {
  tab = open_rules("Terms")
  tab.type("Cost passes", "Landed")
  tab.type("CIF cost passes", "Landed")
  tab.click("Undo")
  expect tab.value("Cost passes") == "landed" and tab.value("CIF cost passes") == "arrived"
}

test "Undo puts the shipment back on the route that it left for a new one" {
  tab = open_rules("Routes")
  tab.type("Route", sydney)
  tab.click("Add a route")
  tab.click("Undo")
  expect tab.has_text(headline, "CIF Sydney")
  tab.click("Redo")
  expect tab.has_text(headline, "CIF New port")
}

test "Undo leaves a route or a handover that she has chosen since the edit" {
  tab = open_rules("Terms")
  tab.type("CIF cost passes", "Landed")
  tab.click("Routes")
  tab.click("Add a route")
  tab.type("Route", sydney)
  tab.type("Cost passes", "Released")
  for button in ["Undo", "Undo", "Redo", "Redo"] {
    tab.click(button)
    expect tab.has_text(headline, "CIF Sydney") and tab.value("Cost passes") == "released"
  }
}

test "undoing an edit that moved a case leaves her own shipment on its route" {
  tab = open_rules("Routes", saved: none)
  tab.click(short_hop)
  tab.click("Remove Singapore → Jakarta")
  tab.click("Go back")
  tab.click("Undo")
  expect tab.is_visible("Remove Singapore → Jakarta") and tab.has_text(headline, "CIF Rotterdam")
  expect totals(tab) == ["S$3,513.00", "S$18,095.00"]
  tab.reload()
  expect tab.has_text(headline, "CIF Rotterdam") and totals(tab) == ["S$3,513.00", "S$18,095.00"]
}

test "Undo gives back a route that was removed, unless she has picked one since" {
  has_picked = each(true, false)
  tab = open_rules("Routes", saved: none)
  tab.type("Route", jakarta)
  tab.click("Remove Singapore → Jakarta")
  if has_picked {
    tab.type("Route", sydney)
    tab.type("Route", rotterdam)
  }

  tab.click("Undo")
  expect tab.has_text(headline, if has_picked { "CIF Rotterdam" } else { "CIF Jakarta" })
}

test "undoing an edit that moved a case leaves her own handover" {
  tab = open_rules("Terms", saved: none)
  tab.type("Cost passes", "Landed")
  tab.click(short_hop)
  tab.type("CIF cost passes", "Landed")
  tab.click("Go back")
  tab.click("Undo")
  expect tab.value("CIF cost passes") == "arrived" and tab.value("Cost passes") == "landed"
  expect totals(tab) == ["S$3,588.00", "S$18,020.00"]
}

test "Undo leaves a handover that she has moved away and back" {
  tab = open_rules("Terms", saved: none)
  tab.type("CIF cost passes", "Landed")
  tab.type("Cost passes", "Released")
  tab.type("Cost passes", "Landed")
  tab.click("Undo")
  expect tab.value("CIF cost passes") == "arrived" and tab.value("Cost passes") == "landed"
  expect totals(tab) == ["S$3,588.00", "S$18,020.00"]
}

// The window is tall enough to have both the strip and the desk's rules in sight.
fn drag_cost_to_released(tab: BrowserTab) {
  tab.resize(1280, 2000)
  tab.point_at("Cost handover", 10.0, 10.0)
  tab.pointer_down()
  point_along_strip(tab, 0.82)
  expect tab.value("Cost passes") == "released"
}

fn point_along_strip(tab: BrowserTab, share: F64) {
  tab.point_at(css("#strip"), tab.bounding_box(css("#strip")).width * share, 50.0)
}

test "a drag that's called off isn't a pick, so Undo moves the handover back" {
  tab = open_rules("Terms", saved: none)
  tab.type("CIF cost passes", "Landed")
  drag_cost_to_released(tab)
  tab.press("escape")
  tab.pointer_up()
  tab.click("Undo")
  expect tab.value("Cost passes") == "arrived"
}

test "a drag that ends where it began is a pick, so Undo leaves the handover" {
  tab = open_rules("Terms", saved: none)
  tab.type("CIF cost passes", "Landed")
  drag_cost_to_released(tab)
  point_along_strip(tab, 0.725)
  tab.pointer_up()
  tab.click("Undo")
  expect tab.value("CIF cost passes") == "arrived" and tab.value("Cost passes") == "landed"
}

test "handovers that came from choosing a term follow its rule through Undo and Redo" {
  tab = open_rules("Terms", saved: none)
  choose_term(tab, "FOB")
  tab.type("CIF cost passes", "Landed")
  choose_term(tab, "CIF")
  tab.click("Undo")
  expect tab.value("Cost passes") == "arrived"
  tab.click("Redo")
  expect tab.value("Cost passes") == "landed"
}

test "moving the risk doesn't stop Undo from taking back what the edit did to the cost" {
  tab = open_rules("Terms", saved: none)
  tab.type("CIF cost passes", "Landed")
  tab.press_in("Risk handover", "left")
  tab.click("Undo")
  expect tab.value("Cost passes") == "arrived" and tab.value("Risk passes") == "alongside"
}

test "handovers that she moved into another term are still hers once she has switched to it" {
  button = each("CPT", "Switch to CPT")
  tab = open_rules("Terms", saved: none)
  tab.type("CPT cost passes", "Released")
  tab.type("Cost passes", "Released")
  tab.type("Risk passes", "Origin depot")
  tab.click(css("button:not(.row-link)", text: button))
  tab.click("Undo")
  expect tab.has_text(headline, "CPT") and tab.value("Cost passes") == "released"
}

test "Undo leaves a route that she has picked in another tab, even if this one missed that" {
  is_heard = each(true, false)
  first = open_rules("Routes", saved: none)
  first.click("Remove Singapore → Rotterdam")
  before = first.stored(:local, "shipment")
  second = open_tab("/")
  second.type("Route", sydney)
  second.type("Route", jakarta)
  if not is_heard {
    picked = second.stored(:local, "shipment")
    first.store(:local, "shipment", before)
    first.store(:local, "shipment", picked, is_heard: false)
  }

  first.click("Undo")
  expect first.has_text(headline, "CIF Jakarta") and second.has_text(headline, "CIF Jakarta")
}

test "an edit in one tab reaches another, whose Undo can't then erase it" {
  first = open_rules("Terms")
  first.type("FOB clears export", "Buyer")
  second = open_tab("/")
  second.click("Desk rules")
  second.type("DAP clears import", "Seller")
  expect first.value("DAP clears import") == "seller" and first.is_disabled("Undo")
  expect second.value("FOB clears export") == "buyer"
}

test "an edit that a full browser couldn't save is made to her latest shipment, and undone" {
  tab = open_rules("Routes", saved: none)
  tab.type("Route", jakarta)
  tab.set_storage_full(true)
  tab.type("Route", sydney)
  tab.click("Add a route")
  tab.click("Undo")
  expect tab.has_text(headline, "CIF Sydney")
}

test "undoing a retyped port leaves her on the ports that she has picked since" {
  tab = open_rules("Routes", saved: none)
  enter(tab, "Singapore → Rotterdam: to", "Jakarta")
  tab.type("Route", sydney)
  tab.type("Route", "Singapore → Jakarta, 26 days")
  tab.click("Undo")
  expect tab.has_text(headline, "CIF Jakarta") and tab.value("Route") == "2"
}

test "a handover that an earlier version saved counts as hers" {
  tab = open_rules("Terms", saved: none)
  tab.store(:local, "shipment", earlier_shipment(cost: "landed", has_letter_field: true))
  tab.click(short_hop)
  tab.type("CIF cost passes", "Landed")
  tab.click("Go back")
  tab.click("Undo")
  expect totals(tab) == ["S$3,588.00", "S$18,020.00"]
}

// There are few points to draw from, so that the rule's often meet the clerk's own.
fn move_point(tab: BrowserTab, field: Str, edit rng: Rng) {
  others = [Point.on_board, Point.arrived, Point.landed].filter(it => it.name != tab.value(field))
  tab.type(field, others[rng.below(others.size)].label)
}

fn edit_at_random(tab: BrowserTab, edit rng: Rng) {
  kind = rng.below(6)
  tab.click(if kind < 4 { "Terms" } else { "Routes" })
  match kind {
    0..=2 => move_point(tab, "CIF cost passes", edit rng)
    3 => move_point(tab, "CIF risk passes", edit rng)
    4 => tab.click("Add a route")
    else => tab.click(css("tbody tr:nth-child({rng.between(1, 2)}) button"))
  }
}

test "Undo and Redo show the shipment just as it was on either side of each edit" {
  set_time_limit(240s)
  var rng = random.new(each(0..6))
  tab = open_rules("Terms")
  tab.type("Route", jakarta)
  move_point(tab, "Cost passes", edit rng)
  var seen = List.filled(1, shown_shipment(tab))
  for _ in 0..6 {
    edit_at_random(tab, edit rng)
    seen.push(shown_shipment(tab))
  }

  for before in seen[..6].reversed() {
    tab.click("Undo")
    expect shown_shipment(tab) == before
  }

  for after in seen[1..] {
    tab.click("Redo")
    expect shown_shipment(tab) == after
  }
}

// A plain model of who decided what. It keeps a diary of the clerk's turns, which the page doesn't.
data Shown { route: Route, points: List<Text> }
data Choice { turn: Int, is_by_term: Bool }

// A shipment is known by the turn on which it was begun.
data Quote { begun: Int, route_picked: Int, points: List<Choice> }
data Edit { turn: Int, quote_begun: Int, from: Shown, to: Shown }

data Diary { quote: Quote, aside: Quote? = none, done: List<Edit> = [], undone: List<Edit> = [] }

// Each handover has two points to be at, so that her picks often meet the desk's.
const handovers: List<(Text, Text, List<Point>)> = [
  ("Cost passes", "CIF cost passes", [:arrived, :landed]),
  ("Risk passes", "CIF risk passes", [:on_board, :alongside]),
]

fn shown(tab: BrowserTab) -> Shown {
  Shown { route: shown_route(tab), points: handovers.map(it => tab.value(it.0)) }
}

fn usual_points(tab: BrowserTab) -> List<Text> {
  usual = saved_rules(tab).rule_for(:cif).handover
  [usual.cost.name, usual.risk.name]
}

fn flip(tab: BrowserTab, field: Str, points: [Point]) {
  tab.type(field, points[if tab.value(field) == points[0].name { 1 } else { 0 }].label)
}

fn by_term(turn: Int) -> List<Choice> { List.filled(2, Choice { turn, is_by_term: true }) }

fn new_quote(turn: Int) -> Quote {
  Quote { begun: turn, route_picked: turn, points: by_term(turn) }
}

fn Diary.make_an_edit(edit self, tab: BrowserTab, turn: Int, edit rng: Rng) {
  from = shown(tab)
  kind = rng.below(4)
  tab.click(if kind < 2 { "Terms" } else { "Routes" })
  match kind {
    0..=1 => flip(tab, handovers[kind].1, handovers[kind].2)
    2 => tab.click("Add a route")
    else => {
      row = saved_rules(tab).routes.find(from.route) else panic("she's on one of the routes")
      tab.click(css("tbody tr:nth-child({row + 1}) button"))
    }
  }

  @done.push(Edit { turn, quote_begun: @quote.begun, from, to: shown(tab) })
  @undone.clear()
}

// Half of her picks end where they began.
fn Diary.make_a_choice(edit self, tab: BrowserTab, turn: Int, edit rng: Rng) {
  (kind, comes_back) = (rng.below(6), rng.chance(0.5))
  match kind {
    0..=1 => {
      for _ in 0..=Int(comes_back) { flip(tab, handovers[kind].0, handovers[kind].2) }
      @quote.points[kind] = Choice { turn, is_by_term: false }
    }
    2 => {
      was = shown_route(tab)
      pick_route(tab, saved_rules(tab).routes.filter(it => it != was)[0])
      if comes_back { pick_route(tab, was) }
      @quote.route_picked = turn
    }
    3 => {
      choose_term(tab, "CIF")
      @quote.points = by_term(turn)
    }
    else => if @aside.take() is some(hers) {
      tab.click("Go back")
      @quote = hers
    } else {
      tab.click(short_hop)
      @aside = replace(edit @quote, new_quote(turn))
    }
  }
}

// The edit is given in the direction that the button takes it.
fn Diary.press(self, tab: BrowserTab, button: Str, step: Edit) {
  (was, was_usual) = (shown(tab), usual_points(tab))
  tab.click(button)
  (now, usual, routes) = (shown(tab), usual_points(tab), saved_rules(tab).routes)

  is_same_quote = @quote.begun == step.quote_begun
  if is_same_quote and @quote.route_picked < step.turn and was.route == step.from.route {
    expect now.route == step.to.route
  } else if routes.has(was.route) {
    expect now.route == was.route
  }

  for at, choice in @quote.points {
    point = was.points[at]
    expected = if is_same_quote and choice.turn < step.turn and point == step.from.points[at] {
      step.to.points[at]
    } else if choice.is_by_term and point == was_usual[at] {
      usual[at]
    } else {
      point
    }

    expect (button, now.points[at]) == (button, expected)
  }
}

test "whatever she does in between, Undo and Redo move only what the edit or the term decides" {
  set_time_limit(240s)
  var rng = random.new(each(0..8)), diary = Diary { quote: new_quote(0) }
  tab = open_rules("Terms", saved: none)
  for turn in 1..=30 {
    kind = rng.below(10)
    if kind < 3 and diary.done.pop() is some(step) {
      diary.press(tab, "Undo", Edit { ..step, from: step.to, to: step.from })
      diary.undone.push(step)
    } else if kind < 5 and diary.undone.pop() is some(step) {
      diary.press(tab, "Redo", step)
      diary.done.push(step)
    } else if kind < 5 {
      diary.make_an_edit(tab, turn, edit rng)
    } else {
      diary.make_a_choice(tab, turn, edit rng)
    }
  }
}
