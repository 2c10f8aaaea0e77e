// What becomes of the seller's policy as the clerk tries other terms, handovers and rules.
import random
import test_tabs { BrowserTab, css, in_row, open_tab, role }
import ./earlier { earlier_shipment }
import ./helpers { headline, seller_fields, totals }
import ./rules/cover { Clause, Policy, Reach }
import ./rules/journey { Point }
import ./rules/terms { Term }

with test_tabs

const short_of_cip = "The seller's policy falls short of CIP."

// These are the seller's.
fn premium_and_total(tab: BrowserTab) -> List<Text> {
  total = totals(tab)[0]
  tab.texts(css("article[aria-label=Seller] tbody tr:last-child td:last-child")) + [total]
}

fn gaps(tab: BrowserTab) -> List<Text> {
  tab.texts(css(".notices b")).filter(title => title.starts_with("Uninsured"))
}

test "a door-to-door policy outlasts CIP, CIF and FOB" {
  tab = open_tab("/")
  tab.click("Insure the seller door to door")
  tab.click("Switch to CIP")
  expect seller_fields(tab) == "door_to_door, all_risks" and gaps(tab) == []
  expect premium_and_total(tab) == ["290.40", "S$3,790.40"]
  tab.click("CIF")
  expect seller_fields(tab) == "door_to_door, basic"
  expect premium_and_total(tab) == ["158.40", "S$3,583.40"]
  tab.click("FOB")
  expect seller_fields(tab) == "door_to_door, basic"
  expect gaps(tab) == ["Uninsured: On board to Unloaded."]
}

test "the terms are compared with her policy" {
  tab = open_tab("/")
  tab.click("Insure the seller door to door")
  tab.click("Compare terms")
  cip_row = tab.texts(css(".compare tr:nth-child(8) td"))
  expect cip_row[0].starts_with("CIP") and cip_row[2..] == ["S$3,790.40", "S$18,020.00", "0 days"]
}

test "a policy that happens to be CIP's least is still hers, even after a reload" {
  tab = open_tab("/")
  tab.click("DAP")
  tab.type("Seller's policy", "Door to port")
  tab.click("CIP")
  tab.reload()
  tab.click("DAP")
  expect seller_fields(tab) == "door_to_port, all_risks"
  expect premium_and_total(tab) == ["255.20", "S$4,425.20"]
}

test "her clauses stay when CIP's longer reach goes" {
  tab = open_tab("/")
  tab.type("Seller's clauses", "All risks")
  tab.click("CIP")
  expect seller_fields(tab) == "door_to_port, all_risks" and premium_and_total(tab)[0] == "255.20"
  tab.click("CIF")
  expect seller_fields(tab) == "port_to_port, all_risks" and premium_and_total(tab)[0] == "220.00"
}

test "CIP adds the end that her policy lacks, and keeps the one that it has" {
  tab = open_tab("/")
  tab.click("FOB")
  tab.type("Seller's policy", "Port to door")
  tab.type("Seller's clauses", "Major accidents")
  tab.click("CIP")
  expect seller_fields(tab) == "door_to_door, all_risks"
  tab.click("FOB")
  expect seller_fields(tab) == "port_to_door, basic" and premium_and_total(tab)[0] == "123.20"
}

test "buying the required policy widens hers, for as long as the term lasts" {
  tab = open_tab("/")
  tab.click("CIP")
  tab.type("Seller's policy", "Door to door")
  tab.type("Seller's clauses", "Major accidents")
  expect tab.is_visible(short_of_cip)
  tab.click("Buy that policy")
  expect seller_fields(tab) == "door_to_door, all_risks" and not tab.is_visible(short_of_cip)
  tab.click("CPT")
  expect seller_fields(tab) == "door_to_door, basic" and premium_and_total(tab)[1] == "S$3,658.40"
}

test "if she has chosen none, the least policy follows the handovers and goes with the term" {
  tab = open_tab("/")
  tab.click("CIP")
  expect seller_fields(tab) == "door_to_port, all_risks"
  tab.type("Cost passes", "Buyer's door")
  expect seller_fields(tab) == "door_to_door, all_risks"
  tab.type("Cost passes", "Landed")
  expect seller_fields(tab) == "door_to_port, all_risks"
  tab.click("FOB")
  expect tab.value("Seller's policy") == "nowhere"
}

test "moving a handover there and back takes nothing from her policy" {
  tab = open_tab("/")
  tab.click("CIP")
  tab.type("Seller's policy", "Door to door")
  tab.type("Cost passes", "Buyer's door")
  tab.type("Cost passes", "Landed")
  expect seller_fields(tab) == "door_to_door, all_risks"
}

test "a desk's stricter rule widens her policy, and Undo gives it back" {
  tab = open_tab("/")
  tab.click("Insure the seller door to door")
  tab.click("Desk rules")
  tab.type("CIF required cover", "All risks (A)")
  expect seller_fields(tab) == "door_to_door, all_risks"
  tab.click("Undo")
  expect seller_fields(tab) == "door_to_door, basic"
}

test "a shipment that she goes back to follows the rules as they now are" {
  tab = open_tab("/")
  tab.click("Desk rules")
  tab.click("Paid for, but not at risk")
  tab.type("CIF required cover", "No")
  tab.click("Go back")
  expect tab.has_text(headline, "CIF") and tab.value("Seller's policy") == "nowhere"
}

test "a policy that she picked short stays as picked until she chooses a term" {
  tab = open_tab("/")
  tab.click("CIP")
  tab.type("Seller's clauses", "Major accidents")
  tab.type("Cost passes", "Buyer's door")
  tab.reload()
  tab.click("Desk rules")
  tab.type("CIP required cover", "No")
  tab.click("Undo")
  expect seller_fields(tab) == "door_to_port, basic" and tab.is_visible(short_of_cip)
  tab.click(css(".terms button", text: "CIP"))
  expect seller_fields(tab) == "door_to_port, all_risks" and not tab.is_visible(short_of_cip)
}

test "a policy that met the term when she picked it is widened to go on meeting it" {
  tab = open_tab("/")
  tab.type("Seller's clauses", "All risks")
  tab.type("Cost passes", "Buyer's door")
  expect seller_fields(tab) == "port_to_door, all_risks"
  tab.click("FOB")
  expect seller_fields(tab) == "port_to_port, all_risks"
}

test "a case's policy is hers, and going back restores her own" {
  tab = open_tab("/")
  tab.type("Seller's policy", "Port to door")
  tab.click("CIP")
  tab.click("Nothing left to chance")
  tab.click("FOB")
  expect seller_fields(tab) == "door_to_door, all_risks"
  tab.click("Go back")
  tab.click("FOB")
  expect seller_fields(tab) == "port_to_door, basic"
}

// Puts a shipment in storage as the page wrote it before it kept the clerk's pick.
fn save_without_pick(tab: BrowserTab, term: Str, reach: Str, clause: Str) {
  tab.store(:local, "shipment", earlier_shipment(term: term, reach: reach, clause: clause))
  tab.reload()
}

test "a policy that was saved earlier looks the same, and is hers unless it's the term's least" {
  set_time_limit(120s)
  tab = open_tab("/")
  for (term, reach, clause, under_fob) in [
    ("cif", "port_to_port", "basic", "nowhere, all_risks"),
    ("cif", "port_to_port", "all_risks", "port_to_port, all_risks"),
    ("cif", "nowhere", "basic", "nowhere, basic"),
    ("cip", "port_to_port", "all_risks", "nowhere, all_risks"),
    ("cip", "door_to_door", "basic", "door_to_door, basic"),
    ("cfr", "port_to_port", "basic", "port_to_port, basic"),
  ] {
    save_without_pick(tab, term, reach, clause)
    expect seller_fields(tab) == "{reach}, {clause}"
    tab.click("CIP")
    tab.click("FOB")
    expect seller_fields(tab) == under_fob
  }
}

test "the least for a policy that was saved earlier is the desk's, as it was before any edit" {
  tab = open_tab("/")
  tab.click("Desk rules")
  tab.type("CIF required cover", "All risks (A)")
  save_without_pick(tab, "cif", "port_to_port", "all_risks")
  tab.click("Desk rules")
  tab.type("CIF required cover", "No")
  expect tab.value("Seller's policy") == "nowhere"
}

test "her policy is the same in a second tab, whichever of them changes the term or the rules" {
  (first, second) = (open_tab("/"), open_tab("/"))
  first.type("Seller's policy", "Port to door")
  second.click("CIP")
  expect seller_fields(first) == "door_to_door, all_risks"
  first.click("Desk rules")
  first.type("CIP required cover", "No")
  expect seller_fields(second) == "port_to_door, basic"
}

// Whatever the clerk can do that bears on the seller's policy. The desk's edits are to the term
// that she's on.
type Move =
  | choose_term(Term)
  | choose_row(Term)
  | pick_reach(Reach)
  | pick_clause(Clause)
  | insure_door_to_door
  | buy_required_policy
  | move_cost(Point)
  | move_risk(Point)
  | edit_required_cover(Clause?)
  | edit_cost(Point)
  | edit_risk(Point)
  | reload

// A plain model of the seller's policy, which shares no rule with the page.
type Model {
  hers: Policy = Policy {},
  was_picked_short: Bool = false,
  term: Term = :cif,
  required: Map<Term, Clause?> = Map.of([Term.cif, Term.cip], term => {
    (term, some(if term == :cif { Clause.basic } else { Clause.all_risks }))
  }),
}

fn point_in(tab: BrowserTab, field: Str) -> Int {
  Int(Point.from_name(tab.value(field)) else panic("the field lists the points"))
}

fn provides(policy: Policy, start: Int, end: Int, clause: Clause) -> Bool {
  policy.reach != :nowhere
    and Int(policy.reach.start) <= start
    and Int(policy.reach.end) >= end
    and Int(policy.clause) >= Int(clause)
}

fn Model.is_met_by(self, policy: Policy, tab: BrowserTab) -> Bool {
  some(some(clause)) = @required.get(@term) else return true
  provides(policy, point_in(tab, "Risk passes"), point_in(tab, "Cost passes"), clause)
}

// Looks through every policy for the smallest that will do and has all of hers.
fn Model.policy(self, tab: BrowserTab) -> Policy {
  if @was_picked_short or @is_met_by(@hers, tab) { return @hers }
  (start, end) = (Int(@hers.reach.start), Int(@hers.reach.end))
  enough = Reach.all
    .flat_map(reach => Clause.all.map(clause => Policy { reach, clause }))
    .filter(policy => @hers.reach == :nowhere or provides(policy, start, end, @hers.clause))
    .filter(policy => @is_met_by(policy, tab))
  enough.min_by(policy => (policy.reach.inland_ends, Int(policy.clause)))
    else panic("door to door on all risks will always do")
}

fn Model.pick(edit self, policy: Policy, tab: BrowserTab) {
  @hers = policy
  @was_picked_short = not @is_met_by(policy, tab)
}

fn Model.choose(edit self, term: Term) {
  @term = term
  @was_picked_short = false
}

fn edit_term(tab: BrowserTab, field: Str, option: Str) {
  tab.click("Desk rules")
  tab.type(field, option)
}

// Makes the move on the page and in the model, unless the page doesn't offer it.
fn Model.follow(edit self, move: Move, tab: BrowserTab) {
  shown = @policy(tab)
  match move {
    :choose_term(term) => {
      tab.click(css(".terms button", text: term.code))
      @choose(term)
    }
    :choose_row(term) => {
      tab.click("Compare terms")
      promised = tab.texts(css(".compare tr:nth-child({Int(term) + 1}) td"))
      tab.click("{term.code} {term.title}")
      expect totals(tab) == promised[2..4]
      if term != @term { @choose(term) }
    }
    :pick_reach(reach) => if reach != shown.reach {
      tab.type("Seller's policy", reach.label)
      @pick(Policy { ..shown, reach }, tab)
    }
    :pick_clause(clause) => if clause != shown.clause and shown.reach != :nowhere {
      tab.type("Seller's clauses", clause.label)
      @pick(Policy { ..shown, clause }, tab)
    }
    :insure_door_to_door => if tab.count(role(:button, "Insure the seller door to door")) > 0 {
      tab.click(in_row(gaps(tab)[0], "Insure the seller door to door"))
      @pick(Policy { ..shown, reach: :door_to_door }, tab)
    }
    :buy_required_policy => if not @is_met_by(shown, tab) {
      tab.click("Buy that policy")
      @was_picked_short = false
    }
    :move_cost(point) => tab.type("Cost passes", point.label)
    :move_risk(point) => tab.type("Risk passes", point.label)
    :edit_required_cover(clause) => {
      option = clause.map(it => "{it.label} ({it.letter})") else "No"
      edit_term(tab, "{@term.code} required cover", option)
      @required[@term] = clause
    }
    :edit_cost(point) => edit_term(tab, "{@term.code} cost passes", point.label)
    :edit_risk(point) => edit_term(tab, "{@term.code} risk passes", point.label)
    :reload => tab.reload()
  }
}

fn draw_move(edit rng: random.Rng) -> Move {
  term = Term.all[rng.below(Term.all.size)]
  point = Point.all[rng.below(Point.all.size)]
  clause = Clause.all[rng.below(Clause.all.size)]
  moves: List<Move> = [
    :choose_term(term),
    :choose_term(:cif),
    :choose_term(:cip),
    :choose_row(term),
    :pick_reach(Reach.all[rng.below(Reach.all.size)]),
    :pick_clause(clause),
    :insure_door_to_door,
    :buy_required_policy,
    :move_cost(point),
    :move_risk(point),
    :edit_required_cover(clause),
    :edit_required_cover(none),
    :edit_cost(point),
    :edit_risk(point),
    :reload,
  ]
  moves[rng.below(moves.size)]
}

fn check_moves(moves: [Move]) {
  tab = open_tab("/")
  var model = Model {}
  for move in moves {
    model.follow(move, tab)
    policy = model.policy(tab)
    expect (move, seller_fields(tab)) == (move, "{policy.reach.name}, {policy.clause.name}")
    expect tab.is_visible("Buy that policy") == not model.is_met_by(policy, tab)
  }
}

// Each run takes some seconds in Chromium, so there's a fixed number of them.
test "after any moves, the seller has her policy, and just what the term adds to it" {
  set_time_limit(240s)
  var rng = random.new(each(0..8)), moves = List<Move>()
  for _ in 0..30 { moves.push(draw_move(edit rng)) }
  check_moves(moves)
}

test "a choice of no policy outlasts the one that she then bought for the term" {
  check_moves([
    :insure_door_to_door,
    :pick_reach(:nowhere),
    :edit_cost(:works),
    :buy_required_policy,
    :edit_required_cover(none),
  ])
}
