// Reads the strip and its notices back for drawn shipments, and compares them with a plain model.
// The model takes its dates and charges from the plan, since this is about how those are drawn.
import test_tabs { BrowserTab, css }
import ../drawn { date_of, has_letter, show_each }
import ../helpers { band }
import ../rules/cover { Policy }
import ../rules/journey { Leg }
import ../rules/shipment { Shipment }
import ../rules/steps { Step }

with test_tabs

const places = [0.0, 8.5, 18.0, 27.5, 36.0, 64.0, 72.5, 82.0, 91.5, 100.0]

const moves: List<Step> = [
  :packed, :collected, :at_depot, :alongside, :on_board, :arrived, :landed, :released, :at_door,
  :unloaded,
]

// A run of legs, or of days, that have the same words.
data Run { text: Text, start: Int, end: Int }

fn runs(count: Int, text_at: fn(Int) -> Text) -> List<Run> {
  var found = List<Run>()
  for at in 0..count {
    text = text_at(at)
    if found.last()?.text == text {
      found[found.size - 1].end += 1
    } else {
      found.push(Run { text, start: at, end: at + 1 })
    }
  }

  found
}

fn piece(text: Str, from: F64, to: F64) -> Text {
  "{text} {from.round_to(1)}% +{(to - from).round_to(1)}%"
}

fn pieces(text_on: fn(Int) -> Text) -> List<Text> {
  runs(9, text_on).map(run => piece(run.text, places[run.start], places[run.end]))
}

fn side_of(leg: Int, handover: Point) -> Text {
  if leg < Int(handover) { "Seller" } else { "Buyer" }
}

fn reaches(policy: Policy, leg: Int) -> Bool {
  match policy.reach {
    :nowhere => false
    :port_to_port => 3 <= leg <= 5
    :door_to_port => leg <= 5
    :port_to_door => 3 <= leg
    :door_to_door => true
  }
}

// The widest policy that would pay whoever bears the risk, and the seller's if they're as wide.
fn cover_text(plan: Plan, leg: Int) -> Text {
  Shipment { seller_policy: sellers, buyer_policy: buyers, handover, .. } = plan.shipment
  is_buyers_risk = leg >= Int(handover.risk)
  by_seller = reaches(sellers, leg) and (not is_buyers_risk or plan.rule.required_cover is not none)
  by_buyer = reaches(buyers, leg) and is_buyers_risk
  if by_seller and sellers.clause == :all_risks { return "All risks (A), seller's policy" }
  if by_buyer and buyers.clause == :all_risks { return "All risks (A), buyer's policy" }
  if by_seller { return "Major accidents (C), seller's policy" }
  if by_buyer { "Major accidents (C), buyer's policy" } else { "Uninsured" }
}

// Whoever was last handed the bill, on or before this day.
fn holder_text(plan: Plan, day: Int) -> Text {
  crossing: Step = if plan.shipment.release == :paper { :couriered } else { :transferred }
  between: List<(Step, Text)> = if plan.shipment.payment is :collection | :credit {
    [(:sent, "Seller's bank"), (:forwarded, "On the way"), (crossing, "Buyer's bank")]
  } else {
    [(:sent, "On the way")]
  }

  var handings: List<(Step, Text)> = [(:bill, "Seller")]
  match plan.shipment.release {
    :waybill => handings = [(:waybill, "No original needed")]
    :telex => handings.push((:telex, "Surrendered"))
    :paper | :electronic => {
      handings.append(between)
      surrender: Step = if has_letter(plan) { :received } else { :delivery_order }
      handings.append([(:received, "Buyer"), (surrender, "Surrendered")])
    }
  }

  handings.last_where(handing => plan.days.day(handing.0) <= day)?.1 else "Not yet issued"
}

fn place_on(plan: Plan, day: Int) -> F64 {
  days = moves.map(step => plan.days.day(step))
  leg = days.find_last_where(it => it <= day) else return 0.0
  if leg == 9 { return 100.0 }
  places[leg]
    + (places[leg + 1] - places[leg]) * F64(day - days[leg]) / F64(days[leg + 1] - days[leg])
}

fn check_bands(tab: BrowserTab, plan: Plan) {
  handover = plan.shipment.handover
  expect band(tab, "Cost") == pieces(leg => "{side_of(leg, handover.cost)} pays")
  expect band(tab, "Risk") == pieces(leg => "{side_of(leg, handover.risk)}'s risk")
  expect band(tab, "Cover") == pieces(leg => cover_text(plan, leg))

  // A narrow piece has no room for words, so its color has to be right too.
  expect tab.texts(css("ol[aria-label=Cover] [data-tone=uninsured]"))
    == runs(9, leg => cover_text(plan, leg)).map(run => run.text).filter(it => it == "Uninsured")
  expect tab.texts(css(".solid [data-tone=seller]"))
    == tab.texts(css(".solid li")).filter(text => text.starts_with("Seller"))

  (unloaded, received) = (plan.days.day(:unloaded), plan.days.day(:received))
  spells = runs(unloaded, day => holder_text(plan, day))
  expect band(tab, "Papers")
    == spells.map(run => piece(run.text, place_on(plan, run.start), place_on(plan, run.end)))

  // The list goes on to a surrender that the band doesn't reach.
  goes_on = has_letter(plan) and received >= unloaded
  var listed = runs(if goes_on { received } else { unloaded }, day => holder_text(plan, day))
    .map(run => "{run.text}, {date_of(plan, run.start)} to {date_of(plan, run.end)}")
  if goes_on { listed.push("Surrendered, {date_of(plan, received)}") }
  expect tab.texts(css(".holders li")) == listed
  expect tab.texts(css(".ruler small")) == moves.map(step => date_of(plan, plan.days.day(step)))
}

fn loser_if_unpaid(plan: Plan) -> Text? {
  match (plan.shipment.payment, plan.shipment.release == :waybill or has_letter(plan)) {
    (:open_account, _) | (:collection, true) => "the seller"
    (:credit, true) => "the buyer's bank"
    else => none
  }
}

fn check_notices(tab: BrowserTab, plan: Plan) {
  said = tab.texts(css(".notices p"))
  gaps = runs(9, leg => {
    if cover_text(plan, leg) == "Uninsured" {
      side_of(leg, plan.shipment.handover.risk)
    } else {
      ""
    }
  }).filter(run => run.text != "")

  expect said.filter(it => it.starts_with("Uninsured")).map(it => Text(it.cut_text(" stands").0))
    == gaps.map(gap => {
      days =
        (plan.days.day(moves[gap.end]) - plan.days.day(moves[gap.start])).with_noun("day", "days")
      "Uninsured: {Point.all[gap.start].label} to {Point.all[gap.end].label}. For {days}, the {gap.text.lower_ascii()}"
    })

  papers: Step = match plan.shipment.release {
    :paper | :electronic => :received
    :telex => :telex
    :waybill => :waybill
  }

  late = plan.days.day(papers) - plan.days.day(:arrived)
  warning = "The papers would arrive {late.with_noun("day", "days")} after the cargo."
  loser = loser_if_unpaid(plan)
  var warnings = List<Text>()
  if late > 0 { warnings.push(warning) }
  if plan.shipment.sails_on is some(date)
      and plan.shipment.agreed_on.plus_days(plan.days.day(:on_board)) != date {
    day = date.day_number() - plan.shipment.agreed_on.day_number()
    warnings.push("The cargo can't make the sailing on {date_of(plan, day)} {date.year}.")
  }

  if loser is not none {
    warnings.push("The buyer can take the cargo without paying.")
  }

  expect tab.texts(css("[role=alert] b")) == warnings
  if loser is some(who) {
    expect tab.texts(css("[data-tone=unpaid] p"))[0]
      .replace(",", "")
      .ends_with(" so {who} stands to lose S${plan.shipment.value}.")
  }

  expect tab.is_visible("Papers late") == (late > 0)
}

fn check_stage(tab: BrowserTab, plan: Plan, leg: Leg) {
  tab.click(css(".legs button", text: leg.label))
  (at, handover) = (Int(leg), plan.shipment.handover)
  charges = plan.accounts.seller + plan.accounts.buyer
  paid = charges.filter(charge => charge.follows == :leg(leg)).sum(charge => charge.amount)
  (first, last) = (plan.days.day(moves[at]), plan.days.day(moves[at + 1]))
  holders = runs(last - first, day => holder_text(plan, first + day)).map(run => run.text)
  shown = tab.texts(css(".stage dd"))
  expect shown[0].replace(",", "") == "The {side_of(at, handover.cost).lower_ascii()} S${paid}"
  expect shown[1..]
    == ["The {side_of(at, handover.risk).lower_ascii()}", cover_text(plan, at), holders.join(" → ")]
}

// Each run takes some seconds in Chromium, so there's a fixed number of them.
test "the bands, the notices and the stage agree with a plain model, on any desk" {
  set_time_limit(240s)
  seed = each(0..6)
  show_each(seed, (tab, plan, _) => {
    check_bands(tab, plan)
    check_notices(tab, plan)
    check_stage(tab, plan, Leg.all[(seed + Int(plan.shipment.term)) % 9])
  })
}
