// Reads the tabs' lists and the copied explanation back for drawn shipments. The plan's accounts
// and dates are proved, so this checks that all of them are shown, and in the right place.
import test_tabs { BrowserTab, css }
import ../drawn { date_of, has_letter, show_each }
import ../rules/changes { under_term }
import ../rules/desk { Desk }
import ../rules/journey { Leg, Party, Point }
import ../rules/steps { Step }
import ../rules/terms { Term }

with test_tabs

// What a target shows, without the commas that group an amount's digits.
fn figures(tab: BrowserTab, selector: Str) -> List<Text> {
  tab.texts(css(selector)).map(text => text.replace(",", ""))
}

fn total_of(plan: Plan, party: Party) -> Text {
  "S${plan.accounts.of(party).sum(charge => charge.amount)}"
}

fn by_date(plan: Plan, steps: [Step]) -> List<Step> {
  steps.sorted_by(step => (plan.days.day(step), Int(step)))
}

// A plain model of who gets each document. A carrier's paper goes to whoever pays for that leg.
fn documents_of(plan: Plan, party: Party) -> List<Step> {
  shipment = plan.shipment
  is_seller = party == :seller
  cost = Int(shipment.handover.cost)
  duties: List<(Step, Bool)> = [
    (:invoice, is_seller),
    (:packing_list, is_seller),
    (:bill, is_seller and shipment.release != :waybill),
    (:waybill, is_seller and shipment.release == :waybill),
    (:telex, is_seller and shipment.release == :telex),
    (:origin_proof, is_seller),
    (:seller_cover, is_seller and shipment.seller_policy.reach != :nowhere),
    (:buyer_cover, not is_seller and shipment.buyer_policy.reach != :nowhere),
    (:prepayment, not is_seller and shipment.payment == :advance),
    (:credit, not is_seller and shipment.payment == :credit),
    (:indemnity, not is_seller and has_letter(plan)),
    (:delivery_order, not is_seller),
    (:export_permit, party == plan.rule.exporter),
    (:weighing, party == plan.rule.exporter and shipment.load == :full),
    (:import_permit, party == plan.rule.importer),
    (:receipt, is_seller == (cost >= Int(Point.depot)) and shipment.load == :shared),
    (:booking, is_seller == (cost >= Int(Point.arrived))),
    (:arrival_notice, is_seller == (cost >= Int(Point.released))),
  ]
  by_date(plan, duties.filter(duty => duty.1).map(duty => duty.0))
}

// The delivery order needs the buyer to have the bill, unless another paper is there to replace it.
fn is_needed(plan: Plan, step: Step, earlier: Step) -> Bool {
  is_replaced = plan.shipment.release is not :paper | :electronic or has_letter(plan)
  if (step, earlier) == (Step.delivery_order, Step.received) and not is_replaced { return true }
  replaces_it = step == :delivery_order and earlier is :waybill | :telex | :indemnity
  plan.has(earlier) and (replaces_it or plan.timings.needs(step, earlier))
}

fn check_party(tab: BrowserTab, plan: Plan, party: Party) {
  card = "article[aria-label={party.label}]"
  account = plan.accounts.of(party)
  expect tab.texts(css("{card} .charge"))
    == account.map(it => Text("{it.name} {it.working}".trim()))
  if not account.is_empty() {
    expect figures(tab, "{card} tbody td:last-child") == account.map(charge => "{charge.amount}")
  }

  expect figures(tab, "{card} .total") == [total_of(plan, party)]

  expect tab.texts(css("{card} .documents li")) == documents_of(plan, party).map(step => {
    needs = Step.all.filter(it => is_needed(plan, step, it))
    after = if needs.is_empty() {
      "Once the sale is agreed"
    } else {
      "After: {needs.map(it => it.label).join(", ")}"
    }

    "{step.label} {after} {date_of(plan, plan.days.day(step))}"
  })
}

fn check_timeline(tab: BrowserTab, plan: Plan) {
  steps = by_date(plan, Step.all.filter(step => plan.has(step)))
  expect tab.texts(css(".chart li"))
    == steps.map(step => "{step.label} {date_of(plan, plan.days.day(step))}")
  for party in Party.all {
    expect tab.texts(css(".chart [data-tone={party.name}] .name"))
      == documents_of(plan, party).map(step => Text(step.label))
  }
}

fn check_comparison(tab: BrowserTab, now: Plan, desk: Desk) {
  plans = Term.all.map(term => {
    if term == now.shipment.term { now } else { Plan(under_term(now.shipment, term, desk), desk) }
  })

  expect figures(tab, ".compare td:nth-child(3)") == plans.map(plan => total_of(plan, :seller))
  expect figures(tab, ".compare td:nth-child(4)") == plans.map(plan => total_of(plan, :buyer))
  expect tab.texts(css(".compare td:nth-child(5)")) == plans.map(plan => {
    bare = Leg.all.filter(leg => plan.insurance.cover_on(leg, plan.shipment.handover) == :uninsured)
    bare
      .sum(leg => plan.days.day_at(leg.end) - plan.days.day_at(leg.start))
      .with_noun("day", "days")
  })
}

// Each piece of the cover band has a tip that gives its words and then its two points.
fn cover_lines(tab: BrowserTab) -> List<Text> {
  pieces = "ol[aria-label=Cover] li"
  List.filled_by(tab.count(css(pieces)), at => {
    tip = tab.attribute(css("{pieces}:nth-of-type({at + 1})"), "data-tip")
      else panic("it has a tip")
    (cover, points) = tip.cut_text(": ")
    "- {points else panic("it has points")}: {cover}".replace(",", "")
  })
}

// After its opening lines, the email has each notice, each stretch of cover and each holder of the
// papers that the page has, and then both parties' lists.
fn check_explanation(tab: BrowserTab, plan: Plan) {
  var lines = figures(tab, ".notices p").map(notice => "- {notice}")
  lines.append(["", "How the cargo is insured:"])
  lines.append(cover_lines(tab))
  lines.append(["", "Who holds the papers:"])
  lines.append(figures(tab, ".holders li").map(holder => "- {holder}"))
  for party in Party.all {
    lines.append(["", "The {party.name} pays {total_of(plan, party)}:"])
    lines.append(plan.accounts.of(party).map(charge => "- {charge.name}: S${charge.amount}"))
    lines.append(["", "The {party.name}'s documents:"])
    for step in documents_of(plan, party) {
      lines.push("- {step.label}: {date_of(plan, plan.days.day(step))}")
    }
  }

  tab.click("Copy the explanation")
  copied = (tab.copied() else "").replace(",", "")
  expect copied.lines()[5..].join("\n") == lines.join("\n")
}

// Each run takes some seconds in Chromium, so there's a fixed number of them.
test "each party's charges and documents are all listed, on the page and in the email" {
  set_time_limit(240s)
  show_each(each(10..14), (tab, plan, _) => {
    for party in Party.all { check_party(tab, plan, party) }
    check_explanation(tab, plan)
  })
}

test "the timeline and the comparison follow the shipment, on any desk" {
  set_time_limit(240s)
  show_each(each(20..22), (tab, plan, desk) => {
    tab.click("Timeline")
    check_timeline(tab, plan)
    tab.click("Compare terms")
    check_comparison(tab, plan, desk)
  })
}
