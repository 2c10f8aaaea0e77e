import time
import ./advice { notices }
import ./sample { sample_desk }
import ./steps { Timings }

// The letter of indemnity frees the cargo, but leaves the papers as late as they were.
fn frees_by_letter(notice: Notice, was: Plan, now: Plan) -> Bool {
  notice is :papers_late(_)
    and now.shipment == Shipment { ..was.shipment, wants_letter: true }
    and now.days.day(:released) < was.days.day(:released)
}

test "each remedy makes its notice go away or change" (shipment: Shipment) {
  for notice in notices(Plan(shipment, sample_desk())) {
    for remedy in for_notice(notice, shipment, sample_desk()) {
      after = Plan(remedy.shipment, sample_desk())
      expect not notices(after).has(notice)
        or frees_by_letter(notice, Plan(shipment, sample_desk()), after)
    }
  }
}

// The desk's own handovers may not be standard either, so going back to them can leave the notice.
test "on any desk, each remedy deals with its notice or returns to the desk's handovers" (
  saved: Shipment,
  rule: terms.TermRule,
  is_unmoved: Bool,
) {
  var desk = sample_desk()
  desk.set_rule(saved.term, rule)
  handover = if is_unmoved { rule.handover } else { saved.handover }
  shipment = changes.with_handover_but_no_pick(saved, handover, desk)
  for notice in notices(Plan(shipment, desk)) {
    for remedy in for_notice(notice, shipment, desk) {
      has_returned = handover != rule.handover and remedy.shipment.handover == rule.handover
      expect not notices(Plan(remedy.shipment, desk)).has(notice)
        or (notice == :varied and has_returned)
        or frees_by_letter(notice, Plan(shipment, desk), Plan(remedy.shipment, desk))
    }
  }
}

test "an answer's button has the date and the risk of the shipment that it leads to" (
  drawn: Shipment,
  timings: Timings,
) {
  desk = Desk { ..sample_desk(), timings }
  for remedy in release_sooner_than_present_plan(Shipment { ..drawn, route_id: 2 }, desk) {
    after = Plan(remedy.shipment, desk)
    answer = if after.days.uses_letter {
      "Letter of indemnity"
    } else {
      after.shipment.release.label
    }

    risk = if notices(after).any(notice => notice is :unpaid(_)) { ", unpaid" } else { "" }
    expect remedy.label
      == "{answer}: cargo released {words.date(after, after.days.day(:released))}{risk}"
  }
}

fn misses_ship(shipment: Shipment, desk: Desk) -> Bool {
  notices(Plan(shipment, desk)).any(notice => notice is :sailing_missed(_))
}

// The sailing is close to the cargo's first day on board, so that a slow payment can lose it.
test "every button for late papers ends with just the warnings that pressing it would bring" (
  drawn: Shipment,
  timings: Timings,
  days_to_pay: u8,
) {
  var desk = Desk { ..sample_desk(), timings }
  expect desk.timings.set_days(:prepayment, days_to_pay)
  agreed_on = time.Date { year: 2027, month: 3, day: 1 }
  unbooked = Shipment { ..drawn, agreed_on, route_id: 2, sails_on: none }
  ready = Plan(unbooked, desk).days.day(:on_board)
  slack: Int? = each(none, some(-1), some(0), some(3))
  sails_on = if slack is some(days) { agreed_on.plus_days(ready + days) } else { none }
  now = Shipment { ..unbooked, sails_on }

  notice = notices(Plan(now, desk))[0]
  for remedy in for_notice(notice, now, desk) {
    var caveats = List<Text>()
    if notices(Plan(remedy.shipment, desk)).any(it => it is :unpaid(_)) { caveats.push("unpaid") }
    if slack is some(days) and days >= 0 and misses_ship(remedy.shipment, desk) {
      caveats.push("misses the ship")
    }

    outcome = remedy.label.cut_text(": ").1 else panic("a button gives its outcome")
    expect outcome.split_text(", ").list()[1..].map(part => Text(part)) == caveats
  }
}
