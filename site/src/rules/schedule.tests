import time

const sample = Shipment { agreed_on: time.Date { year: 2027, month: 3, day: 1 } }

fn route_of(sea_days: Int, courier_days: Days) -> Route {
  Route {
    id: 1,
    origin: "Here",
    destination: "There",
    sea_days,
    courier_days,
    per_container: 0,
    per_cubic_meter: 0,
    import_tax: 0,
  }
}

test "on a long voyage, the papers wait for the ship" {
  days = plan(sample, route_of(26, 3), Timings())
  expect Point.all.map(point => days.day_at(point)) == [4, 5, 6, 8, 9, 35, 36, 37, 38, 39]
  expect (days.day(:bill), days.day(:sent), days.day(:received)) == (11, 13, 23)
  expect days.days_late(sample) == -12 and days.days_held(sample) == 0
}

test "on a short one, the cargo waits for the papers" {
  days = plan(sample, route_of(2, 1), Timings())
  expect (days.day(:arrived), days.day(:received), days.day(:released)) == (11, 21, 23)
  expect days.days_late(sample) == 10 and days.days_held(sample) == 10
}

test "papers that come on the ship's own day aren't late" {
  expect not plan(sample, route_of(14, 3), Timings()).are_papers_late(sample)
  expect plan(sample, route_of(13, 3), Timings()).are_papers_late(sample)
}

test "a wait that the desk adds moves the step and all that follows it" {
  var timings = Timings()
  timings.set_waits(:booking, [Step.credit, Step.bill])
  days = plan(sample, route_of(26, 3), timings)
  expect (days.day(:booking), days.day(:seller_cover), days.day(:collected)) == (5, 6, 7)
}

test "the cargo can't be told to move in no time" {
  var timings = Timings()
  expect not timings.set_days(:on_board, 0) and timings.days_for(:on_board) == 1
  expect timings.set_days(:bill, 0) and timings.days_for(:bill) == 0
}

test "no step starts later than it has to" (shipment: Shipment, route: Route, timings: Timings) {
  days = plan(shipment, route, timings)
  ready = plan(Shipment { ..shipment, sails_on: none }, route, timings).day(:on_board)
  days_early = max((shipment.sailing_day() else ready) - ready, 0)
  for step in Step.all {
    needed =
      Step.all.filter(earlier => waits_for(step, earlier, shipment, days.uses_letter, timings))
    wait = if step == :alongside { days_early } else { 0 }
    expect days.slot(step).start == (needed.map(earlier => days.day(earlier)).max() else 0) + wait
  }
}

test "the desk's days change just that step's length, unless it goes by the route" {
  changed = each(Step.all)
  var timings = Timings()
  expect timings.set_days(changed, 40)
  days = plan(sample, route_of(26, 7), timings)
  for step in Step.all {
    expect days.day(step) - days.slot(step).start == match step {
      :arrived => 26
      :couriered => 7
      else => if step == changed { 40 } else { step.usual_days }
    }
  }
}

test "the cargo isn't collected until it's paid for, or the credit is open, and it's insured" {
  insured = Shipment { ..sample, buyer_policy: sample.seller_policy }
  prepaid = Shipment { ..insured, payment: :advance }
  for (step, shipment) in [
    (Step.prepayment, prepaid),
    (Step.credit, insured),
    (Step.seller_cover, insured),
    (Step.buyer_cover, insured),
  ] {
    var timings = Timings()
    expect timings.set_days(step, 30)
    days = plan(shipment, route_of(26, 3), timings)
    expect days.day(:collected) == days.day(step) + 1
  }
}

test "a shared container takes two days longer at each end, which isn't a holdup" {
  shared = Shipment { ..sample, load: :shared }
  days = plan(shared, route_of(26, 3), Timings())
  expect Point.all.map(point => days.day_at(point)) == [4, 5, 6, 10, 11, 37, 38, 41, 42, 43]
  expect days.days_held(shared) == 0
}

test "a collection goes through the banks without their checks" {
  expect plan(Shipment { ..sample, payment: :collection }, route_of(26, 3), Timings())
      .day(:received)
    == 18
}

fn sailing_in(days: Int) -> Shipment {
  Shipment { ..sample, sails_on: sample.agreed_on.plus_days(days) }
}

test "the cargo waits for its ship before it's brought alongside" {
  days = plan(sailing_in(17), route_of(26, 3), Timings())
  expect Point.all.map(point => days.day_at(point)) == [4, 5, 6, 16, 17, 43, 44, 45, 46, 47]
  expect days.slot(:alongside) == Slot { start: 14, day: 16 }
  expect days.days_held(sailing_in(17)) == 0
}

test "Alongside comes before the sailing by the days that the desk gives On board" {
  var timings = Timings()
  expect timings.set_days(:on_board, 4)
  days = plan(sailing_in(17), route_of(26, 3), timings)
  expect (days.day(:at_depot), days.day(:alongside), days.day(:on_board)) == (6, 13, 17)
}

test "a sailing on or before the first day that the cargo could be on board moves nothing" {
  sailing = each(-400, -1, 0, 8, 9)
  expect plan(sailing_in(sailing), route_of(26, 3), Timings())
    == plan(sample, route_of(26, 3), Timings())
  expect plan(sailing_in(10), route_of(26, 3), Timings()).day(:on_board) == 10
}
