// What a sailing date does to a plan, said by comparing it with the plan that has no such date.
import time
import ./advice { notices }
import ./desk { Desk }
import ./plan { Plan }
import ./route { Route }
import ./schedule { Schedule, waits_for }
import ./shipment { Shipment }
import ./steps { Step, Timings }

// With no sailing date, a step starts at the sale or on the day that something it needs is done.
pub proof fn nothing_waits_without_a_sailing(shipment: Shipment, desk: Desk, step: Step) {
  spec days = Plan(shipment, desk).days
  claim shipment.sails_on is not none or days.slot(step).start == 0 or any earlier: Step {
    waits_for(step, earlier, shipment, days.uses_letter, desk.timings)
      and days.day(earlier) == days.slot(step).start
  }

  schedule.has_a_reason_to_wait(days, shipment, desk.timings, step)
}

// Every step that happens leads up to Alongside or follows from it, so no wait can go around it.
proof fn all_goes_through_alongside(shipment: Shipment, route: Route, timings: Timings) {
  spec days = schedule.plan(shipment, route, timings)
  claim every step: Step {
    if Int(step) < Int(Step.alongside) and step.happens_in(shipment, days.uses_letter) {
      days.day(step) <= days.day(:alongside)
    }
  }

  claim every step: Step {
    if Int(step) > Int(Step.alongside) and (step != :telex or shipment.release == :telex) {
      days.slot(step).start >= days.day(:alongside)
    }
  }

  claim days.slot(:on_board).start == days.day(:alongside)
}

// Of the first `count` steps, those before Alongside stay put, and the rest are `wait` days later.
// A telex release that doesn't happen may have nothing to wait for, so it's left out.
spec fn have_moved(
  plain: Schedule,
  booked: Schedule,
  shipment: Shipment,
  wait: Int,
  count: Int,
) -> Bool {
  every step: Step {
    if Int(step) < count and (step != :telex or shipment.release == :telex) {
      booked.day(step) == plain.day(step) + if Int(step) < Int(Step.alongside) { 0 } else { wait }
    }
  }
}

proof fn later_step_moves(
  shipment: Shipment,
  route: Route,
  timings: Timings,
  step: Step,
  wait: Int,
) {
  spec unbooked = Shipment { ..shipment, sails_on: none }
  spec plain = schedule.plan(unbooked, route, timings)
  spec booked = schedule.plan(shipment, route, timings)

  require Int(step) > Int(Step.alongside) and (step != :telex or shipment.release == :telex)
  require wait >= 0 and have_moved(plain, booked, shipment, wait, Int(step))

  claim booked.day(step) == plain.day(step) + wait

  all_goes_through_alongside(shipment, route, timings)
  all_goes_through_alongside(unbooked, route, timings)
  prove Int(step) <= Int(Step.indemnity) or booked.uses_letter == plain.uses_letter
  prove every earlier: Step {
    if waits_for(step, earlier, shipment, plain.uses_letter, timings) {
      Int(earlier) < Int(step)
        and earlier.happens_in(unbooked, plain.uses_letter)
        and (earlier != :telex or shipment.release == :telex)
        and waits_for(step, earlier, unbooked, plain.uses_letter, timings)
        and waits_for(step, earlier, shipment, booked.uses_letter, timings)
    }
  }

  schedule.start_follows_needs(plain, booked, shipment, timings, step, wait)
}

proof fn moves_alike(shipment: Shipment, route: Route, timings: Timings, count: Int) {
  require 0 <= count <= Step.all.size

  spec unbooked = Shipment { ..shipment, sails_on: none }
  spec plain = schedule.plan(unbooked, route, timings)
  spec booked = schedule.plan(shipment, route, timings)
  spec wait = max((shipment.sailing_day() else 0) - plain.day(:on_board), 0)
  claim have_moved(plain, booked, shipment, wait, count)

  if count > 0 {
    moves_alike(shipment, route, timings, count - 1)
    spec last = Step.all[count - 1]
    if Int(last) <= Int(Step.alongside) {
      all_goes_through_alongside(unbooked, route, timings)
      schedule.start_follows_needs(plain, booked, shipment, timings, last, 0)
    } else if last != :telex or shipment.release == :telex {
      later_step_moves(shipment, route, timings, last, wait)
    }
  }
}

pub proof fn the_cargo_waits_for_its_ship(shipment: Shipment, date: time.Date, desk: Desk) {
  spec plain = Plan(Shipment { ..shipment, sails_on: none }, desk)
  spec booked = Plan(Shipment { ..shipment, sails_on: date }, desk)
  spec sailing = time.days_between(shipment.agreed_on, date)
  spec wait = max(sailing - plain.days.day(:on_board), 0)

  // The steps before Alongside keep their dates, and the rest all move by the wait.
  claim every step: Step { booked.has(step) == plain.has(step) }
  claim every step: Step {
    if plain.has(step) {
      booked.days.day(step)
        == plain.days.day(step) + if Int(step) < Int(Step.alongside) { 0 } else { wait }
    }
  }

  // The wait adds no charge, and changes none.
  claim booked.accounts == plain.accounts

  // A customer is never given another ship's dates without being told, nor told so needlessly.
  spec is_told = notices(booked).has(:sailing_missed(sailing))
  claim is_told == (booked.days.day(:on_board) != sailing)
  claim is_told == (sailing < plain.days.day(:on_board))

  moves_alike(booked.shipment, booked.route, desk.timings, Step.all.size)
}

// The cargo does its waiting before it's brought alongside, whatever waits the desk has added.
pub proof fn nothing_waits_alongside(shipment: Shipment, desk: Desk) {
  spec days = Plan(shipment, desk).days
  claim days.day(:alongside) == days.day(:on_board) - desk.timings.days_for(:on_board)

  all_goes_through_alongside(shipment, desk.route(shipment.route_id), desk.timings)
}
