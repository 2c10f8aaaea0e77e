// Gives each step its day, counted from the day that the sale is agreed.
import ./journey { Leg, Point }
import ./route { Days, Route }
import ./shipment { Shipment }
import ./steps { Step, Timings }

// A step can start once all that it needs is done, and is itself done on `day`.
pub data Slot { start: Int, day: Int }

// There's a slot for every step, though one that doesn't happen only says when it would have.
pub type Schedule { slots: List<Slot>, pub readonly uses_letter: Bool }
  claim @slots.size == Step.all.size and are_within_limit(@slots)

// No two dates are further apart than this, by the claim on `time.days_between`.
const longest_wait = 7_000_000

// No step takes over a year, which keeps the dates and the daily fees far from overflowing.
spec fn are_within_limit(slots: [Slot]) -> Bool {
  every slot in slots { 0 <= slot.day <= longest_wait + 365 * slots.size }
}

pub fn Schedule.slot(self, step: Step) -> Slot { @slots[Int(step)] }

pub fn Schedule.day(self, step: Step) -> Int { @slots[Int(step)].day }

pub fn Schedule.day_at(self, point: Point) -> Int { @day(steps.step_at(point)) }

// The step isn't begun, let alone dated, until the earlier one is done.
pub spec fn Schedule.follows(self, step: Step, earlier: Step) -> Bool {
  @day(earlier) <= @slot(step).start <= @day(step)
}

pub fn waits_for(
  step: Step,
  earlier: Step,
  shipment: Shipment,
  uses_letter: Bool,
  timings: Timings,
) -> Bool {
  if step == :delivery_order and earlier == steps.accepted_paper(shipment, uses_letter) {
    return true
  }

  earlier.happens_in(shipment, uses_letter) and timings.needs(step, earlier)
}

fn days_taken(step: Step, route: Route, timings: Timings) -> Days {
  match step {
    :arrived => route.sea_days
    :couriered => route.courier_days
    else => timings.days_for(step)
  }
}

// Cargo that's booked on a sailing waits at the origin port, and is brought alongside just in time.
fn held_until(step: Step, shipment: Shipment, timings: Timings) -> Int {
  if step == :alongside and shipment.sailing_day() is some(sailing) {
    max(sailing - timings.days_for(:on_board) - timings.days_for(:alongside), 0)
  } else {
    0
  }
}

// The first day on which the step isn't held for the ship, and all that it waits for is done.
// `slots` has the steps above it.
fn first_start(
  step: Step,
  slots: [Slot],
  shipment: Shipment,
  uses_letter: Bool,
  timings: Timings,
) -> Int {
  proved require slots.size == Int(step) and are_within_limit(slots)
  claim 0 <= result <= longest_wait + 365 * slots.size
  claim every earlier: Step {
    if waits_for(step, earlier, shipment, uses_letter, timings) {
      slots[Int(earlier)].day <= result
    }
  }

  spec held = held_until(step, shipment, timings)
  claim result >= held
  claim result == held or any earlier: Step {
    waits_for(step, earlier, shipment, uses_letter, timings) and slots[Int(earlier)].day == result
  }

  var start = held_until(step, shipment, timings)
  for at, slot in slots {
    if waits_for(step, Step.all[at], shipment, uses_letter, timings) {
      start = max(start, slot.day)
    }
  }

  start
}

// Each step starts as soon as it's no longer held for the ship, or the day that a need is done.
pub spec fn Schedule.is_prompt(self, shipment: Shipment, timings: Timings) -> Bool {
  every step: Step {
    starts_promptly(step, @slots, shipment, @uses_letter, timings)
  }
}

spec fn starts_promptly(
  step: Step,
  slots: [Slot],
  shipment: Shipment,
  uses_letter: Bool,
  timings: Timings,
) -> Bool {
  (start, held) = (slots[Int(step)].start, held_until(step, shipment, timings))
  start == held
    or (start > held and any earlier: Step {
      waits_for(step, earlier, shipment, uses_letter, timings) and slots[Int(earlier)].day == start
    })
}

pub fn plan(shipment: Shipment, route: Route, timings: Timings) -> Schedule {
  // Nothing starts until every event and paper that it depends on is done.
  claim every step: Step {
    every earlier: Step {
      if waits_for(step, earlier, shipment, result.uses_letter, timings) {
        result.day(earlier) <= result.slot(step).start
      }
    }
  }

  claim every step: Step {
    result.slot(step).start >= 0
      and result.day(step) == result.slot(step).start + days_taken(step, route, timings)
  }

  claim result.is_prompt(shipment, timings)

  // The letter is used only if it would be dated before the buyer has the papers.
  claim result.uses_letter
    == (shipment.may_use_letter() and result.day(:indemnity) < result.day(:received))

  var slots = List<Slot>(), uses_letter = false
  for at, step in Step.all {
    invariant slots.size == at and are_within_limit(slots)
    invariant uses_letter
      == (at > Int(Step.indemnity)
        and shipment.may_use_letter()
        and slots[Int(Step.indemnity)].day < slots[Int(Step.received)].day)
    invariant every done: Step {
      every earlier: Step {
        if Int(done) < at and waits_for(done, earlier, shipment, uses_letter, timings) {
          slots[Int(earlier)].day <= slots[Int(done)].start
        }
      }
    }

    invariant every done: Step {
      if Int(done) < at { starts_promptly(done, slots, shipment, uses_letter, timings) }
    }

    start = first_start(step, slots, shipment, uses_letter, timings)
    day = start + days_taken(step, route, timings)
    slots.push(Slot { start, day })
    if step == :indemnity {
      uses_letter = shipment.may_use_letter() and day < slots[Int(Step.received)].day
    }
  }

  Schedule { slots, uses_letter }
}

// What `is_prompt` says of one step, for proofs that can't see the slots.
pub proof fn has_a_reason_to_wait(
  days: Schedule,
  shipment: Shipment,
  timings: Timings,
  step: Step,
) {
  require days.is_prompt(shipment, timings)
  claim days.slot(step).start >= held_until(step, shipment, timings)
  claim days.slot(step).start == held_until(step, shipment, timings) or any earlier: Step {
    waits_for(step, earlier, shipment, days.uses_letter, timings)
      and days.day(earlier) == days.slot(step).start
  }
}

// A step moves with what it waits for. A need that's done by Alongside and stays put doesn't count.
pub proof fn start_follows_needs(
  plain: Schedule,
  booked: Schedule,
  shipment: Shipment,
  timings: Timings,
  step: Step,
  moved: Int,
) {
  spec unbooked = Shipment { ..shipment, sails_on: none }

  require plain.is_prompt(unbooked, timings) and booked.is_prompt(shipment, timings)
  require Int(step) <= Int(Step.indemnity) or booked.uses_letter == plain.uses_letter
  require moved >= 0 and (moved == 0 or booked.slot(step).start >= plain.day(:alongside) + moved)
  require every earlier: Step {
    if waits_for(step, earlier, shipment, plain.uses_letter, timings) {
      plain.day(earlier) <= plain.slot(step).start
        and booked.day(earlier) <= booked.slot(step).start
        and (booked.day(earlier) == plain.day(earlier) + moved
          or (booked.day(earlier) == plain.day(earlier)
            and plain.day(earlier) <= plain.day(:alongside)))
    }
  }

  claim booked.slot(step).start
    == max(plain.slot(step).start + moved, held_until(step, shipment, timings))

  has_a_reason_to_wait(plain, unbooked, timings, step)   // So it moves at least that far.
  has_a_reason_to_wait(booked, shipment, timings, step)  // And no further.
}

// Whatever a desk does to its rules, it can't plan any of these.
pub proof fn nothing_is_backdated(shipment: Shipment, route: Route, timings: Timings) {
  spec days = plan(shipment, route, timings)

  // A bill or a waybill for cargo that isn't on board, or a ship that takes cargo with no permit.
  spec issued = days.day(if shipment.release == :waybill { :waybill } else { :bill })
  claim days.day(:export_permit) <= days.day(:on_board) <= issued

  // Cargo that leaves the terminal before the carrier has its paper, or before customs allows it.
  claim issued <= days.day(:received)
  spec accepted = if days.uses_letter { days.day(:indemnity) } else { days.papers_day(shipment) }
  claim issued <= accepted < days.day(:released)
  claim days.day(:import_permit) < days.day(:released)

  // A buyer who gets the papers from a bank without paying.
  claim if shipment.payment.goes_through_banks() { days.day(:paid) <= days.day(:received) }

  // Cargo that finishes a leg before it has begun it.
  claim every leg: Leg { days.day_at(leg.start) < days.day_at(leg.end) }
}

// The day that the papers reach the buyer, or that of the document which replaces them.
pub fn Schedule.papers_day(self, shipment: Shipment) -> Int {
  claim result == match shipment.release {
    :paper | :electronic => @day(:received)
    :telex => @day(:telex)
    :waybill => @day(:waybill)
  }

  @day(steps.papers_step(shipment.release))
}

// How many days after the ship the papers come. It's negative if they get there first.
pub fn Schedule.days_late(self, shipment: Shipment) -> Int {
  @papers_day(shipment) - @day(:arrived)
}

pub fn Schedule.are_papers_late(self, shipment: Shipment) -> Bool {
  claim result == (@papers_day(shipment) > @day(:arrived))

  @days_late(shipment) > 0
}

// The days that cargo which has arrived sits with nothing to wait for but paperwork. Only the last
// of these waits is built in, but a desk can add the others.
pub data Holdup { on_ship: Int, before_unpacking: Int, before_release: Int }

pub fn Schedule.holdup(self, shipment: Shipment) -> Holdup {
  is_shared = shipment.load == :shared
  Holdup {
    on_ship: @slot(:landed).start - @day(:arrived),
    before_unpacking: if is_shared { @slot(:unpacked).start - @day(:landed) } else { 0 },
    before_release: @slot(:released).start - @day(if is_shared { :unpacked } else { :landed }),
  }
}

pub fn Schedule.days_held(self, shipment: Shipment) -> Int {
  held = @holdup(shipment)
  held.on_ship + held.before_unpacking + held.before_release
}

// From the ship's arrival to the release, each day is spent handling the cargo or is counted as
// held. So nobody is told that there's no holdup while the cargo sits somewhere.
pub proof fn every_idle_day_is_counted(shipment: Shipment, route: Route, timings: Timings) {
  spec days = plan(shipment, route, timings)
  spec unpacking = if shipment.load == :shared { timings.days_for(:unpacked) } else { 0 }
  spec handling = timings.days_for(:landed) + unpacking + timings.days_for(:released)
  claim days.days_held(shipment) == days.day(:released) - days.day(:arrived) - handling
}
