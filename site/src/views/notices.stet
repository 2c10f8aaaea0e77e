// The warnings under the strip, each with the changes that would help.
import icons { Icon }
import ../rules/advice { Creditor, Gap, Notice }
import ../rules/journey { Leg, Party }
import ../rules/plan { Plan }
import ../rules/remedies
import ../rules/steps { Step }
import ../rules/terms
import ../state/store
import ../words

pub view Notices(plan: Plan) {
  <ul class="sheet notices" aria-label="Things to point out" tabindex="-1">
    for notice in advice.notices(plan) key title(notice, plan) {
      (tone, icon) = look(notice)
      is_urgent = notice is :papers_late(_) | :sailing_missed(_) | :unpaid(_)
      <li data-tone={tone} class.urgent={is_urgent}>
        <Icon name={icon}/>
        <p role={if is_urgent { "alert" }}>
          <b>{title(notice, plan)}</b>" "<span>{detail(notice, plan)}</span>
        </p>
        <div class="remedies">
          for remedy in remedies.for_notice(notice, plan.shipment, store.rules) key remedy.label {
            <button class="small" on.click={store.choose(remedy.shipment)}>{remedy.label}</button>
          }
        </div>
      </li>
    }
  </ul>
}

table look(notice: Notice) -> (Literal, icons.Drawing) {
  :papers_late(_) or :cargo_held(_) => ("late", icons.clock_alert)
  :papers_in_time(_)                => ("in_time", icons.circle_check)
  :sailing_missed(_)                => ("late", icons.calendar_x)
  :uninsured(_) or :duty_unmet(_)   => ("uninsured", icons.shield_off)
  :unpaid(_)                        => ("unpaid", icons.banknote_x)
  :unpriced(_)                      => ("note", icons.tag)
  :varied                           => ("note", icons.pen_line)
  :better_for_containers(_)         => ("note", icons.lightbulb)
}

pub fn title(notice: Notice, plan: Plan) -> Text {
  code = plan.shipment.term.code
  match notice {
    :papers_late(days) => "The papers would arrive {words.days(days)} after the cargo."
    :papers_in_time(0) => "The papers arrive on the same day as the cargo."
    :papers_in_time(days) => "The papers arrive {words.days(days)} before the cargo."
    :sailing_missed(day) => "The cargo can't make the sailing on {words.date_with_year(plan, day)}."
    :cargo_held(days) => "The cargo waits {words.days(days)} to be released."
    :unpaid(_) => "The buyer can take the cargo without paying."
    :unpriced(answer) => "{answer.label} isn't priced."
    :varied => "These handovers aren't standard {code}."
    :duty_unmet(_) => "The seller's policy falls short of {code}."
    :uninsured(gap) => "Uninsured: {words.span(gap.start, gap.end)}."
    :better_for_containers(term) => "{term.code} suits a container better."
  }
}

pub fn detail(notice: Notice, plan: Plan) -> Text {
  match notice {
    :papers_late(_) => "{race(plan)} {holdup(plan)}{daily_fees(plan)}{liability(plan)}"
    :papers_in_time(_) => race(plan)
    :sailing_missed(_) => earliest_sailing(plan)
    :cargo_held(_) => waits(plan)
    :unpaid(creditor) => credit_risk(creditor, plan)
    :unpriced(_) => "The desk's rules have no charge for it, so the totals leave it out."
    :varied => other_terms(plan)
    :duty_unmet(clause) => "It has to run from where the risk passes to where the cost does, on at least clauses {clause.letter}."
    :uninsured(gap) => exposure(gap, plan)
    :better_for_containers(_) => "Under {plan.shipment.term.code}, the seller still bears the risk after handing the cargo in at the depot."
  }
}

fn race(plan: Plan) -> Text {
  ship = words.date(plan, plan.days.day(:arrived))
  papers = match plan.shipment.release {
    :paper | :electronic => "the buyer has the bill of lading"
    :telex => "the telex release is sent"
    :waybill => "the sea waybill is issued"
  }

  "The ship is in on {ship}, and {papers} on {words.date(plan, plan.days.papers_day(plan.shipment))}."
}

fn earliest_sailing(plan: Plan) -> Text {
  ready = words.date_with_year(plan, plan.days.day(:on_board))
  "It can't be on board until {ready}, so the dates here are for a ship that sails then."
}

fn holdup(plan: Plan) -> Text {
  held = plan.days.days_held(plan.shipment)
  if held == 0 and plan.days.uses_letter { return "The cargo's release isn't held up." }
  if held == 0 {
    return "That's still soon enough not to hold up its release."
  }

  days_on_ship = plan.days.holdup(plan.shipment).on_ship
  afloat = plan.shipment.handover.risk_bearer(:lifting_off)
  ashore = plan.shipment.handover.risk_bearer(:arrival_port)
  first = if days_on_ship > 0 { afloat } else { ashore }
  last = if days_on_ship < held { ashore } else { afloat }
  then = if last == first { "" } else { " and then the {last.name}'s" }
  "The cargo sits for {words.days(held)}, at the {first.name}'s risk{then}."
}

fn daily_fees(plan: Plan) -> Text {
  shares = Party.all
    .filter(party => plan.daily_fees(party) > 0)
    .map(party => "{words.sgd(plan.daily_fees(party))} for the {party.name}")
  if shares.is_empty() { "" } else { " Daily fees come to {shares.join(" and ")}." }
}

fn liability(plan: Plan) -> Text {
  if not plan.days.uses_letter { return "" }
  until = words.date(plan, plan.days.day(:received))
  " Under the letter of indemnity, the buyer answers to the carrier until {until}."
}

fn waits(plan: Plan) -> Text {
  held = plan.days.holdup(plan.shipment)
  cleared = max(plan.days.day(:import_permit), plan.days.day(:delivery_order))
  last_reason = if cleared == plan.days.slot(:released).start {
    "The import permit and the delivery order aren't both ready"
  } else {
    "The desk's rules hold it"
  }

  reasons: List<(Int, Text, Step)> = [
    (held.on_ship, "It can't be lifted off", :landed),
    (held.before_unpacking, "It can't be unpacked", :unpacked),
    (held.before_release, last_reason, :released),
  ]
  reasons
    .filter(((days, _, _)) => days > 0)
    .map(((_, reason, step)) => "{reason} until {words.date(plan, plan.days.slot(step).start)}.")
    .join(" ")
}

fn credit_risk(creditor: Creditor, plan: Plan) -> Text {
  cause = if plan.shipment.payment == :open_account {
    "It's sold on open account"
  } else if plan.days.uses_letter {
    "It's released against the letter of indemnity"
  } else {
    "A sea waybill gives the banks no hold on it"
  }

  "{cause}, so {creditor.phrase} stands to lose {words.sgd(plan.shipment.value)}."
}

fn other_terms(plan: Plan) -> Text {
  codes = terms.matching(plan.shipment.handover).map(term => term.code)
  if codes.is_empty() {
    return "No standard term has them, so the contract has to spell them out."
  }

  "They fit {codes.join(" or ")}."
}

fn exposure(gap: Gap, plan: Plan) -> Text {
  days = plan.days_between(gap.start, gap.end)
  loss =
    "For {words.days(days)}, the {gap.party.name} stands to lose {words.sgd(plan.shipment.value)}."
  other = gap.party.other()
  has_idle_policy =
    Leg.all[gap.start..gap.end].any(leg => plan.insurance.policy_of(other).runs_over(leg))
  if has_idle_policy {
    "{loss} The {other.name}'s policy won't pay the {gap.party.name}."
  } else {
    loss
  }
}
