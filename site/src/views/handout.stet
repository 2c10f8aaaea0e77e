// Ways to give the explanation to a customer: as text for an email, or on paper.
import icons { Icon }
import widgets/toasts
import ../rules/advice
import ../rules/charges
import ../rules/journey { Party }
import ../rules/plan { Plan }
import ../state/quote
import ../state/store
import ../words
import ./notices

fn cover_lines(plan: Plan) -> List<Text> {
  ["", "How the cargo is insured:"]
    + plan.cover.map(it => "- {words.span(it.start, it.end)}: {words.cover(it.value)}")
}

fn holder_lines(plan: Plan) -> List<Text> {
  ["", "Who holds the papers:"]
    + plan.papers.map(spell => "- {spell.value.label}, {words.spell_dates(plan, spell)}")
}

fn party_lines(plan: Plan, party: Party) -> List<Text> {
  account = plan.accounts.of(party)
  ["", "The {party.name} pays {words.sgd(charges.total(account))}:"]
    + account.map(charge => "- {charge.name}: {words.sgd(charge.amount)}")
    + ["", "The {party.name}'s documents:"]
    + plan.documents(party).map(step => "- {step.label}: {words.date(plan, plan.days.day(step))}")
}

fn explanation(plan: Plan) -> Text {
  var lines: List<Text> = [
    "{words.contract(plan)} ({plan.shipment.term.title})",
    words.facts(plan),
    "",
    "{words.cost_sentence(plan)} {words.risk_sentence(plan)}",
    "",
  ]
  for notice in advice.notices(plan) {
    lines.push("- {notices.title(notice, plan)} {notices.detail(notice, plan)}")
  }

  lines.append(cover_lines(plan))
  lines.append(holder_lines(plan))
  for party in Party.all { lines.append(party_lines(plan, party)) }
  lines.join("\n")
}

action copy_explanation() {
  skip if running

  warning = if store.unreadable is none { "" } else { "{words.samples_warning}\n\n" }
  if await Clipboard.write(warning + explanation(quote.drawn_plan)) {
    toasts.show("Copied, and ready to paste into an email.", kind: :success)
  } else {
    toasts.show("This browser wouldn't copy it.", kind: :error)
  }
}

pub view HandoutButtons() {
  <div class="handout">
    <button class="small" on.click={copy_explanation()}>
      <Icon name={icons.copy_icon}/>"Copy the explanation"
    </button>
    <button class="small" on.click={Window.print()}><Icon name={icons.printer}/>"Print"</button>
  </div>
}
