// The same shipment under each of the eleven terms.
import fields
import extra/data_table { column }
import ../rules/changes { under_term }
import ../rules/charges
import ../rules/desk { Desk }
import ../rules/journey { Point }
import ../rules/plan { Plan }
import ../rules/shipment { Sgd }
import ../rules/terms { Term }
import ../state/quote
import ../state/store
import ../words
import ./scale

data Option { term: Term, cost: Point, risk: Point, seller: Sgd, buyer: Sgd, uninsured_days: Int }

Option is fields.Fields

// The row for the chosen term keeps the clerk's own handovers, so that it agrees with the strip.
fn option_for(term: Term, now: Plan, rules: Desk) -> Option {
  plan = if term == now.shipment.term {
    now
  } else {
    Plan(under_term(now.shipment, term, rules), rules)
  }

  gaps = plan.cover.filter(stretch => stretch.value == :uninsured)
  Option {
    term,
    cost: plan.shipment.handover.cost,
    risk: plan.shipment.handover.risk,
    seller: charges.total(plan.accounts.seller),
    buyer: charges.total(plan.accounts.buyer),
    uninsured_days: gaps.sum(gap => plan.days_between(gap.start, gap.end)),
  }
}

pub view Compare(plan: Plan) {
  live columns = [
    column("term", "Term"),
    column("cost", "Cost (above) and risk (below)", sortable: false),
    column("seller", "Seller pays", numeric: true),
    column("buyer", "Buyer pays", numeric: true),
    column("uninsured_days", "Uninsured", numeric: true),
  ]
  live options = Term.all.map(term => option_for(term, plan, store.rules))
  live table = data_table.table(@options, option => option.term.code, @columns)

  <data_table.Table table={@table} label="The terms compared" class="compare">
    view cell(option, field) {
      match field {
        "term" => <TermButton term={option.term} is_chosen={option.term == plan.shipment.term}/>
        "cost" => <MiniStrip cost={option.cost} risk={option.risk}/>
        "seller" => "{words.sgd(option.seller)}"
        "buyer" => "{words.sgd(option.buyer)}"
        else => "{words.days(option.uninsured_days)}"
      }
    }
  </data_table.Table>
}

view TermButton(term: Term, is_chosen: Bool) {
  <button
    class="plain row-link"
    aria-current={if is_chosen { "true" }}
    on.click={if not is_chosen { quote.choose_term(term) }}
  >
    <b>{term.code}</b>" "<small>{term.title}</small>
  </button>
}

view MiniStrip(cost: Point, risk: Point) {
  <div class="mini" role="img" aria-label="Cost passes: {cost.label}. Risk passes: {risk.label}.">
    <span><i style.width="{scale.at_point(cost)}%"></i></span>
    <span><i style.width="{scale.at_point(risk)}%"></i></span>
  </div>
}
