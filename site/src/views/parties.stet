// Each party's charges, and the documents that it has to obtain.
import fields
import icons { Icon }
import extra/data_table { column }
import ../rules/charges
import ../rules/journey { Party }
import ../rules/plan { Plan }
import ../rules/shipment { Sgd }
import ../words
import ./band { party_icon }

data ChargeRow { order: Int, name: Text, working: Text, follows: Text, amount: Sgd }

ChargeRow is fields.Fields

pub view Parties(plan: Plan) {
  <div class="parties">
    for party in Party.all {
      <article data-tone={party.name} aria-label={party.label}>
        <header>
          <h3><Icon name={party_icon(party)}/>"The {party.name} pays"</h3>
          <p class="total">{words.sgd(charges.total(plan.accounts.of(party)))}</p>
        </header>
        <Charges plan={plan} party={party}/>
        <h4>"The {party.name}'s documents"</h4>
        <Documents plan={plan} party={party}/>
      </article>
    }
  </div>
  <p class="muted">
    "Charges are on top of the price of the goods, and come from the desk's rules."
  </p>
}

fn charge_rows(plan: Plan, party: Party) -> List<ChargeRow> {
  var rows = List<ChargeRow>()
  for order, charge in plan.accounts.of(party) {
    rows.push(ChargeRow {
      order,
      name: charge.name,
      working: charge.working,
      follows: charge.follows.label(),
      amount: charge.amount,
    })
  }

  rows
}

// All the charges are on one page, since a printout can't be paged through.
view Charges(plan: Plan, party: Party) {
  var sort = ""
  live columns = [
    column("name", "Charge"),
    column("follows", "Goes with", sortable: false),
    column("amount", "S$", numeric: true),
  ]
  live rows = charge_rows(plan, party)
  live query = data_table.Query { sort: @sort, page_size: max(@rows.size, 1) }
  live table = data_table.table(
    @rows,
    row => "{row.order}",
    @columns,
    query: @query,
    on.query: @sort = value.sort,
  )

  <data_table.Table
    table={@table}
    label="The {party.name}'s charges"
    empty="The {party.name} has no charges."
    cards={false}
  >
    view cell(row, field) {
      match field {
        "name" => <span class="charge">{row.name}" "<small>{row.working}</small></span>
        "follows" => <small>{row.follows}</small>
        else => "{charges.money(row.amount)}"
      }
    }
  </data_table.Table>
}

view Documents(plan: Plan, party: Party) {
  <ol class="documents">
    for step in plan.documents(party) {
      <li>
        <Icon name={icons.file_text}/>
        <span><b>{step.label}</b>" "<small>{words.prerequisites(plan, step)}</small></span>" "
        <time>{words.date(plan, plan.days.day(step))}</time>
      </li>
    }
  </ol>
}
