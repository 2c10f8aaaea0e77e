// The desk's fees, and its rates for insurance and storage.
import icons { Icon }
import extra/data_table { column }
import ../rules/route { Percent }
import ../rules/tariff { Basis, Condition, Fee, all_follows }
import ../state/edits { edit_rules }
import ../state/store

// A page has room for all the sample charges, and for some of the desk's own.
const first_page = data_table.Query { page_size: 50 }

pub view FeeRules() {
  var query = first_page
  live columns = [
    ("name", "Charge"), ("condition", "When"), ("follows", "Goes with"), ("price", "S$"),
    ("basis", "For each"),
  ].map(((field, label)) => column(field, label, sortable: false))
    + [data_table.actions_column("Remove")]
  live table = data_table.table(
    store.rules.tariff.fees,
    fee => "{fee.id}",
    @columns,
    query: @query,
    on.query: @query = value,
  )

  fn add_fee() {
    edit_rules(it => it.tariff.add_fee())
    @table.show(@query.with_page(1))
  }

  <div class="row">
    <p class="muted">
      "A charge goes with one thing, such as a leg, and falls on the party that has that thing."
    </p>
    <button on.click={add_fee()}><Icon name={icons.plus}/>"Add a charge"</button>
  </div>
  <data_table.Table
    table={@table}
    label="The desk's charges"
    empty="There are none, so only freight, tax and insurance are charged."
  >
    view cell(fee, field) { <FeeCell fee={fee} field={field}/> }
  </data_table.Table>
  if @table.page_count > 1 { <data_table.Footer table={@table}/> }
}

view FeeCell(fee: Fee, field: Str) {
  fn save(changed: Fee) { edit_rules(it => it.tariff.set_fee(changed)) }

  match field {
    "name" => <input
      aria-label="{fee.name}: name"
      style.min-width="12rem"
      value={fee.name}
      on.change={save(Fee { ..fee, name: value })}
    />
    "condition" => <select
      aria-label="{fee.name}: when"
      value={fee.condition}
      on.change={save(Fee { ..fee, condition: value })}
    >
      for condition in Condition.all {
        <option value={condition.name}>{condition.label}</option>
      }
    </select>
    "follows" => <select
      aria-label="{fee.name}: goes with"
      value={fee.follows.position()}
      on.change={save(Fee { ..fee, follows: all_follows[value] })}
    >
      for i, follows in all_follows key i { <option value={i}>{follows.label()}</option> }
    </select>
    "price" => <input
      aria-label="{fee.name}: price"
      inputmode="decimal"
      value={fee.price}
      on.change={save(Fee { ..fee, price: value })}
    />
    "basis" => <select
      aria-label="{fee.name}: for each"
      value={fee.basis}
      on.change={save(Fee { ..fee, basis: value })}
    >
      for basis in Basis.all { <option value={basis.name}>{basis.label}</option> }
    </select>
    else => <button
      class="ghost icon"
      aria-label="Remove {fee.name}"
      on.click={edit_rules(it => it.tariff.fees.retain(other => other.id != fee.id))}
    >
      <Icon name={icons.trash_2}/>
    </button>
  }
}

pub view RateRules() {
  live prices = store.rules.tariff

  <p class="muted">
    "A premium is a percentage of 110% of the goods' value. Daily charges begin when the free days after landing run out."
  </p>
  <div class="columns" style.--column-width="11rem">
    <RateField
      label="Major accidents (C), %"
      rate={@prices.basic_rate}
      on.set={edit_rules(it => it.tariff.basic_rate = value)}
    />
    <RateField
      label="All risks (A), %"
      rate={@prices.all_risks_rate}
      on.set={edit_rules(it => it.tariff.all_risks_rate = value)}
    />
    <RateField
      label="Each inland end, %"
      rate={@prices.inland_rate}
      on.set={edit_rules(it => it.tariff.inland_rate = value)}
    />
    <label>
      "Minimum premium, S$"
      <input
        inputmode="decimal"
        value={@prices.least_premium}
        on.change={edit_rules(it => it.tariff.least_premium = value)}
      />
    </label>
    <label>
      "Free days"
      <input
        inputmode="numeric"
        value={@prices.free_days}
        on.change={edit_rules(it => it.tariff.free_days = value)}
      />
    </label>
  </div>
}

view RateField(label: Str, rate: Percent, on.set: Percent) {
  <label>{label} <input inputmode="decimal" value={rate} on.change={on.set(value)}/></label>
}
