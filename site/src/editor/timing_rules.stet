// How long each step takes at this desk, and what else it waits for.
import fields
import text_search
import extra/data_table { column }
import widgets/combobox { MultiSelect, Option }
import widgets/toasts
import ../rules/route { Days }
import ../rules/steps { Kind, Step, accepted_papers, always_needs, is_wait_built_in }
import ../state/edits
import ../state/store

data StepRow { step: Step }

StepRow is fields.Fields

pub view TimingRules() {
  <p class="muted">
    "Days are calendar days, counted from when the last thing that a step waits for is done. "
    "You can add to what it waits for, but only from steps that come earlier."
  </p>
  <StepTable kind={:document} title="Document"/>
  <StepTable kind={:relay} title="The papers on their way"/>
  <StepTable kind={:cargo} title="The cargo"/>
}

view StepTable(kind: Kind, title: Str) {
  live columns = [
    column("step", title, sortable: false, width: 220),
    column("days", "Days", sortable: false, width: 100, has_data: false),
    column("needs", "Always waits for", sortable: false, has_data: false),
    column("waits", "Also waits for", sortable: false, width: 280, has_data: false),
  ]
  live rows = Step.all.filter(step => step.kind == kind).map(step => StepRow { step })
  live table = data_table.table(@rows, row => row.step.name, @columns)

  <data_table.Table table={@table} label="{title}: timings">
    view cell(row, field) {
      match field {
        "step" => <span class="wraps">{row.step.label}</span>
        "days" => <DaysField step={row.step}/>
        "needs" => <small class="wraps muted">{fixed_needs(row.step)}</small>
        else => <WaitsField step={row.step}/>
      }
    }
  </data_table.Table>
}

fn fixed_needs(step: Step) -> Text {
  var parts = Step.all.filter(earlier => always_needs(step, earlier)).map(it => Text(it.label))
  if step == :delivery_order {
    parts.push("and one of: {accepted_papers.map(paper => paper.label).join(", ")}")
  }

  if parts.is_empty() { "The sale" } else { parts.join(", ") }
}

fn set_days(step: Step, days: Days) {
  edits.edit_rules(it => {
    if not it.timings.set_days(step, days) {
      toasts.show("Each move of the cargo takes at least a day.", kind: :warning)
    }
  })
}

view DaysField(step: Step) {
  if step is :arrived | :couriered {
    <small class="muted">"By route"</small>
  } else {
    <input
      aria-label="{step.label}: days"
      inputmode="numeric"
      value={store.rules.timings.days_for(step)}
      on.change={set_days(step, value)}
    />
  }
}

fn option(step: Step) -> Option { Option { value: step.name, label: step.label } }

view WaitsField(step: Step) {
  var typed = ""
  live candidates = Step.all[..Int(step)].filter(earlier => not is_wait_built_in(step, earlier))

  if not @candidates.is_empty() {
    <MultiSelect
      aria-label="{step.label}: also waits for"
      chosen={@candidates.filter(earlier => store.rules.timings.needs(step, earlier)).map(option)}
      options={@candidates
        .filter(earlier => text_search.contains(earlier.label, @typed))
        .map(option)}
      placeholder="Add a step"
      no_options="No earlier step has that name."
      on.search={@typed = value}
      on.change={edits.edit_rules(
        it => it.timings.set_waits(step, value.filter_map(chip => Step.from_name(chip.value)))
      )}
    />
  }
}
