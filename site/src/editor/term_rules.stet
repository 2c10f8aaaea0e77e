// What each term means at this desk.
import fields
import extra/data_table { column }
import ../rules/cover { Clause }
import ../rules/journey { Handover, Party }
import ../rules/terms { Term, TermRule }
import ../state/edits
import ../state/store
import ../views/choices { PointSelect }

data TermRow { term: Term }

TermRow is fields.Fields

pub view TermRules() {
  live columns = [
    ("term", "Term"),
    ("cost", "Cost passes"),
    ("risk", "Risk passes"),
    ("exporter", "Clears export"),
    ("importer", "Clears import"),
    ("cover", "Seller insures the buyer"),
  ].map(((field, label)) => column(field, label, sortable: false, has_data: false))
  live table =
    data_table.table(Term.all.map(term => TermRow { term }), row => row.term.code, @columns)

  <p class="muted">
    "Choosing a term sets these. A shipment that's on a term's own handovers moves with them."
  </p>
  <data_table.Table table={@table} label="The desk's terms">
    view cell(row, field) {
      <TermCell term={row.term} rule={store.rules.rule_for(row.term)} field={field}/>
    }
  </data_table.Table>
}

view TermCell(term: Term, rule: TermRule, field: Str) {
  fn save(changed: TermRule) { edits.edit_rules(it => it.set_rule(term, changed)) }

  match field {
    "term" => <b data-tip={term.title}>{term.code}</b>
    "cost" => <PointSelect
      aria-label="{term.code} cost passes"
      point={rule.handover.cost}
      on.pick={save(TermRule { ..rule, handover: Handover { ..rule.handover, cost: value } })}
    />
    "risk" => <PointSelect
      aria-label="{term.code} risk passes"
      point={rule.handover.risk}
      on.pick={save(TermRule { ..rule, handover: Handover { ..rule.handover, risk: value } })}
    />
    "exporter" => <PartySelect
      aria-label="{term.code} clears export"
      party={rule.exporter}
      on.pick={save(TermRule { ..rule, exporter: value })}
    />
    "importer" => <PartySelect
      aria-label="{term.code} clears import"
      party={rule.importer}
      on.pick={save(TermRule { ..rule, importer: value })}
    />
    else => <select
      aria-label="{term.code} required cover"
      value={rule.required_cover}
      on.change={save(TermRule { ..rule, required_cover: value })}
    >
      <option value="">"No"</option>
      for clause in Clause.all {
        <option value={clause.name}>"{clause.label} ({clause.letter})"</option>
      }
    </select>
  }
}

view PartySelect(party: Party, on.pick: Party, ...select) {
  <select value={party} on.change={on.pick(value)} ...>
    for option in Party.all { <option value={option.name}>{option.label}</option> }
  </select>
}
