// Where the clerk edits the desk's rules. Each change is saved, and redraws the page, at once.
import icons { Icon }
import ../state/edits
import ../state/history
import ../state/store
import ./route_rules { RouteRules }
import ./tariff_rules { FeeRules, RateRules }
import ./term_rules { TermRules }
import ./timing_rules { TimingRules }
import ./transfer { TransferButtons }

table Part | label: Str {
  terms    | "Terms"
  routes   | "Routes"
  fees     | "Charges"
  timings  | "Timings"
  rates    | "Rates"
}

pub view Editor() {
  var open = Part.terms

  if store.unreadable is not none {
    <p class="muted">
      "The rules can't be edited while the saved ones can't be read. "
      "Load a file or restore the samples, from the warning above the journey."
    </p>
    return
  }

  <div class="stack">
    <div class="row">
      <div class="segmented" role="group" aria-label="Which rules">
        for part in Part.all {
          <button aria-pressed={part == @open} on.click={@open = part}>{part.label}</button>
        }
      </div>
      <Tools/>
    </div>
    match @open {
      :terms => <TermRules/>
      :routes => <RouteRules/>
      :fees => <FeeRules/>
      :timings => <TimingRules/>
      :rates => <RateRules/>
    }
  </div>
}

view Tools() {
  <div class="row end tools">
    <button class="ghost small" disabled={not history.can_undo} on.click={edits.retrace(:undo)}>
      <Icon name={icons.undo_2}/>"Undo"
    </button>
    <button class="ghost small" disabled={not history.can_redo} on.click={edits.retrace(:redo)}>
      <Icon name={icons.redo_2}/>"Redo"
    </button>
    <TransferButtons/>
  </div>
}
