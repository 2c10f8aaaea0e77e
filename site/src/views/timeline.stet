// The race between the cargo and its papers, with every step drawn to scale.
import ../rules/plan { Plan }
import ../rules/steps { Step }
import ../words

const most_ticks = 7

pub view Timeline(plan: Plan) {
  var clicked = Step.bill
  live picked = if @clicked is :bill | :waybill {
    steps.transport_document(plan.shipment.release)
  } else {
    @clicked
  }

  live needed = plan.prerequisites(@picked)

  <div class="timeline">
    <Key/>
    <div class="chart">
      <Backdrop plan={plan}/>
      <ol aria-label="Steps by date">
        for step in plan.steps() {
          is_needed = plan.has(@picked) and @needed.has(step)
          <li class.needed={is_needed}>
            <Row plan={plan} step={step} aria-pressed={step == @picked} on.click={@clicked = step}/>
          </li>
        }
      </ol>
    </div>
  </div>
}

view Key() {
  <p class="key">
    <span data-tone="cargo">"The cargo"</span>
    <span data-tone="seller">"Seller's documents"</span>
    <span data-tone="buyer">"Buyer's documents"</span>
    <span data-tone="relay">"The papers on their way"</span>
    <small>"Pick a step to light up what it waits for."</small>
  </p>
}

view Row(plan: Plan, step: Step, ...button) {
  slot = plan.days.slot(step)

  <button class="plain" data-tone={plan.owner(step)?.name else step.kind.name} ...>
    <span class="name">{step.label}</span>" "
    <time>{words.date(plan, slot.day)}</time>
    <span class="track">
      <i
        data-step={step.name}
        style.left="{percent(plan, slot.start)}%"
        style.width="{percent(plan, slot.day - slot.start)}%"
      ></i>
    </span>
  </button>
}

// The weeks, the ship's arrival, and the days between that and the papers' arrival.
view Backdrop(plan: Plan) {
  last = plan.last_day()
  ship = plan.days.day(:arrived)
  late = plan.days.days_late(plan.shipment)
  days_per_tick = 7 * last.ceil_div(7 * most_ticks)

  <div class="backdrop">
    for tick in 0..last.ceil_div(days_per_tick) {
      day = tick * days_per_tick
      <small style.left="{percent(plan, day)}%">{words.date(plan, day)}</small>
    }
    <p
      class="margin"
      class.near-end={percent(plan, ship + late / 2) > 75.0}
      data-tone={if late > 0 { "late" } else { "in_time" }}
      style.left="{percent(plan, ship + min(late, 0))}%"
      style.width="{percent(plan, late.abs())}%"
    >
      <b>
        if late > 0 { "Papers {words.days(late)} late" } else { "{words.days(-late)} to spare" }
      </b>
    </p>
  </div>
}

fn percent(plan: Plan, days: Int) -> F64 { (100.0 * F64(days) / F64(plan.last_day())).round_to(1) }
