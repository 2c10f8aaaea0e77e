// One leg of the journey at a time: the buttons that pick it, and what's true while it lasts.
import icons { Icon }
import ../rules/charges
import ../rules/journey { Leg }
import ../rules/plan { Plan }
import ../words
import ./scale

const time_per_leg = 2200ms

pub var shown = Leg.voyage

// Where play starts, which is past the first leg only if it was paused.
var resume_at = Leg.loading

action play() {
  restart if running

  first = Int(@resume_at)
  for leg in Leg.all[first..] {
    @shown = leg
    @resume_at = leg
    await sleep(time_per_leg)
  }

  @resume_at = :loading
}

fn show(leg: Leg) {
  play.stop()
  @shown = leg
  @resume_at = :loading
}

// These lie over the picture, each above its own leg.
pub view LegButtons() {
  <div class="legs" role="group" aria-label="Stage">
    for leg in Leg.all {
      <button
        class="plain"
        style.width="{scale.width_of(leg)}%"
        aria-pressed={leg == @shown}
        on.click={show(leg)}
      >
        <span>{leg.label}</span>
      </button>
    }
  </div>
}

pub view Stage(plan: Plan) {
  live payer = plan.shipment.handover.payer(@shown)
  live bearer = plan.shipment.handover.risk_bearer(@shown)
  live cover = plan.insurance.cover_on(@shown, plan.shipment.handover)

  <div class="stage">
    <div class="which">
      <button
        class="primary icon"
        aria-label={if play.running { "Pause" } else { "Play the journey" }}
        on.click={if play.running { play.stop() } else { play() }}
      >
        <Icon name={if play.running { icons.pause } else { icons.play }}/>
      </button>
      <hgroup><h3>{@shown.label}</h3><p>{words.leg_dates(plan, @shown)}</p></hgroup>
    </div>
    <dl aria-live="polite">
      <div data-tone={@payer.name}>
        <dt>"Paid for by"</dt>
        <dd>"The {@payer.name}, {words.sgd(charges.total(plan.charges_on(@shown)))}"</dd>
      </div>
      <div data-tone={@bearer.name}><dt>"A loss falls on"</dt><dd>"The {@bearer.name}"</dd></div>
      <div data-tone={if @cover == :uninsured { "uninsured" } else { "insured" }}>
        <dt>"Cover"</dt><dd>{words.cover(@cover)}</dd>
      </div>
      <div data-tone="papers">
        <dt>
          if plan.shipment.release == :waybill { "The sea waybill" } else { "The bill of lading" }
        </dt>
        <dd>{plan.holders(@shown).map(holder => holder.label).join(" → ")}</dd>
      </div>
    </dl>
  </div>
}
