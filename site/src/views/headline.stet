// The choice of term, and what it comes to in a sentence or two.
import ../rules/plan { Plan }
import ../rules/terms { Term }
import ../state/quote
import ../words

pub view TermPicker(plan: Plan) {
  <div class="terms" role="group" aria-label="Trade term">
    for term in Term.all {
      <button
        aria-pressed={term == plan.shipment.term}
        class.fits={plan.is_varied() and term.allows(plan.shipment.handover)}
        data-tip={term.title}
        on.click={quote.choose_term(term)}
      >
        {term.code}
      </button>
    }
  </div>
}

pub view Headline(plan: Plan) {
  <hgroup class="headline">
    <h2>
      {words.contract(plan)} " " <small>{plan.shipment.term.title}</small>
      if plan.days.are_papers_late(plan.shipment) {
        " " <span class="badge danger">"Papers late"</span>
      }
      if plan.missed_sailing() is not none {
        " " <span class="badge danger">"Misses the ship"</span>
      }
      if plan.is_varied() { " " <span class="badge warning">"Varied"</span> }
    </h2>
    <p>{words.cost_sentence(plan)} " " <strong>{words.risk_sentence(plan)}</strong></p>
  </hgroup>
}
