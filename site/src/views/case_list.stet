// The ready-made cases under the form, and the way back from them.
import ../rules/cases { Case }
import ../state/set_aside

fn open(case: Case) {
  set_aside.open_case(case)
  Window.scroll_into_view("journey")
}

pub view CaseList() {
  <section class="cases">
    <h2>"Cases to try"</h2>
    <div>
      for case in Case.all {
        <button class="plain" aria-label={case.title} on.click={open(case)}>
          <b>{case.title}</b><small>{case.lesson}</small>
        </button>
      }
    </div>
  </section>
}

// A case replaces all of the clerk's choices, so she's offered them back until she says otherwise.
pub view WayBack() {
  if set_aside.latest is some(hers) {
    <div class="way-back">
      <p role="status">
        "Your {hers.shipment.term.code} shipment, {hers.route.title()}, was set aside for a case."
      </p>
      <button class="small" on.click={set_aside.go_back()}>"Go back"</button>
      <button class="ghost small" on.click={set_aside.discard_all()}>
        "Discard what's set aside"
      </button>
    </div>
  }
}
