// The ready-made cases, under the form.
import widgets/toasts
import ../rules/cases { Case }
import ../store

// A case replaces all of the clerk's choices, so she's offered them back.
action open(case: Case) {
  restart if running

  before = copy store.chosen
  store.choose(case.shipment(store.rules, before.agreed_on))
  Window.scroll_into_view("journey")
  if await toasts.show_with_button("Opened “{case.title}”.", "Go back") { store.choose(before) }
}

pub view CaseList() {
  <section class="cases">
    <h2>"Cases to try"</h2>
    <div>
      for case in Case.all {
        <button class="plain" aria-label={case.title} on.click={open(case)}>
          <b>{case.title}</b><small>{case.lesson}</small>
        </button>
      }
    </div>
  </section>
}
