// The warning that the shipment has lost its route, and gone to another.
import widgets/toasts
import ../rules/route { Route }
import ./store

// This lasts as long as the warning.
data Detour { lost: Route, taken: Route }

var detour: Detour? = none

pub fn warn_if_lost(route: Route) {
  if not store.rules.serves(route) { @detour = Detour { lost: route, taken: store.chosen_route } }
}

// Only a toast that has a button can be taken down again, by stopping the task that waits for it.
task warn_of_detour {
  restart on @detour

  Detour { lost, taken } = @detour else return
  _ = await toasts.show_with_button(
    "These rules have no route {lost.title()}, so the shipment now goes {taken.title()}.",
    "OK",
    kind: :warning,
    duration: 0s,
  )

  @detour = none
}

// The warning goes once either half of it is false, whichever change or tab made it so.
task forget_detour {
  run while @detour is some(told)
    and (store.rules.serves(told.lost) or not store.chosen_route.has_ports_of(told.taken))

  @detour = none
}
