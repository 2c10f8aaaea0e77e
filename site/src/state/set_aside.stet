// Opening a case, and going back to the shipment that it took the place of.
import storage
import ../rules/cases { Case, SetAside }
import ./lost_route
import ./store

// The latest is last.
live shipments = storage.slot("set_aside", List<SetAside>())

// The shipment that "Go back" would bring back.
pub live latest: SetAside? = @shipments.value.last()

pub fn open_case(case: Case) {
  shown = SetAside { shipment: store.chosen_shipment, route: store.chosen_route }
  if @latest is none or not cases.is_untouched(store.chosen_shipment, store.rules) {
    @shipments.change(it => it.push(shown))
  }

  store.choose(case.shipment(store.rules, store.chosen_shipment.agreed_on))
}

pub fn go_back() {
  hers = copy (@latest else return)
  store.choose(hers.restored(store.rules))
  @shipments.change(it => { _ = it.pop() })
  lost_route.warn_if_lost(hers.route)
}

pub fn discard_all() { @shipments.set([]) }
