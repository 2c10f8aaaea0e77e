// The shipment and the desk's rules as the browser keeps them. Another tab may save either of them,
// and the saved rules may be unreadable.
import json
import locale
import storage
import time
import ../rules/changes { with_policy_up_to_date }
import ../rules/desk { Desk }
import ../rules/route { Route }
import ../rules/sample { sample_desk }
import ../rules/shipment { Pick, Shipment }
import ../rules/sources { Sources }
import ./history

var today = locale.local_date(Clock.now()) else time.date(Clock.now())

live saved_shipment = storage.slot("shipment", Shipment {
  agreed_on: @today,
  seller_pick: Pick {},
  sources: Sources {}.after_term(),
})

// The history is forgotten if another tab edits, so as not to undo its work.
live saved_desk = storage.slot("desk", sample_desk(), on.outside_change: history.clear())

// The rules' text as it was last seen. The slot doesn't give that, and it stops hearing other tabs
// while it has an edit that it couldn't save.
var saved_text = Storage.get(:local, "desk")
live other_tabs = storage.watch("desk", on.outside_change: catch_up())

// That text, while it can't be read.
pub live unreadable: Text? = if desk_in(@saved_text) is none { @saved_text } else { none }

pub live rules: Desk = if @unreadable is none { @saved_desk.value } else { sample_desk() }
pub live chosen_shipment: Shipment = with_policy_up_to_date(@saved_shipment.value, @rules)
pub live chosen_route: Route = @rules.route(@chosen_shipment.route_id)

fn desk_in(text: Text?) -> Desk? { json.try_decode<Desk>(try text) }

// A tab can miss another's save, so this comes before anything that writes the rules or relies on
// having the latest. It returns whether they can be read.
pub fn catch_up() -> ignorable Bool {
  @saved_shipment.read_again()
  @saved_desk.read_again()
  text = Storage.get(:local, "desk")

  // An edit that couldn't be saved gives way to rules that have been saved since.
  if @saved_desk.has_failed and text != @saved_text and desk_in(text) is some(newer) {
    @saved_desk.set(newer)
    history.clear()
  }

  @saved_text = text
  @unreadable is none
}

pub fn choose(shipment: Shipment) { @saved_shipment.set(shipment) }

pub fn save_rules(desk: Desk, shipment: Shipment) {
  if @unreadable is not none { panic("an edit must never replace rules that can't be read") }
  choose(shipment)
  @saved_desk.set(desk)
}

// Returns whether the browser saved them. It writes the text itself, since the slot skips saving
// the value that it already has, even over text that it can't read.
pub fn overwrite_unreadable(desk: Desk) -> Bool {
  Storage.set(:local, "desk", json.encode(desk)) and catch_up()
}
