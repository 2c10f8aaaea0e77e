// What an edit to the desk did to the shipment, which Undo has to take back and Redo to repeat.
import ./desk { Desk }
import ./plan { under_new_rules, under_rules, with_handover }
import ./shipment { Shipment }

pub data Effect { from: Shipment, to: Shipment }

pub fn Effect.reversed(self) -> Effect { Effect { from: @to, to: @from } }

// Carries a shipment over to other rules. Its route and handovers go where they went that time,
// unless the clerk has changed them since.
pub fn Effect.replay(self, shipment: Shipment, before: Desk, after: Desk) -> Shipment {
  claim plan.keeps_pick(shipment, before, result, after)
  claim result.is_otherwise(Shipment {
    ..shipment,
    route_id: result.route_id,
    handover: result.handover,
  })

  var carried = under_new_rules(shipment, before, after)
  if shipment.route_id == @from.route_id { carried.route_id = @to.route_id }
  if shipment.term != @from.term or shipment.handover != @from.handover { return carried }
  with_handover(carried, @to.handover, after)
}

// Whatever the edit was, and whichever route it put the shipment on, Undo leaves no trace of it.
pub proof fn undo_gives_the_shipment_back(
  saved: Shipment,
  before: Desk,
  after: Desk,
  route_id: Int,
) {
  spec from = under_rules(saved, before)
  spec to = Shipment { ..under_new_rules(from, before, after), route_id }
  claim Effect { from, to }.reversed().replay(to, after, before) == from
}
