// What earlier versions of the page saved. It's kept as text, so that it can't follow today's
// types.
import json

// The samples from before the three answers to late papers, with Rotterdam at S$3,000 a container.
pub const earlier_desk: Str = embed "earlier_desk.json"

// The first screen's shipment, but for the arguments that are given. It has no sailing date, and no
// record of the clerk's policy or of where her choices came from. The field for the letter of
// indemnity came with the three answers.
pub fn earlier_shipment(
  cubic_meters: Int = 6,
  term: Str = "cif",
  cost: Str = "arrived",
  reach: Str = "port_to_port",
  clause: Str = "basic",
  has_letter_field: Bool = false,
) -> Text {
  oldest = json.fill(
    `{"agreed_on":"2027-03-01","route_id":1,"load":"full","containers":1,"cubic_meters":?,"value":80000.00,"term":?,"handover":{"cost":?,"risk":"on_board"},"seller_policy":{"reach":?,"clause":?},"buyer_policy":{"reach":"nowhere","clause":"all_risks"},"payment":"credit","release":"paper"}`,
    cubic_meters,
    term,
    cost,
    reach,
    clause,
  )

  if has_letter_field {
    oldest.replace(`"paper"}`, `"paper","wants_letter":false}`)
  } else {
    oldest
  }
}
