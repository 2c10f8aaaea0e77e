// Everything that happens to a shipment, and what each step has to wait for.
import json { Json }
import ./journey { Point }
import ./route { Days }
import ./shipment { Release, Shipment }

// A step moves the cargo, makes a document, or relays the shipping papers toward the buyer.
pub type Kind = cargo | document | relay

// A step can only wait for one that's above it here, so nothing can ever wait in a circle. The
// voyage and the courier take their days from the route.
pub table Step   | kind: Kind | usual_days: Days | label: Str {
  invoice        | :document  | 1                | "Commercial invoice"
  prepayment     | :document  | 3                | "Proof of payment"
  credit         | :document  | 4                | "Letter of credit"
  booking        | :document  | 1                | "Booking confirmation"
  seller_cover   | :document  | 1                | "Seller's insurance certificate"
  buyer_cover    | :document  | 1                | "Buyer's insurance certificate"
  packed         | :cargo     | 4                | "Cargo ready"
  packing_list   | :document  | 0                | "Packing list"
  export_permit  | :document  | 1                | "Export permit"
  collected      | :cargo     | 1                | "Loaded on the truck"
  at_depot       | :cargo     | 1                | "Handed in at the depot"
  weighing       | :document  | 0                | "Verified gross mass"
  receipt        | :document  | 0                | "Warehouse receipt"
  stuffed        | :cargo     | 2                | "Packed into the shared container"
  alongside      | :cargo     | 2                | "Alongside the ship"
  on_board       | :cargo     | 1                | "On board"
  bill           | :document  | 2                | "Bill of lading"
  waybill        | :document  | 1                | "Sea waybill"
  origin_proof   | :document  | 1                | "Certificate of origin"
  sent           | :relay     | 1                | "Seller sends the papers"
  first_check    | :relay     | 2                | "Seller's bank checks them"
  forwarded      | :relay     | 1                | "Seller's bank sends them on"
  couriered      | :relay     | 0                | "Courier delivers them"
  transferred    | :relay     | 0                | "Online transfer is accepted"
  second_check   | :relay     | 3                | "Buyer's bank checks them"
  paid           | :relay     | 1                | "Buyer pays the bank"
  received       | :relay     | 0                | "Buyer has the papers"
  telex          | :document  | 1                | "Telex release"
  arrived        | :cargo     | 1                | "Ship arrives"
  arrival_notice | :document  | 0                | "Arrival notice"
  landed         | :cargo     | 1                | "Landed"
  unpacked       | :cargo     | 2                | "Unpacked from the shared container"
  import_permit  | :document  | 1                | "Import permit"
  indemnity      | :document  | 1                | "Letter of indemnity"
  delivery_order | :document  | 1                | "Delivery order"
  released       | :cargo     | 1                | "Released from the terminal"
  at_door        | :cargo     | 1                | "At the buyer's door"
  unloaded       | :cargo     | 1                | "Unloaded"
}

pub Step is Json

// What a step needs on any desk. It names all of them, as the ones between may not happen. The
// delivery order also needs one of the `accepted_papers`.
pub table always_needs(step: Step, earlier: Step) -> Bool {
  :prepayment or :seller_cover or :buyer_cover | :invoice               => true
  :seller_cover or :buyer_cover | :booking                              => true
  :packing_list                 | :packed                               => true
  :export_permit                | :invoice or :booking or :packing_list => true
  :collected                    | :packed or :booking or :prepayment or :credit => true
  :collected                    | :seller_cover or :buyer_cover         => true
  :at_depot                     | :collected                            => true
  :weighing or :receipt         | :at_depot                             => true
  :stuffed                      | :receipt                              => true
  :alongside                    | :at_depot or :export_permit or :weighing or :stuffed => true
  :on_board                     | :alongside                            => true
  :bill or :waybill or :arrived | :on_board                             => true
  :origin_proof                 | :invoice or :bill or :waybill         => true
  :sent                         | :invoice or :packing_list or :seller_cover => true
  :sent                         | :bill or :waybill or :origin_proof    => true
  :first_check                  | :sent                                 => true
  :forwarded                    | :sent or :first_check                 => true
  :couriered or :transferred    | :sent or :forwarded                   => true
  :second_check                 | :couriered or :transferred            => true
  :paid                         | :couriered or :transferred or :second_check => true
  :received                     | :couriered or :transferred or :paid   => true
  :telex                        | :bill or :paid                        => true
  :arrival_notice or :landed    | :arrived                              => true
  :unpacked                     | :landed                               => true
  :import_permit                | :invoice or :origin_proof or :arrival_notice => true
  :indemnity                    | :bill or :arrival_notice              => true
  :delivery_order               | :arrival_notice                       => true
  :released                     | :landed or :unpacked                  => true
  :released                     | :import_permit or :delivery_order     => true
  :at_door                      | :released                             => true
  :unloaded                     | :at_door                              => true
  _                             | _                                     => false
}

claim every step: Step {
  every earlier: Step {
    if always_needs(step, earlier) { Int(earlier) < Int(step) }
  }
}

// The papers that the carrier accepts for a delivery order. The first is the bill in the buyer's
// hands, and each of the others takes its place in a shipment that has it.
pub const accepted_papers: List<Step> = [:received, :waybill, :telex, :indemnity]

claim every paper in accepted_papers { Int(paper) < Int(Step.delivery_order) }

// The one that this shipment's delivery order waits for.
pub fn accepted_paper(shipment: Shipment, uses_letter: Bool) -> Step {
  accepted_papers[1..].first_where(paper => paper.happens_in(shipment, uses_letter))
    else accepted_papers[0]
}

// Whether the step already waits for the earlier one whenever that happens, so that a desk would
// gain nothing by adding the wait.
pub fn is_wait_built_in(step: Step, earlier: Step) -> Bool {
  always_needs(step, earlier) or (step == :delivery_order and accepted_papers[1..].has(earlier))
}

// Whether the letter of indemnity is used depends on the dates, so the schedule decides that.
pub fn Step.happens_in(self, shipment: Shipment, uses_letter: Bool) -> Bool {
  match self {
    :prepayment => shipment.payment == :advance
    :credit | :first_check | :second_check => shipment.payment == :credit
    :forwarded | :paid => shipment.payment.goes_through_banks()
    :seller_cover => shipment.seller_policy.is_taken_out()
    :buyer_cover => shipment.buyer_policy.is_taken_out()
    :weighing => shipment.load == :full
    :receipt | :stuffed | :unpacked => shipment.load == :shared
    :bill | :waybill => self == transport_document(shipment.release)
    :couriered => shipment.release == :paper
    :transferred => shipment.release != :paper
    :telex => shipment.release == :telex
    :indemnity => uses_letter
    else => true
  }
}

// What the carrier issues for the cargo once it's on board.
pub fn transport_document(release: Release) -> Step {
  if release == :waybill { :waybill } else { :bill }
}

// The step that counts as early or late.
pub table papers_step(release: Release) -> Step {
  :paper or :electronic => :received
  :telex                => :telex
  :waybill              => :waybill
}

// Each move of the cargo gets at least a day, so that a date belongs to just one leg.
pub fn Step.least_days(self) -> Days {
  if @kind == :cargo { 1 } else { 0 }
}

pub table step_at(point: Point) -> Step {
  :works      => :packed
  :on_truck   => :collected
  :depot      => :at_depot
  :alongside  => :alongside
  :on_board   => :on_board
  :arrived    => :arrived
  :landed     => :landed
  :released   => :released
  :buyer_door => :at_door
  :unloaded   => :unloaded
}

// Something more that this desk has a step wait for.
data Wait { step: Step, earlier: Step } where Int(earlier) < Int(step)

Wait is Json

// The desk's changes to the usual days, and the waits that it has added.
pub type Timings { days: Map<Step, Days> = Map(), waits: List<Wait> = [] }
  claim every step, taken in @days { taken >= step.least_days() }

pub Timings is Json

pub fn Timings.new() -> Timings { Timings {} }

// The days that the desk has given a step, if it has.
pub spec fn Timings.given(self, step: Step) -> Days? { @days.get(step) }

pub fn Timings.days_for(self, step: Step) -> Days {
  claim result >= step.least_days()

  @days.get(step) else step.usual_days
}

// Returns false, and changes nothing, if the step can't be done so quickly.
pub fn Timings.set_days(edit self, step: Step, days: Days) -> Bool {
  claim result == (days > 0 or step.kind != :cargo)
  claim every other: Step {
    @given(other) == if result and other == step { some(days) } else { (old self).given(other) }
  }

  claim identical(@waits, old @waits)

  if days < step.least_days() { return false }
  @days[step] = days
  true
}

// Replaces the waits that the desk has added to a step, leaving out any that isn't above it.
pub fn Timings.set_waits(edit self, step: Step, wanted: [Step]) {
  claim every earlier: Step {
    @needs(step, earlier)
      == (always_needs(step, earlier) or (wanted.has(earlier) and Int(earlier) < Int(step)))
  }

  // No other step gains or loses a wait.
  claim every other: Step {
    every earlier: Step {
      other == step or @needs(other, earlier) == (old self).needs(other, earlier)
    }
  }

  claim identical(@days, old @days)

  @waits.retain(wait => wait.step != step)
  for earlier in wanted {
    if Int(earlier) < Int(step) { @waits.push(Wait { step, earlier }) }
  }
}

pub fn Timings.needs(self, step: Step, earlier: Step) -> Bool {
  claim if result { Int(earlier) < Int(step) }
  claim if always_needs(step, earlier) { result }
  claim every wait in @waits {
    if wait.step == step and wait.earlier == earlier { result }
  }

  always_needs(step, earlier) or @waits.any(wait => wait.step == step and wait.earlier == earlier)
}
