// The desk's price list, and what decides who pays each item on it.
import fields
import json { Json }
import ./cover { Clause }
import ./journey { Leg, Party }
import ./route { Days, Name, Percent, Price }
import ./shipment { Shipment }

pub table Condition | label: Str {
  always            | "Always"
  full              | "Full container"
  shared            | "Shared container"
  paper             | "Paper release"
  electronic        | "Electronic release"
  telex             | "Telex release"
  waybill           | "Sea waybill"
  indemnity         | "Letter of indemnity"
  collection        | "Bank collection"
  credit            | "Letter of credit"
}

pub fn Condition.holds_for(self, shipment: Shipment, uses_letter: Bool) -> Bool {
  match self {
    :always => true
    :full => shipment.load == :full
    :shared => shipment.load == :shared
    :paper => shipment.release == :paper
    :electronic => shipment.release == :electronic
    :telex => shipment.release == :telex
    :waybill => shipment.release == :waybill
    :indemnity => uses_letter
    :collection => shipment.payment == :collection
    :credit => shipment.payment == :credit
  }
}

pub table Basis | label: Str {
  shipment      | "Shipment"
  unit          | "Container or m³"
  unit_day      | "Container or m³, a day"
}

// A charge follows one thing, such as a leg, and falls on whoever has that thing.
pub type Follows = leg(Leg) | export_clearance | import_clearance | party(Party)

// These are in the order of the journey.
pub const all_follows: List<Follows> = [
  :leg(:loading), :leg(:haulage), :export_clearance, :leg(:origin_port), :leg(:lifting_on),
  :leg(:voyage), :leg(:lifting_off), :leg(:arrival_port), :import_clearance, :leg(:delivery),
  :leg(:unloading), :party(:seller), :party(:buyer),
]

pub fn Follows.position(self) -> Int { all_follows.find(self) else panic("all of them are listed") }

pub fn Follows.label(self) -> Text {
  match self {
    :leg(leg) => leg.label
    :export_clearance => "Export clearance"
    :import_clearance => "Import clearance"
    :party(party) => "{party.label}'s own"
  }
}

pub data Fee {
  key id: Int,
  name: Name,
  condition: Condition = :always,
  follows: Follows,
  price: Price,
  basis: Basis = :shipment,
}

// The rates are percentages of the insured sum. Daily fees begin after `free_days` in the terminal.
pub data Tariff {
  fees: List<Fee>,
  free_days: Days = 5,
  basic_rate: Percent = 0.1,
  all_risks_rate: Percent = 0.25,
  inland_rate: Percent = 0.04,
  least_premium: Price = 40,
} where Set.of(fees.map(fee => fee.id)).size == fees.size

pub Condition is Json
pub Basis is Json
pub Follows is Json
pub Fee is Json
pub Fee is fields.Fields
pub Tariff is Json

pub fn Tariff.rate_for(self, clause: Clause) -> Percent {
  if clause == :basic { @basic_rate } else { @all_risks_rate }
}

// The answer to late papers that the shipment uses, if no fee has its condition. Rules that were
// saved before there were such answers have no fees for them.
pub fn Tariff.unpriced(self, shipment: Shipment, uses_letter: Bool) -> Condition? {
  answers: List<Condition> = [:telex, :waybill, :indemnity]
  in_use = try answers.first_where(answer => answer.holds_for(shipment, uses_letter))
  if @fees.any(fee => fee.condition == in_use) { none } else { in_use }
}

pub fn Tariff.add_fee(edit self) {
  claim @fees.size > 0 and @fees[1..] == old @fees and @fees[0].price == 0
  claim self == Tariff { ..old self, fees: @fees }

  last_id = @fees.map(fee => fee.id).max() else 0
  @fees.insert(0, Fee { id: last_id + 1, name: "New charge", follows: :leg(:voyage), price: 0 })
}

pub fn Tariff.set_fee(edit self, changed: Fee) {
  claim @fees == (old @fees).map(fee => if fee.id == changed.id { changed } else { fee })
  claim self == Tariff { ..old self, fees: @fees }

  if @fees.find_where(fee => fee.id == changed.id) is some(at) { @fees[at] = changed }
}

test "whatever a charge can follow is in the list once" (follows: Follows) {
  expect all_follows.count(other => other == follows) == 1
}
