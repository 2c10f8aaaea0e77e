// What a shipment should be charged, for the proofs to hold charges.stet to. It shares no code with
// the pricing, so that one slip can't change both.
import ./charges { Charge }
import ./cover { Policy }
import ./journey { Party }
import ./route { Route }
import ./shipment { Shipment }
import ./tariff { Fee, Follows, Tariff }

// A charge without the words that show its working.
pub spec data Item { name: [u8], cents: Int, follows: Follows, is_daily: Bool = false }

pub spec fn item_of(charge: Charge) -> Item {
  Item {
    name: charge.name,
    cents: charge.amount.units,
    follows: charge.follows,
    is_daily: charge.is_daily,
  }
}

// The freight, the tax, each fee that applies and a premium for each policy.
pub spec fn items(
  shipment: Shipment,
  route: Route,
  prices: Tariff,
  days_stored: Int,
  uses_letter: Bool,
) -> [Item] {
  days_over = max(days_stored - prices.free_days, 0)
  [freight(shipment, route), import_tax(shipment, route)]
    + fee_items(prices.fees, shipment, days_over, uses_letter)
    + premiums(:seller, shipment.seller_policy, shipment, prices)
    + premiums(:buyer, shipment.buyer_policy, shipment, prices)
}

pub spec fn freight(shipment: Shipment, route: Route) -> Item {
  cents = match shipment.load {
    :full => route.per_container.units * shipment.containers
    :shared => route.per_cubic_meter.units * shipment.cubic_meters
  }

  Item { name: "Ocean freight", cents, follows: :leg(:voyage) }
}

// A rate counts hundredths of a percent, and half a cent rounds up.
pub spec fn import_tax(shipment: Shipment, route: Route) -> Item {
  cents = (shipment.value.units * route.import_tax.units + 5000) / 10_000
  Item { name: "Import duty and tax", cents, follows: :import_clearance }
}

// `days_over` is how long the cargo stays in the terminal beyond the free days.
pub spec fn fee_items(
  fees: [Fee],
  shipment: Shipment,
  days_over: Int,
  uses_letter: Bool,
) -> [Item] {
  fees
    .filter(fee => applies(fee, shipment, days_over, uses_letter))
    .map(fee => fee_item(fee, shipment, days_over))
}

spec fn applies(fee: Fee, shipment: Shipment, days_over: Int, uses_letter: Bool) -> Bool {
  if fee.basis == :unit_day and days_over == 0 { return false }
  if fee.condition == :indemnity { return uses_letter }
  (fee.condition, shipment.load, shipment.release, shipment.payment) is (:always, _, _, _)
    | (:full, :full, _, _)
    | (:shared, :shared, _, _)
    | (:paper, _, :paper, _)
    | (:electronic, _, :electronic, _)
    | (:telex, _, :telex, _)
    | (:waybill, _, :waybill, _)
    | (:collection, _, _, :collection)
    | (:credit, _, _, :credit)
}

pub spec fn fee_item(fee: Fee, shipment: Shipment, days_over: Int) -> Item {
  units = if shipment.load == :shared { shipment.cubic_meters } else { shipment.containers }
  times = match fee.basis {
    :shipment => 1
    :unit => units
    :unit_day => units * days_over
  }

  Item {
    name: fee.name,
    cents: fee.price.units * times,
    follows: fee.follows,
    is_daily: fee.basis == :unit_day,
  }
}

// A policy costs its rate on 110% of the goods' value, or the minimum if that's more.
pub spec fn premiums(holder: Party, policy: Policy, shipment: Shipment, prices: Tariff) -> [Item] {
  inland_ends = match policy.reach {
    :nowhere => return []
    :port_to_port => 0
    :door_to_port | :port_to_door => 1
    :door_to_door => 2
  }

  at_sea = if policy.clause == :all_risks { prices.all_risks_rate } else { prices.basic_rate }
  rate = at_sea.units + prices.inland_rate.units * inland_ends
  cents = max((shipment.value.units * rate * 110 + 500_000) / 1_000_000, prices.least_premium.units)
  [Item { name: "Insurance premium", cents, follows: :party(holder) }]
}
