// Prices a shipment, and shares its charges out between the seller and the buyer.
import ./cover { Policy }
import ./due { item_of }
import ./journey { Handover, Party }
import ./route { Rate, Route }
import ./shipment { Sgd, Shipment }
import ./tariff { Fee, Follows, Tariff }
import ./terms { TermRule }

// `working` shows how the amount was reached, as in "2 × 210.00".
pub data Charge { name: Text, working: Text, amount: Sgd, follows: Follows, is_daily: Bool = false }

pub data Accounts { seller: List<Charge>, buyer: List<Charge> }

pub fn Accounts.of(self, party: Party) -> read List<Charge> {
  if party == :seller { @seller } else { @buyer }
}

pub fn total(charges: [Charge]) -> Sgd { charges.sum(charge => charge.amount) }

pub fn payer(follows: Follows, handover: Handover, rule: TermRule) -> Party {
  claim if follows is :leg(leg) { (result == :seller) == (Int(leg.end) <= Int(handover.cost)) }
  claim if follows == :export_clearance { result == rule.exporter }
  claim if follows == :import_clearance { result == rule.importer }
  claim if follows is :party(party) { result == party }

  match follows {
    :leg(leg) => handover.payer(leg)
    :export_clearance => rule.exporter
    :import_clearance => rule.importer
    :party(party) => party
  }
}

pub fn share_out(charges: [Charge], handover: Handover, rule: TermRule) -> Accounts {
  // Every charge is on one of the two accounts, none is on both, and nothing else is on either.
  claim is_permutation(result.seller + result.buyer, charges)
  claim every charge in result.seller { payer(charge.follows, handover, rule) == :seller }
  claim every charge in result.buyer { payer(charge.follows, handover, rule) == :buyer }

  // Neither party pays for a leg that's on the other's side of the handover.
  claim every charge in result.seller {
    if charge.follows is :leg(leg) { Int(leg.end) <= Int(handover.cost) }
  }

  claim every charge in result.buyer {
    if charge.follows is :leg(leg) { Int(leg.start) >= Int(handover.cost) }
  }

  // No money appears or goes missing.
  claim total(result.seller) + total(result.buyer) == total(charges)

  var accounts = Accounts { seller: [], buyer: [] }
  for charge in charges {
    match payer(charge.follows, handover, rule) {
      :seller => accounts.seller.push(charge)
      :buyer => accounts.buyer.push(charge)
    }
  }

  accounts
}

// Lists the charges in the order of the journey. `days_stored` runs from landing to release.
pub fn price(
  shipment: Shipment,
  route: Route,
  prices: Tariff,
  days_stored: Int,
  uses_letter: Bool,
) -> List<Charge> {
  // Everything that's due is charged once, at its own amount, and nothing else is.
  claim is_permutation(
    result.map(item_of),
    due.items(shipment, route, prices, days_stored, uses_letter),
  )

  // No charge is ever a credit, which would hide part of the others in a total.
  claim every charge in result { charge.amount >= 0 }

  extra_days = max(days_stored - prices.free_days, 0)
  var charges: List<Charge> = [freight(shipment, route), import_tax(shipment, route)]
  for at, fee in prices.fees {
    invariant charges.map(item_of)
      == [due.freight(shipment, route), due.import_tax(shipment, route)]
        + due.fee_items(prices.fees[..at], shipment, extra_days, uses_letter)
    invariant every charge in charges { charge.amount >= 0 }

    is_due =
      fee.condition.holds_for(shipment, uses_letter) and (fee.basis != :unit_day or extra_days > 0)
    if is_due { charges.push(fee_charge(fee, shipment, extra_days)) }
  }

  (sellers, buyers) = (shipment.seller_policy, shipment.buyer_policy)
  if sellers.is_taken_out() { charges.push(premium(:seller, sellers, shipment, prices)) }
  if buyers.is_taken_out() { charges.push(premium(:buyer, buyers, shipment, prices)) }

  prove charges.map(item_of) == due.items(shipment, route, prices, days_stored, uses_letter)
  charges.sorted_by(charge => charge.follows.position())
}

fn freight(shipment: Shipment, route: Route) -> Charge {
  claim item_of(result) == due.freight(shipment, route)

  rate = if shipment.load == :full { route.per_container } else { route.per_cubic_meter }
  Charge {
    name: "Ocean freight",
    working: "{units_text(shipment)} × {money(rate)}",
    amount: rate * shipment.units(),
    follows: :leg(:voyage),
  }
}

fn import_tax(shipment: Shipment, route: Route) -> Charge {
  claim item_of(result) == due.import_tax(shipment, route)

  Charge {
    name: "Import duty and tax",
    working: "{route.import_tax}% of the goods' value",
    amount: shipment.value.mul_div(route.import_tax.units, 10_000, :half_up)
      else panic("both are bounded"),
    follows: :import_clearance,
  }
}

// It's the custom to insure 110% of the goods' value.
fn premium(party: Party, policy: Policy, shipment: Shipment, prices: Tariff) -> Charge {
  claim if policy.is_taken_out() {
    [item_of(result)] == due.premiums(party, policy, shipment, prices)
  }

  rate: Rate = prices.rate_for(policy.clause) + prices.inland_rate * policy.reach.inland_ends
  by_rate =
    shipment.value.mul_div(rate.units * 110, 1_000_000, :half_up) else panic("both are bounded")
  is_least = by_rate < prices.least_premium
  Charge {
    name: "Insurance premium",
    working: if is_least { "The minimum" } else { "{rate}% of 110% of the value" },
    amount: if is_least { prices.least_premium } else { by_rate },
    follows: :party(party),
  }
}

fn fee_charge(fee: Fee, shipment: Shipment, extra_days: Int) -> Charge {
  claim item_of(result) == due.fee_item(fee, shipment, extra_days)

  per_unit = "{units_text(shipment)} × {money(fee.price)}"
  (times, working) = match fee.basis {
    :shipment => (1, "")
    :unit => (Int(shipment.units()), per_unit)
    :unit_day =>
      (shipment.units() * extra_days, "{per_unit} × {extra_days.with_noun("day", "days")}")
  }

  Charge {
    name: fee.name,
    working,
    amount: fee.price * times,
    follows: fee.follows,
    is_daily: fee.basis == :unit_day,
  }
}

pub fn units_text(shipment: Shipment) -> Text {
  match shipment.load {
    :full => shipment.containers.with_noun("container", "containers")
    :shared => "{shipment.cubic_meters} m³"
  }
}

// Writes an amount that isn't negative, as in "1,250.00".
pub fn money(amount: Sgd) -> Text {
  "{(amount.units / 100).with_commas()}.{(amount.units % 100).zero_pad(2)}"
}
