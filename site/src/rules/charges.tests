import time
import ./terms { Term }

const sample = Shipment { agreed_on: time.Date { year: 2027, month: 3, day: 1 }, containers: 2 }

const lane = Route {
  id: 1,
  origin: "Here",
  destination: "There",
  sea_days: 9,
  courier_days: 2,
  per_container: 1000,
  per_cubic_meter: 50.5,
  import_tax: 9,
}

const prices = Tariff {
  fees: [
    Fee { id: 1, name: "Storage", follows: :leg(:arrival_port), price: 10, basis: :unit_day },
    Fee {
      id: 2,
      name: "Crane",
      condition: :full,
      follows: :leg(:lifting_on),
      price: 70,
      basis: :unit,
    },
    Fee { id: 3, name: "Permit", follows: :export_clearance, price: 25 },
  ],
}

fn lines(charges: [Charge]) -> List<Text> { charges.map(it => "{it.name} {money(it.amount)}") }

test "full containers are charged by the box, in the order of the journey" {
  expect lines(price(sample, lane, prices, 8, false)) == [
    "Permit 25.00", "Crane 140.00", "Ocean freight 2,000.00", "Storage 60.00",
    "Import duty and tax 7,200.00", "Insurance premium 88.00",
  ]
}

test "a shared container is charged by volume, and the last free day is free" {
  shared = Shipment { ..sample, load: :shared, value: 999.95 }
  expect lines(price(shared, lane, prices, 5, false)) == [
    "Permit 25.00",
    "Ocean freight 303.00",
    "Import duty and tax 90.00",
    "Insurance premium 40.00",
  ]
}

test "each end that's inland adds to a premium" {
  expect premium(:buyer, Policy { reach: :door_to_door }, sample, prices).amount == 290.40
}

test "the terms move charges between the accounts" {
  charges = price(sample, lane, prices, 8, false)
  seller_pays = Term.all.map(term => {
    rule = term.standard_rule()
    money(total(share_out(charges, rule.handover, rule).seller))
  })

  expect seller_pays == [
    "88.00", "113.00", "113.00", "253.00", "2,253.00", "2,253.00", "2,253.00", "2,253.00",
    "2,313.00", "2,313.00", "9,513.00",
  ]
}

test "each fee that's due is charged once" (
  shipment: Shipment,
  any_prices: Tariff,
  uses_letter: Bool,
) {
  var named = copy any_prices
  for i in 0..named.fees.size { named.fees[i].name = "Fee {i}" }
  charges = price(shipment, lane, named, named.free_days + 1, uses_letter)
  for fee in named.fees {
    times = if fee.condition.holds_for(shipment, uses_letter) { 1 } else { 0 }
    expect charges.count(charge => charge.name == fee.name) == times
  }
}
