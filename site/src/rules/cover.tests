const on_board = Handover { cost: :arrived, risk: :on_board }
const everywhere = Policy { reach: :door_to_door }

test "with no policy, the whole journey is one uninsured stretch" (handover: Handover) {
  insurance = Insurance { seller: Policy {}, buyer: Policy {}, is_assigned: true }
  expect insurance.band(handover) == [Stretch { start: 0, end: 9, value: Cover.uninsured }]
}

test "a buyer's door-to-door policy does nothing while the risk is the seller's" {
  insurance = Insurance { seller: Policy {}, buyer: everywhere, is_assigned: false }
  expect insurance.band(on_board) == [
    Stretch { start: 0, end: 4, value: Cover.uninsured },
    Stretch { start: 4, end: 9, value: Cover.insured(:all_risks, :buyer) },
  ]
}

test "a seller's policy protects the buyer only if it's assigned" {
  kept = Insurance { seller: everywhere, buyer: Policy {}, is_assigned: false }
  expect kept.cover_on(:voyage, on_board) == :uninsured
  assigned = Insurance { ..kept, is_assigned: true }
  expect assigned.cover_on(:voyage, on_board) == :insured(:all_risks, :seller)
}

test "where policies overlap, the wider one is shown" {
  basic = Policy { reach: :port_to_port, clause: :basic }
  insurance = Insurance { seller: basic, buyer: everywhere, is_assigned: true }
  expect insurance.cover_on(:voyage, on_board) == :insured(:all_risks, :buyer)
  expect insurance.cover_on(:lifting_on, on_board) == :insured(:basic, :seller)
}
