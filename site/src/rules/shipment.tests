const monday = time.Date { year: 2027, month: 3, day: 1 }

fn after_choosing(take shipment: Shipment, term: Term) -> Shipment {
  rule = term.standard_rule()
  shipment.change_term(term, rule.handover, shipment.term.standard_rule(), rule)
  shipment
}

test "the policy that CIF required goes with it, and CIP buys a wider one" {
  fob = after_choosing(Shipment { agreed_on: monday }, :fob)
  expect fob.handover == Handover { cost: :on_board, risk: :on_board }
  expect not fob.seller_policy.is_taken_out()
  expect after_choosing(fob, :cip).seller_policy
    == Policy { reach: :door_to_port, clause: :all_risks }
}

test "a policy that the clerk chose outlasts any change of term" {
  chosen = Policy { reach: :door_to_door }
  for term in Term.all {
    expect after_choosing(Shipment { agreed_on: monday, seller_policy: chosen }, term).seller_policy
      == chosen
  }
}
