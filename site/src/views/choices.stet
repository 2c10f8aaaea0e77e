// The form in which the clerk describes the shipment.
import ../rules/cover { Clause, Policy, Reach }
import ../rules/journey { Handover, Point }
import ../rules/plan { Plan }
import ../rules/shipment { Load, Payment, Release, Shipment }
import ../state/quote
import ../state/store { choose }
import ../words

pub view Choices(plan: Plan) {
  <div class="choices">
    <Cargo shipment={plan.shipment} route_id={plan.route.id}/>
    <Handovers handover={plan.shipment.handover}/>
    <Policies shipment={plan.shipment}/>
    <Settlement shipment={plan.shipment} uses_letter={plan.days.uses_letter}/>
  </div>
}

view Cargo(shipment: Shipment, route_id: Int) {
  <fieldset>
    <legend>"Cargo"</legend>
    <label class="whole">
      "Route"
      <select value={route_id} on.change={quote.pick_route(value)}>
        for route in store.rules.routes {
          <option value={route.id}>"{route.title()}, {words.days(route.sea_days)}"</option>
        }
      </select>
    </label>
    <div class="segmented whole" role="group" aria-label="Container">
      for load in Load.all {
        <button
          aria-pressed={load == shipment.load}
          on.click={choose(Shipment { ..store.chosen_shipment, load })}
        >
          {load.label}
        </button>
      }
    </div>
    <Quantity shipment={shipment}/>
    <label>
      "Value in S$"
      <input
        inputmode="decimal"
        value={shipment.value}
        on.change={choose(Shipment { ..store.chosen_shipment, value })}
      />
    </label>
    <label>
      "Sale agreed"
      <input
        type="date"
        value={shipment.agreed_on}
        on.change={choose(Shipment { ..store.chosen_shipment, agreed_on: value })}
      />
    </label>
    <label>
      "Ship sails"
      <input
        type="date"
        max="9999-12-31"
        value={shipment.sails_on}
        on.change={choose(Shipment { ..store.chosen_shipment, sails_on: value })}
      />
    </label>
  </fieldset>
}

view Quantity(shipment: Shipment) {
  match shipment.load {
    :full => <label>
      "Containers"
      <input
        inputmode="numeric"
        value={shipment.containers}
        on.change={choose(Shipment { ..store.chosen_shipment, containers: value })}
      />
    </label>
    :shared => <label>
      "Volume in m³"
      <input
        inputmode="numeric"
        value={shipment.cubic_meters}
        on.change={choose(Shipment { ..store.chosen_shipment, cubic_meters: value })}
      />
    </label>
  }
}

view Handovers(handover: Handover) {
  <fieldset>
    <legend>"Handover points"</legend>
    <label>
      "Cost passes"
      <PointSelect point={handover.cost} on.pick={quote.pick_cost(value)}/>
    </label>
    <label>
      "Risk passes"
      <PointSelect point={handover.risk} on.pick={quote.pick_risk(value)}/>
    </label>
  </fieldset>
}

pub view PointSelect(point: Point, on.pick: Point, ...select) {
  <select value={point} on.change={on.pick(value)} ...>
    for option in Point.all { <option value={option.name}>{option.label}</option> }
  </select>
}

view Policies(shipment: Shipment) {
  <fieldset>
    <legend>"Insurance"</legend>
    <PolicyFields
      holder="Seller"
      policy={shipment.seller_policy}
      on.pick={quote.pick_seller_policy(value)}
    />
    <PolicyFields
      holder="Buyer"
      policy={shipment.buyer_policy}
      on.pick={choose(Shipment { ..store.chosen_shipment, buyer_policy: value })}
    />
  </fieldset>
}

view PolicyFields(holder: Str, policy: Policy, on.pick: Policy) {
  <label>
    "{holder}'s policy"
    <select value={policy.reach} on.change={on.pick(Policy { ..policy, reach: value })}>
      for reach in Reach.all { <option value={reach.name}>{reach.label}</option> }
    </select>
  </label>
  <label>
    "{holder}'s clauses"
    <select
      disabled={not policy.is_taken_out()}
      value={policy.clause}
      on.change={on.pick(Policy { ..policy, clause: value })}
    >
      for clause in Clause.all { <option value={clause.name}>{clause.label}</option> }
    </select>
  </label>
}

view Settlement(shipment: Shipment, uses_letter: Bool) {
  <fieldset>
    <legend>"Payment and release"</legend>
    <select
      class="whole"
      aria-label="Payment"
      value={shipment.payment}
      on.change={choose(Shipment { ..store.chosen_shipment, payment: value })}
    >
      for payment in Payment.all { <option value={payment.name}>{payment.label}</option> }
    </select>
    <div class="segmented whole releases" role="group" aria-label="Release">
      for release in Release.all {
        <button
          aria-pressed={release == shipment.release}
          on.click={choose(Shipment { ..store.chosen_shipment, release })}
        >
          {release.label}
        </button>
      }
    </div>
    <small class="whole muted">"{shipment.payment.hint} {shipment.release.hint}"</small>
    <label class="whole tick" class.greyed={not shipment.release.sends_the_bill()}>
      <input
        type="checkbox"
        disabled={not shipment.release.sends_the_bill()}
        checked={shipment.wants_letter}
        on.change={choose(Shipment { ..store.chosen_shipment, wants_letter: checked })}
      />
      "Letter of indemnity if needed"
    </label>
    <small class="whole muted" role="status">
      if shipment.wants_letter { {letter_hint(shipment.release, uses_letter)} }
    </small>
  </fieldset>
}

table letter_hint(release: Release, uses_letter: Bool) -> Str {
  :telex or :waybill | _     => "The letter only applies to Paper or Electronic."
  _                  | true  => "The carrier accepts the letter until the bill comes."
  _                  | false => "The letter isn't needed, since the papers would come no later."
}
