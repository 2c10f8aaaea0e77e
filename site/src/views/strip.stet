// The journey strip, with its points along the top and a band for each question.
import ../rules/journey { Handover, Point }
import ../rules/plan { Plan }
import ../state/quote
import ../state/store
import ../words
import ./band { CoverBand, HolderList, PapersBand, PartyBand }
import ./handle { Handle }
import ./scale
import ./scene { Scene }
import ./stage

pub view Strip(plan: Plan) {
  <div class="strip" id="strip">
    <p class="hint">"Pick a stage, or drag a knob to move a handover."</p>
    <div class="picture"><Scene plan={plan} leg={stage.shown}/><stage.LegButtons/></div>
    <Ruler plan={plan}/>
    <Row title="Cost" hint="Who pays">
      <PartyBand label="Cost" stretches={plan.cost} role=" pays"/>
      <Handle
        label="Cost handover"
        point={plan.shipment.handover.cost}
        on.preview={quote.preview_handover(value.map(cost => Handover {
          ..store.chosen_shipment.handover,
          cost,
        }))}
        on.pick={quote.pick_cost(value)}
      />
    </Row>
    <Split plan={plan}/>
    <Row title="Risk" hint="Who loses">
      <PartyBand label="Risk" stretches={plan.risk} role="'s risk"/>
      <Handle
        label="Risk handover"
        point={plan.shipment.handover.risk}
        on.preview={quote.preview_handover(value.map(risk => Handover {
          ..store.chosen_shipment.handover,
          risk,
        }))}
        on.pick={quote.pick_risk(value)}
      />
    </Row>
    <Row title="Cover" hint="Who insures"><CoverBand stretches={plan.cover}/></Row>
    <Row title="Papers" hint="Who holds"><PapersBand plan={plan}/></Row>
    <HolderList plan={plan}/>
  </div>
}

view Row(title: Str, hint: Str, children: view()) {
  <div class="lane">
    <p class="title"><b>{title}</b><small>{hint}</small></p>
    children()
  </div>
}

view Ruler(plan: Plan) {
  <ol class="ruler" aria-label="The cargo's dates">
    for point in Point.all {
      <li style.left="{scale.at_point(point)}%">
        <b>{point.label}</b>" "<small>{words.date(plan, plan.days.day_at(point))}</small>
      </li>
    }
  </ol>
}

// Brackets the legs that one party pays for while the other bears their risk.
view Split(plan: Plan) {
  cost = scale.at_point(plan.shipment.handover.cost)
  risk = scale.at_point(plan.shipment.handover.risk)

  <div class="split-row">
    if cost != risk {
      <p
        class.near-start={max(cost, risk) < 40.0}
        class.near-end={min(cost, risk) > 60.0}
        style.left="{min(cost, risk)}%"
        style.width="{(cost - risk).abs()}%"
      >
        <span>
          if cost > risk {
            "Seller pays, at the buyer's risk"
          } else {
            "Buyer pays, at the seller's risk"
          }
        </span>
      </p>
    }
  </div>
}
