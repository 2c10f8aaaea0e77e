// What each document and event depends on, said of the dates that the page shows. Nothing here
// reads the tables in steps.stet, so a need that's dropped from them fails these proofs.
import ./plan { Plan }
import ./steps { Step }

pub proof fn before_the_cargo_leaves(plan: Plan) {
  spec days = plan.days
  spec shipment = plan.shipment

  // The packing list describes packed goods, and the declaration quotes all three papers.
  claim days.follows(:packing_list, :packed)
  claim days.follows(:export_permit, :invoice)
    and days.follows(:export_permit, :booking)
    and days.follows(:export_permit, :packing_list)

  // The seller doesn't part with the goods until they have a ship, and the money is safe.
  claim days.follows(:collected, :packed) and days.follows(:collected, :booking)
  claim if shipment.payment == :advance {
    days.follows(:prepayment, :invoice) and days.follows(:collected, :prepayment)
  }

  claim if shipment.payment == :credit { days.follows(:collected, :credit) }

  // A certificate names the value and the ship, and is in hand before there can be a loss.
  claim every (certificate, policy) in [
    (Step.seller_cover, shipment.seller_policy),
    (Step.buyer_cover, shipment.buyer_policy),
  ] {
    if policy.reach != :nowhere {
      days.follows(certificate, :invoice)
        and days.follows(certificate, :booking)
        and days.follows(:collected, certificate)
    }
  }
}

pub proof fn at_the_origin_port(plan: Plan) {
  spec days = plan.days
  spec shipment = plan.shipment

  // The depot can't weigh or sign for cargo that it hasn't had.
  claim days.follows(:at_depot, :collected)
  claim match shipment.load {
    :full => days.follows(:weighing, :at_depot) and days.follows(:alongside, :weighing)
    :shared => days.follows(:receipt, :at_depot)
      and days.follows(:stuffed, :receipt)
      and days.follows(:alongside, :stuffed)
  }

  claim days.follows(:alongside, :export_permit) and days.follows(:on_board, :alongside)

  // The bill or the waybill says that the cargo is on board, and the certificate of origin quotes
  // it.
  spec carriers_paper = if shipment.release == :waybill { Step.waybill } else { Step.bill }
  claim days.follows(carriers_paper, :on_board)
  claim days.follows(:origin_proof, carriers_paper) and days.follows(:origin_proof, :invoice)
}

pub proof fn as_the_papers_travel(plan: Plan) {
  spec days = plan.days
  spec shipment = plan.shipment
  spec crossing = if shipment.release == :paper { Step.couriered } else { Step.transferred }

  // The seller sends a full set.
  spec carriers_paper = if shipment.release == :waybill { Step.waybill } else { Step.bill }
  claim every paper in [Step.invoice, Step.packing_list, carriers_paper, Step.origin_proof] {
    days.follows(:sent, paper)
  }

  claim if shipment.seller_policy.reach != :nowhere { days.follows(:sent, :seller_cover) }
  claim days.follows(crossing, :sent) and days.follows(:received, crossing)

  // Banks pass the papers on in turn, and give them up only for payment.
  claim if shipment.payment is :collection | :credit {
    days.follows(:forwarded, :sent)
      and days.follows(crossing, :forwarded)
      and days.follows(:paid, crossing)
      and days.follows(:received, :paid)
  }

  // Under a credit, each bank checks them while it has them.
  claim if shipment.payment == :credit {
    days.follows(:first_check, :sent)
      and days.follows(:forwarded, :first_check)
      and days.follows(:second_check, crossing)
      and days.follows(:paid, :second_check)
  }

  // The seller can't surrender a bill that isn't issued, and won't until the bank has been paid.
  claim if shipment.release == :telex {
    days.follows(:telex, :bill)
      and (shipment.payment is :advance | :open_account or days.follows(:telex, :paid))
  }
}

pub proof fn at_the_arrival_port(plan: Plan) {
  spec days = plan.days
  spec shipment = plan.shipment

  claim days.follows(:arrived, :on_board)
  claim days.follows(:arrival_notice, :arrived) and days.follows(:landed, :arrived)

  // Customs wants the goods' value and origin.
  claim every paper in [Step.invoice, Step.origin_proof, Step.arrival_notice] {
    days.follows(:import_permit, paper)
  }

  // No delivery order is begun before the paper that the carrier accepts for it.
  claim days.follows(:delivery_order, :arrival_notice)
  spec has_letter = plan.documents(:buyer).has(:indemnity)
  claim match shipment.release {
    :paper | :electronic if has_letter => days.follows(:delivery_order, :indemnity)
    :paper | :electronic => days.follows(:delivery_order, :received)
    :telex => days.follows(:delivery_order, :telex)
    :waybill => days.follows(:delivery_order, :waybill)
  }

  // The letter names a bill that has been issued, for cargo that has come.
  claim if has_letter {
    days.follows(:indemnity, :bill) and days.follows(:indemnity, :arrival_notice)
  }

  // The terminal lets the cargo go only when both have agreed.
  claim days.follows(:released, :import_permit) and days.follows(:released, :delivery_order)
  claim days.follows(:released, :landed)
  claim if shipment.load == :shared {
    days.follows(:unpacked, :landed) and days.follows(:released, :unpacked)
  }

  claim days.follows(:at_door, :released) and days.follows(:unloaded, :at_door)
}
