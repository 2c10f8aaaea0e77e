// The eleven Incoterms® 2020 rules, and the handovers that each of them allows.
import json { Json }
import ./cover { Clause }
import ./journey { Handover, Party, Point }

pub table Term | code: Str | title: Str {
  exw          | "EXW"     | "Ex Works"
  fca          | "FCA"     | "Free Carrier"
  fas          | "FAS"     | "Free Alongside Ship"
  fob          | "FOB"     | "Free on Board"
  cfr          | "CFR"     | "Cost and Freight"
  cif          | "CIF"     | "Cost, Insurance and Freight"
  cpt          | "CPT"     | "Carriage Paid To"
  cip          | "CIP"     | "Carriage and Insurance Paid To"
  dap          | "DAP"     | "Delivered at Place"
  dpu          | "DPU"     | "Delivered at Place Unloaded"
  ddp          | "DDP"     | "Delivered Duty Paid"
}

pub Term is Json

// How the desk reads a term. `required_cover` is what the seller has to buy for the buyer.
pub data TermRule {
  handover: Handover,
  exporter: Party,
  importer: Party,
  required_cover: Clause? = none,
}

pub TermRule is Json

table usual_handover(term: Term) -> Handover {
  :exw         => Handover { cost: :works, risk: :works }
  :fca         => Handover { cost: :depot, risk: :depot }
  :fas         => Handover { cost: :alongside, risk: :alongside }
  :fob         => Handover { cost: :on_board, risk: :on_board }
  :cfr or :cif => Handover { cost: :arrived, risk: :on_board }
  :cpt or :cip => Handover { cost: :landed, risk: :depot }
  :dap or :ddp => Handover { cost: :buyer_door, risk: :buyer_door }
  :dpu         => Handover { cost: :unloaded, risk: :unloaded }
}

pub fn Term.standard_rule(self) -> TermRule {
  claim @allows(result.handover)

  TermRule {
    handover: usual_handover(self),
    exporter: if self == :exw { :buyer } else { :seller },
    importer: if self == :ddp { :seller } else { :buyer },
    required_cover: match self {
      :cif => :basic
      :cip => :all_risks
      else => none
    },
  }
}

// Whether a contract could name these points and still be this term as it's published.
pub fn Term.allows(self, handover: Handover) -> Bool {
  // Only the four C terms let the cost and the risk end at different places.
  claim if result {
    (handover.cost != handover.risk) == (self is :cfr | :cif | :cpt | :cip)
  }

  (cost, risk) = (handover.cost, handover.risk)
  match self {
    :exw => cost == risk and risk == :works
    :fca => cost == risk and risk is :on_truck | :depot
    :fas => cost == risk and risk == :alongside
    :fob => cost == risk and risk == :on_board
    :cfr | :cif => risk == :on_board and cost is :arrived | :landed
    :cpt | :cip => (risk is :on_truck | :depot) and Int(cost) >= Int(Point.arrived)
    :dap | :ddp => cost == risk and risk is :arrived | :buyer_door
    :dpu => cost == risk and risk is :landed | :released | :unloaded
  }
}

// Four terms hand the risk over at the ship, which suits loose cargo. This gives their
// counterparts.
pub fn Term.for_containers(self) -> Term? {
  match self {
    :fas | :fob => :fca
    :cfr => :cpt
    :cif => :cip
    else => none
  }
}

pub fn matching(handover: Handover) -> List<Term> { Term.all.filter(term => term.allows(handover)) }

expect matching(Handover { cost: :landed, risk: :on_board }) == [Term.cfr, Term.cif]
expect matching(Handover { cost: :on_truck, risk: :on_truck }) == [Term.fca]
expect matching(Handover { cost: :buyer_door, risk: :depot }) == [Term.cpt, Term.cip]
expect matching(Handover { cost: :depot, risk: :arrived }) == []
expect Term.all.filter(term => term.standard_rule().exporter == :buyer) == [Term.exw]
expect Term.all.filter(term => term.standard_rule().importer == :seller) == [Term.ddp]
