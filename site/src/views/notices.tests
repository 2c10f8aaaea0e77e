import test_tabs { css, role }
import ../helpers { band, on_1_march, open_with }
import ../rules/shipment { Shipment }

with test_tabs

const notice = css(".notices p")
const titles = css(".notices b")

test "the first shipment has papers in time, and a gap for each party" {
  tab = open_with(on_1_march)
  expect tab.count(role(:alert)) == 0 and not tab.is_visible("Papers late")
  expect tab.texts(notice)[..3] == [
    "The papers arrive 12 days before the cargo. The ship is in on 5 Apr, and the buyer has the bill of lading on 24 Mar.",
    "Uninsured: Seller's door to Alongside. For 4 days, the seller stands to lose S$80,000.00.",
    "Uninsured: Landed to Unloaded. For 3 days, the buyer stands to lose S$80,000.00.",
  ]
}

test "a short voyage warns of late papers, and each remedy does what it says" {
  tab = open_with(Shipment { ..on_1_march, route_id: 3 })
  expect tab.texts(titles)[0] == "The papers would arrive 9 days after the cargo."
  expect tab.has_text(role(:alert), "The cargo sits for 9 days, at the buyer's risk.")
  expect tab.is_visible("Papers late")
  tab.click("Release electronically: 8 days late")
  expect tab.texts(titles)[0] == "The papers would arrive 8 days after the cargo."
  tab.click("Cash in advance, electronic release: 1 day late")
  expect tab.texts(titles)[0] == "The papers would arrive 1 day after the cargo."
  expect tab.texts(css(".urgent button"))
    == ["Telex release: cargo released 15 Mar", "Sea waybill: cargo released 15 Mar"]
}

test "papers that come with the ship aren't late" {
  tab = open_with(Shipment { ..on_1_march, route_id: 4, release: :electronic })
  expect tab.texts(titles)[0] == "The papers arrive on the same day as the cargo."
}

test "insuring both parties leaves no gap" {
  tab = open_with(on_1_march)
  tab.click("FOB")
  tab.click("Insure the buyer door to door")
  expect tab.has_text(css(".notices"), "The buyer's policy won't pay the seller.")
  tab.click("Insure the seller door to door")
  expect band(tab, "Cover")
    == ["All risks (A), seller's policy 0% +36%", "All risks (A), buyer's policy 36% +64%"]
  expect not tab.has_text(css(".notices"), "Uninsured")
}

test "moved handovers are named, and switching to their term keeps them" {
  tab = open_with(on_1_march)
  tab.type("Risk passes", "On truck")
  expect tab.texts(notice)[1] == "These handovers aren't standard CIF. They fit CPT or CIP."
  expect tab.texts(css(".terms .fits")) == ["CPT", "CIP"] and tab.is_visible("Varied")
  tab.click("Switch to CIP")
  expect tab.value("Risk passes") == "on_truck" and tab.value("Cost passes") == "arrived"
  expect tab.value("Seller's clauses") == "all_risks" and not tab.is_visible("Varied")
}

test "a seller who drops the policy under CIF is told" {
  tab = open_with(on_1_march)
  tab.type("Seller's policy", "No policy")
  expect tab.texts(titles)[1..4] == [
    "The seller's policy falls short of CIF.",
    "Uninsured: Seller's door to On board.",
    "Uninsured: On board to Unloaded.",
  ]
  tab.click("Buy that policy")
  expect tab.value("Seller's policy") == "port_to_port"
}

test "held cargo is at the risk of whoever bears it, and not of whoever pays" {
  tab = open_with(Shipment { ..on_1_march, route_id: 3 })
  tab.type("Cost passes", "Buyer's door")
  expect tab.has_text(role(:alert), "at the buyer's risk")
  tab.type("Risk passes", "Unloaded")
  expect tab.has_text(role(:alert), "at the seller's risk")
  expect tab.has_text(css(".headline"), "But the risk passes to the buyer 1 day later")
}
