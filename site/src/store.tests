// What becomes of the seller's policy as the clerk tries other terms, handovers and rules.
import test_tabs { BrowserTab, css, open_tab }
import ./helpers { seller_fields, totals }

with test_tabs

const short_of_cip = "The seller's policy falls short of CIP."

// The seller's premium and total.
fn seller_pays(tab: BrowserTab) -> List<Text> {
  total = totals(tab)[0]
  tab.texts(css("article[aria-label=Seller] tbody tr:last-child td:last-child")) + [total]
}

fn gaps(tab: BrowserTab) -> List<Text> {
  tab.texts(css(".notices b")).filter(title => title.starts_with("Uninsured"))
}

test "a door-to-door policy outlasts CIP, CIF and FOB" {
  tab = open_tab("/")
  tab.click("Insure the seller door to door")
  tab.click("Switch to CIP")
  expect seller_fields(tab) == "door_to_door, all_risks" and gaps(tab) == []
  expect seller_pays(tab) == ["290.40", "S$3,790.40"]
  tab.click("CIF")
  expect seller_fields(tab) == "door_to_door, basic"
  expect seller_pays(tab) == ["158.40", "S$3,583.40"]
  tab.click("FOB")
  expect seller_fields(tab) == "door_to_door, basic"
  expect gaps(tab) == ["Uninsured: On board to Unloaded."]
}

test "the terms are compared with her policy" {
  tab = open_tab("/")
  tab.click("Insure the seller door to door")
  tab.click("Compare terms")
  cip_row = tab.texts(css(".compare tr:nth-child(8) td"))
  expect cip_row[0].starts_with("CIP") and cip_row[2..] == ["S$3,790.40", "S$18,020.00", "0 days"]
}

test "a policy that happens to be CIP's least is still hers, even after a reload" {
  tab = open_tab("/")
  tab.click("DAP")
  tab.type("Seller's policy", "Door to port")
  tab.click("CIP")
  tab.reload()
  tab.click("DAP")
  expect seller_fields(tab) == "door_to_port, all_risks"
  expect seller_pays(tab) == ["255.20", "S$4,425.20"]
}

test "her clauses stay when CIP's longer reach goes" {
  tab = open_tab("/")
  tab.type("Seller's clauses", "All risks")
  tab.click("CIP")
  expect seller_fields(tab) == "door_to_port, all_risks" and seller_pays(tab)[0] == "255.20"
  tab.click("CIF")
  expect seller_fields(tab) == "port_to_port, all_risks" and seller_pays(tab)[0] == "220.00"
}

test "CIP adds the end that her policy lacks, and keeps the one that it has" {
  tab = open_tab("/")
  tab.click("FOB")
  tab.type("Seller's policy", "Port to door")
  tab.type("Seller's clauses", "Major accidents")
  tab.click("CIP")
  expect seller_fields(tab) == "door_to_door, all_risks"
  tab.click("FOB")
  expect seller_fields(tab) == "port_to_door, basic" and seller_pays(tab)[0] == "123.20"
}

test "buying the required policy widens hers, for as long as the term lasts" {
  tab = open_tab("/")
  tab.click("CIP")
  tab.type("Seller's policy", "Door to door")
  tab.type("Seller's clauses", "Major accidents")
  expect tab.is_visible(short_of_cip)
  tab.click("Buy that policy")
  expect seller_fields(tab) == "door_to_door, all_risks" and not tab.is_visible(short_of_cip)
  tab.click("CPT")
  expect seller_fields(tab) == "door_to_door, basic" and seller_pays(tab)[1] == "S$3,658.40"
}

test "if she has chosen none, the least policy follows the handovers and goes with the term" {
  tab = open_tab("/")
  tab.click("CIP")
  expect seller_fields(tab) == "door_to_port, all_risks"
  tab.type("Cost passes", "Buyer's door")
  expect seller_fields(tab) == "door_to_door, all_risks"
  tab.type("Cost passes", "Landed")
  expect seller_fields(tab) == "door_to_port, all_risks"
  tab.click("FOB")
  expect tab.value("Seller's policy") == "nowhere"
}

test "moving a handover there and back takes nothing from her policy" {
  tab = open_tab("/")
  tab.click("CIP")
  tab.type("Seller's policy", "Door to door")
  tab.type("Cost passes", "Buyer's door")
  tab.type("Cost passes", "Landed")
  expect seller_fields(tab) == "door_to_door, all_risks"
}

test "a desk's stricter rule widens her policy, and Undo gives it back" {
  tab = open_tab("/")
  tab.click("Insure the seller door to door")
  tab.click("Desk rules")
  tab.type("CIF required cover", "All risks (A)")
  expect seller_fields(tab) == "door_to_door, all_risks"
  tab.click("Undo")
  expect seller_fields(tab) == "door_to_door, basic"
}

test "a shipment that she goes back to follows the rules as they now are" {
  tab = open_tab("/")
  tab.click("Desk rules")
  tab.click("Paid for, but not at risk")
  tab.type("CIF required cover", "No")
  tab.click("Go back")
  expect tab.has_text(css(".headline h2"), "CIF") and tab.value("Seller's policy") == "nowhere"
}
