import json
import test_tabs { BrowserTab, css, open_tab }
import time
import ../helpers { band, enter, headline, on_1_march, open_with }
import ../rules/shipment { Pick }
import ../rules/sources { Source, Sources }

with test_tabs

test "the route and the day of the sale set the dates" {
  tab = open_with(on_1_march)
  tab.type("Route", "Shanghai → Singapore, 6 days")
  tab.type("Sale agreed", "2027-12-20")
  tab.press("tab")
  expect tab.texts(headline) == ["CIF Singapore Cost, Insurance and Freight Papers late"]
  expect tab.texts(css(".ruler small"))[4..6] == ["29 Dec", "4 Jan"]
}

test "the handover points can be chosen one at a time, and a required policy follows them" {
  tab = open_with(on_1_march)
  tab.type("Risk passes", "Origin depot")
  expect band(tab, "Risk") == ["Seller's risk 0% +18%", "Buyer's risk 18% +82%"]
  expect band(tab, "Cost") == ["Seller pays 0% +64%", "Buyer pays 64% +36%"]
  expect tab.value("Seller's policy") == "door_to_port"
  tab.type("Cost passes", "On truck")
  expect tab.is_visible("Buyer pays, at the seller's risk")
}

test "a buyer's policy closes the gap that's at the buyer's risk, and no other" {
  tab = open_with(on_1_march)
  expect tab.is_disabled("Buyer's clauses")
  tab.type("Buyer's policy", "Door to door")
  expect band(tab, "Cover") == [
    "Uninsured 0% +27.5%",
    "Major accidents (C), seller's policy 27.5% +8.5%",
    "All risks (A), buyer's policy 36% +64%",
  ]
}

test "the payment and the release decide who handles the papers" {
  tab = open_with(on_1_march)
  tab.type("Payment", "Open account")
  holders = css("ol[aria-label='Papers'] li")
  expect tab.texts(holders) == ["Not yet issued", "Seller", "On the way", "Buyer", "Surrendered"]
  tab.click("Electronic")
  expect tab.texts(holders) == ["Not yet issued", "Seller", "Buyer", "Surrendered"]
}

test "the letter's tick and its label are grey just while the tick is disabled" {
  tab = open_with(on_1_march)
  for (release, is_grey) in [
    ("Telex release", true),
    ("Electronic", false),
    ("Sea waybill", true),
    ("Paper", false),
  ] {
    tab.click(release)
    expect tab.is_disabled("Letter of indemnity if needed") == is_grey
    expect tab.is_visible(css(".tick.greyed")) == is_grey
  }
}

test "a quantity that can't be shipped is refused, and each kind of load keeps its own" {
  tab = open_tab("/")
  for typed in ["3", "0", "many", ""] {
    tab.type("Containers", typed)
    tab.press("tab")
  }

  tab.click("Shared container")
  expect tab.value("Volume in m³") == "6"
  tab.reload()
  tab.click("Full container")
  expect tab.value("Containers") == "3"
}

test "the page still works when nothing can be saved" {
  tab = open_tab("/")
  tab.set_storage_full(true)
  tab.click("DDP")
  tab.click("Shared container")
  expect band(tab, "Risk") == ["Seller's risk 0% +91.5%", "Buyer's risk 91.5% +8.5%"]
}

test "a date can be typed a key at a time" {
  tab = open_with(on_1_march)
  tab.focus("Sale agreed")
  for key in ["1", "1", "1", "1", "2", "0", "2", "8", "tab"] { tab.press(key) }
  expect tab.value("Sale agreed") == "2028-11-11" and tab.texts(css(".ruler small"))[0] == "15 Nov"
}

const her_policy = Policy { reach: :port_to_door, clause: :basic }
const marked = Source { mark: 7 }

// Nothing here is as the page first has it, so a field that's reset would show.
const unusual = Shipment {
  ..on_1_march,
  sails_on: time.Date { year: 2027, month: 3, day: 25 },
  route_id: 4,
  load: :shared,
  containers: 3,
  cubic_meters: 17,
  value: 1234.56,
  term: :dap,
  handover: Handover { cost: :arrived, risk: :arrived },
  seller_policy: her_policy,
  seller_pick: Pick { policy: her_policy },
  buyer_policy: Policy { reach: :door_to_port, clause: :basic },
  payment: :collection,
  release: :electronic,
  sources: Sources { route: marked, cost: marked, risk: marked },
}

// Uses one control on the unusual shipment, and gives the shipment that's then saved.
fn saved_after(tab: BrowserTab, use: fn()) -> Shipment {
  tab.store(:local, "shipment", json.encode(unusual))
  use()
  json.decode<Shipment>(tab.stored(:local, "shipment") else "")
}

fn with_hers(policy: Policy) -> Shipment {
  Shipment { ..unusual, seller_policy: policy, seller_pick: Pick { policy } }
}

test "a term, a handover or the seller's policy is changed alone" {
  tab = open_with(unusual)
  by_term = Source { is_by_term: true }
  fob = Shipment {
    ..unusual,
    term: :fob,
    handover: Handover { cost: :on_board, risk: :on_board },
    sources: Sources { route: marked, cost: by_term, risk: by_term },
  }

  expect saved_after(tab, () => tab.click("FOB")) == fob
  tab.click("Compare terms")
  expect saved_after(tab, () => tab.click("FOB Free on Board")) == fob

  cost_moved = Shipment {
    ..unusual,
    handover: Handover { cost: :landed, risk: :arrived },
    sources: Sources { route: marked, risk: marked },
  }

  expect saved_after(tab, () => tab.type("Cost passes", "Landed")) == cost_moved
  expect saved_after(tab, () => tab.press_in("Cost handover", "right")) == cost_moved
  risk_moved = Shipment {
    ..unusual,
    handover: Handover { cost: :arrived, risk: :on_board },
    sources: Sources { route: marked, cost: marked },
  }

  expect saved_after(tab, () => tab.type("Risk passes", "On board")) == risk_moved
  expect saved_after(tab, () => tab.press_in("Risk handover", "left")) == risk_moved

  everywhere = with_hers(Policy { reach: :door_to_door, clause: :basic })
  expect saved_after(tab, () => tab.type("Seller's policy", "Door to door")) == everywhere
  expect saved_after(tab, () => tab.click("Insure the seller door to door")) == everywhere
  expect saved_after(tab, () => tab.type("Seller's clauses", "All risks"))
    == with_hers(Policy { reach: :port_to_door, clause: :all_risks })
}

test "every other control changes just its own field" {
  tab = open_with(unusual)
  expect saved_after(tab, () => tab.type("Route", "Singapore → Sydney, 14 days"))
    == Shipment { ..unusual, route_id: 5, sources: Sources { cost: marked, risk: marked } }
  expect saved_after(tab, () => enter(tab, "Volume in m³", "9"))
    == Shipment { ..unusual, cubic_meters: 9 }
  expect saved_after(tab, () => enter(tab, "Value in S$", "70"))
    == Shipment { ..unusual, value: 70 }
  expect saved_after(tab, () => {
    tab.click("Full container")
    enter(tab, "Containers", "8")
  }) == Shipment { ..unusual, load: :full, containers: 8 }

  expect saved_after(tab, () => enter(tab, "Sale agreed", "2027-03-02"))
    == Shipment { ..unusual, agreed_on: time.Date { year: 2027, month: 3, day: 2 } }
  expect saved_after(tab, () => enter(tab, "Ship sails", "2027-04-02"))
    == Shipment { ..unusual, sails_on: time.Date { year: 2027, month: 4, day: 2 } }
  expect saved_after(tab, () => enter(tab, "Ship sails", ""))
    == Shipment { ..unusual, sails_on: none }
  expect saved_after(tab, () => tab.type("Buyer's policy", "Port to port"))
    == Shipment { ..unusual, buyer_policy: Policy { reach: :port_to_port, clause: :basic } }
  expect saved_after(tab, () => tab.type("Buyer's clauses", "All risks"))
    == Shipment { ..unusual, buyer_policy: Policy { reach: :door_to_port, clause: :all_risks } }
  expect saved_after(tab, () => tab.type("Payment", "Open account"))
    == Shipment { ..unusual, payment: :open_account }
  expect saved_after(tab, () => tab.click("Paper")) == Shipment { ..unusual, release: :paper }
  expect saved_after(tab, () => tab.click("Letter of indemnity if needed"))
    == Shipment { ..unusual, wants_letter: true }
}
