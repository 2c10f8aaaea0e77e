// What the page tests share.
import json
import test_tabs { BrowserTab, css, open_blank_tab, open_tab }
import time
import ./rules/desk { Desk }
import ./rules/route { Route }
import ./rules/sample { sample_desk }
import ./rules/shipment { Shipment }

// The page's first shipment, but agreed on a day that the tests can count from. It has no record of
// the clerk's policy, or of where its handovers came from.
pub const on_1_march = Shipment { agreed_on: time.Date { year: 2027, month: 3, day: 1 } }

pub const headline = css(".headline h2")

// These are options of the Route field.
pub const rotterdam = "Singapore → Rotterdam, 26 days"
pub const jakarta = "Singapore → Jakarta, 2 days"
pub const sydney = "Singapore → Sydney, 14 days"

pub fn open_with(shipment: Shipment) -> BrowserTab {
  tab = open_blank_tab()
  tab.visit("/")
  tab.store(:local, "shipment", json.encode(shipment))
  tab
}

pub fn open_jakarta() -> BrowserTab {
  tab = open_with(on_1_march)
  tab.type("Route", jakarta)
  tab
}

// With nothing saved, the page starts from its own first shipment, whose handovers are its term's.
pub fn open_rules(part: Str, saved: Shipment? = on_1_march) -> BrowserTab {
  tab = if saved is some(shipment) { open_with(shipment) } else { open_tab("/") }
  tab.click("Desk rules")
  tab.click(part)
  tab
}

// A piece that has been redrawn may have its properties in another order.
fn property(style: Str, name: Str) -> Text {
  rest = style.cut_text("{name}:").1 else panic("it has no {name}")
  rest.cut(';').0.trim()
}

// Where a piece of a drawing begins and how wide it is, as in "36% +28%".
pub fn place(tab: BrowserTab, selector: Str) -> Text {
  style = tab.attribute(css(selector), "style") else panic("a piece is placed by its style")
  "{property(style, "left")} +{property(style, "width")}"
}

// Reads a band back as it's drawn, with each piece's words and its place.
pub fn band(tab: BrowserTab, name: Str) -> List<Text> {
  pieces = "ol[aria-label='{name}'] li"
  texts = tab.texts(css(pieces))
  List.filled_by(texts.size, i => "{texts[i]} {place(tab, "{pieces}:nth-of-type({i + 1})")}")
}

pub fn enter(tab: BrowserTab, field: Str, text: Str) {
  tab.type(field, text)
  tab.press("enter")
}

pub fn add_wait(tab: BrowserTab, step: Str, earlier: Str) {
  tab.type("{step}: also waits for", earlier)
  tab.click(css("[role=option]", text: earlier))
}

// The seller's total and the buyer's.
pub fn totals(tab: BrowserTab) -> List<Text> {
  tab.click("Charges and documents")
  tab.texts(css(".total"))
}

pub fn copied(tab: BrowserTab) -> Text {
  tab.click("Copy the explanation")
  tab.copied() else ""
}

// What the seller's two fields show, as in "door_to_port, all_risks".
pub fn seller_fields(tab: BrowserTab) -> Text {
  "{tab.value("Seller's policy")}, {tab.value("Seller's clauses")}"
}

// The shipment as the page shows it: its term, ports, cargo, settlement, handovers and policies.
pub fn shown_shipment(tab: BrowserTab) -> List<Text> {
  fields: List<Text> = ["Value in S$", "Payment", "Cost passes", "Risk passes", "Buyer's policy"]
  tab.texts(css(".headline h2, .scene text, .choices [aria-pressed=true]"))
    + fields.map(field => tab.value(field))
    + [seller_fields(tab)]
}

pub fn saved_rules(tab: BrowserTab) -> Desk {
  json.decode<Desk>(tab.stored(:local, "desk") else return sample_desk())
}

pub fn shown_route(tab: BrowserTab) -> Route {
  id = tab.value("Route").to_int()
  saved_rules(tab).routes.first_where(route => route.id == id) else panic("it's a saved route")
}

pub fn pick_route(tab: BrowserTab, route: Route) { tab.type("Route", "{route.id}") }

pub fn load_text(tab: BrowserTab, text: Str) {
  tab.add_file("rules.json", "application/json", text.bytes)
  tab.type(css("input[type=file]"), "rules.json")
}

pub fn add_route_to(tab: BrowserTab, port: Str) {
  tab.click("Add a route")
  enter(tab, "Singapore → New port: to", port)
}

// The samples, with routes added in the order given.
pub fn colleagues_file(ports: [Str]) -> Text {
  var desk = sample_desk()
  for port in ports {
    desk.add_route()
    desk.set_route(Route { ..desk.routes[0], destination: port })
  }

  json.encode(desk)
}
