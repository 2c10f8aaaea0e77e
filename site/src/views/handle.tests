import test_tabs { BrowserTab, css }
import ../helpers { band, on_1_march, open_with }

with test_tabs

const risk_on_board: List<Text> = ["Seller's risk 0% +36%", "Buyer's risk 36% +64%"]
const risk_at_depot: List<Text> = ["Seller's risk 0% +18%", "Buyer's risk 18% +82%"]

fn drag_risk_to_depot() -> BrowserTab {
  tab = open_with(on_1_march)
  tab.point_at("Risk handover", 10.0, 10.0)
  tab.pointer_down()
  tab.point_at(css("#strip"), tab.bounding_box(css("#strip")).width * 0.2, 50.0)
  tab
}

test "the strip follows a drag, which is kept once it's dropped" {
  tab = drag_risk_to_depot()
  expect band(tab, "Risk") == risk_at_depot
  tab.pointer_up()
  tab.point_at(css("#strip"), 5.0, 50.0)
  tab.reload()
  expect band(tab, "Risk") == risk_at_depot and tab.value("Cost passes") == "arrived"
}

test "Escape calls a drag off" {
  tab = drag_risk_to_depot()
  tab.press("escape")
  tab.point_at(css("#strip"), 5.0, 50.0)
  tab.pointer_up()
  expect band(tab, "Risk") == risk_on_board and tab.value("Seller's policy") == "port_to_port"
}

test "a touch that the browser takes over changes nothing" {
  tab = open_with(on_1_march)
  tab.finger_down("Risk handover", 10.0, 10.0)
  tab.finger_move(css("#strip"), tab.bounding_box(css("#strip")).width * 0.2, 50.0)
  expect band(tab, "Risk") == risk_at_depot
  tab.cancel_touch()
  expect band(tab, "Risk") == risk_on_board
}

test "the keys move a handover, and stop at the ends" {
  tab = open_with(on_1_march)
  tab.press_in("Cost handover", "right")
  expect tab.value("Cost passes") == "landed"
  for key in ["end", "right"] { tab.press(key) }
  expect band(tab, "Cost") == ["Seller pays 0% +100%"]
  for key in ["home", "left"] { tab.press(key) }
  expect band(tab, "Cost") == ["Buyer pays 0% +100%"] and band(tab, "Risk") == risk_on_board
}
