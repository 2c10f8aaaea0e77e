import test_tabs { css, wait }
import ../helpers { on_1_march, open_with }

with test_tabs

test "the voyage is shown first, and any other stage can be picked" {
  tab = open_with(on_1_march)
  expect tab.texts(css(".stage hgroup > *")) == ["Voyage", "10 Mar to 5 Apr"]
  expect tab.texts(css(".stage dd")) == [
    "The seller, S$2,350.00",
    "The buyer",
    "Major accidents (C), seller's policy",
    "Not yet issued → Seller → Seller's bank → On the way → Buyer's bank → Buyer",
  ]
  expect tab.attribute(css(".cargo"), "data-tone") == "buyer"

  tab.click("Haulage")
  expect tab.texts(css(".stage dd"))
    == ["The seller, S$220.00", "The seller", "Uninsured", "Not yet issued"]
  expect tab.attribute(css(".cargo"), "data-tone") == "seller"
}

test "playing goes from the first stage to the last, and then stops" {
  tab = open_with(on_1_march)
  tab.click("Play the journey")
  expect tab.texts(css(".stage h3")) == ["Loading"]
  wait(30s)
  expect tab.texts(css(".stage h3")) == ["Unloading"] and tab.is_visible("Play the journey")
}

test "pausing, or picking a stage, stops the journey there" {
  tab = open_with(on_1_march)
  tab.click("Play the journey")
  wait(3s)
  tab.click("Pause")
  wait(10s)
  expect tab.texts(css(".stage h3")) == ["Haulage"]
  tab.click("Play the journey")
  tab.click("Delivery")
  wait(10s)
  expect tab.texts(css(".stage h3")) == ["Delivery"]
}
