import test_tabs { css, wait }
import ../helpers { on_1_march, open_with }

with test_tabs

const heading = css(".stage h3")

test "the voyage is shown first, and any other stage can be picked" {
  tab = open_with(on_1_march)
  expect tab.texts(css(".stage hgroup > *")) == ["Voyage", "10 Mar to 5 Apr"]
  expect tab.texts(css(".stage dd")) == [
    "The seller, S$2,350.00",
    "The buyer",
    "Major accidents (C), seller's policy",
    "Not yet issued → Seller → Seller's bank → On the way → Buyer's bank → Buyer",
  ]
  expect tab.attribute(css(".cargo"), "data-tone") == "buyer"

  tab.click("Haulage")
  expect tab.texts(css(".stage dd"))
    == ["The seller, S$220.00", "The seller", "Uninsured", "Not yet issued"]
  expect tab.attribute(css(".cargo"), "data-tone") == "seller"
}

test "playing goes from the first stage to the last, and then stops" {
  tab = open_with(on_1_march)
  tab.click("Play the journey")
  expect tab.texts(heading) == ["Loading"]
  wait(30s)
  expect tab.texts(heading) == ["Unloading"] and tab.is_visible("Play the journey")
}

test "pausing, or picking a stage, stops the journey there" {
  tab = open_with(on_1_march)
  tab.click("Play the journey")
  wait(3s)
  tab.click("Pause")
  wait(10s)
  expect tab.texts(heading) == ["Haulage"]
  tab.click("Play the journey")
  tab.click("Delivery")
  wait(10s)
  expect tab.texts(heading) == ["Delivery"]
}

test "play goes on from a pause, and starts over after the end or a pick" {
  tab = open_with(on_1_march)
  tab.click("Play the journey")
  expect tab.texts(heading) == ["Loading"]
  wait(7s)
  tab.click("Pause")
  expect tab.texts(heading) == ["Lifting on"]
  tab.click("Play the journey")
  expect tab.texts(heading) == ["Lifting on"]
  wait(3s)
  expect tab.texts(heading) == ["Voyage"]

  wait(30s)
  tab.click("Play the journey")
  expect tab.texts(heading) == ["Loading"]

  wait(3s)
  tab.click("Pause")
  tab.click("Delivery")
  tab.click("Play the journey")
  expect tab.texts(heading) == ["Loading"]
}

test "a pause at any stage is kept, unless she then picks that very stage" {
  leg = each(Leg.all)
  tab = open_with(on_1_march)
  tab.click("Play the journey")
  wait(time_per_leg * Int(leg) + 1s)
  tab.click("Pause")
  wait(1m)
  tab.click("Play the journey")
  expect tab.texts(heading) == [leg.label]
  tab.click(css(".legs button", text: leg.label))
  tab.click("Play the journey")
  expect tab.texts(heading) == ["Loading"]
}
