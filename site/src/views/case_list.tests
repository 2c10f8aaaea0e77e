import random
import test_tabs { css, open_tab, role, wait }
import ../helpers {
  band, enter, headline, on_1_march, open_rules, open_with, shown_shipment, totals,
}
import ../rules/terms { Term }

with test_tabs

test "each case shows what its title says" {
  tab = open_with(on_1_march)
  tab.click("Paid for, but not at risk")
  expect tab.is_visible("Seller pays, at the buyer's risk")
    and tab.has_text(css(".headline"), "CPT")
  tab.click("The ship beats its papers")
  expect tab.is_visible("The papers would arrive 10 days after the cargo.")
  tab.click("Insured, but not covered")
  expect band(tab, "Cover") == ["Uninsured 0% +36%", "All risks (A), buyer's policy 36% +64%"]
  tab.click("Nothing left to chance")
  expect tab.texts(css(".notices b")) == ["The papers arrive 18 days before the cargo."]

  // However many cases are opened, there's one offer to go back.
  expect tab.count(role(:button, "Go back")) == 1
}

test "the case of late papers takes the desk's shortest route, and the higher of two that tie" {
  tab = open_rules("Routes")
  enter(tab, "Singapore → Dubai: days at sea", "1")
  tab.click("The ship beats its papers")
  expect tab.has_text(headline, "CIF Dubai")
  expect tab.is_visible("The papers would arrive 12 days after the cargo.")
  expect totals(tab) == ["S$2,413.00", "S$10,175.00"]

  tab.click("Desk rules")
  tab.click("Routes")
  enter(tab, "Singapore → Dubai: days at sea", "2")
  tab.click("The ship beats its papers")
  expect tab.has_text(headline, "CIF Jakarta")
}

test "the clerk can have her own shipment back" {
  tab = open_with(on_1_march)
  tab.click("DDP")
  tab.click("The ship beats its papers")
  tab.click("Go back")
  expect tab.texts(headline) == ["DDP Rotterdam Delivered Duty Paid"]
}

test "her shipment outlasts a second case" {
  tab = open_with(on_1_march)
  tab.click("DDP")
  enter(tab, "Value in S$", "123456")
  tab.click("The ship beats its papers")
  tab.click("Nothing left to chance")
  tab.click("Go back")
  expect tab.texts(headline) == ["DDP Rotterdam Delivered Duty Paid"]
  expect tab.value("Value in S$") == "123456.00"
}

test "her shipment outlasts the time that a case takes to explain, and a reload" {
  tab = open_with(on_1_march)
  tab.click("DDP")
  tab.click("The ship beats its papers")
  wait(5m)
  expect tab.is_visible("Go back")
  tab.reload()
  tab.click("Go back")
  expect tab.texts(headline) == ["DDP Rotterdam Delivered Duty Paid"]
}

test "what's set aside is named, and stays until she discards it" {
  tab = open_with(on_1_march)
  tab.click("DDP")
  tab.click("The ship beats its papers")
  expect tab.is_visible("Your DDP shipment, Singapore → Rotterdam, was set aside for a case.")
  tab.click("Discard what's set aside")
  tab.reload()
  expect tab.has_text(headline, "CIF Jakarta") and not tab.is_visible("Go back")

  // The case that she kept is now her shipment.
  tab.click("Nothing left to chance")
  expect tab.is_visible("Your CIF shipment, Singapore → Jakarta, was set aside for a case.")
}

test "a case with only its date of sale changed isn't set aside, and the next has that date" {
  tab = open_with(on_1_march)
  tab.click("The ship beats its papers")
  enter(tab, "Sale agreed", "2027-03-04")

  // Nor does an edit's mark make it her work.
  tab.click("Desk rules")
  tab.type("FOB clears export", "Buyer")
  tab.click("Nothing left to chance")
  expect tab.value("Sale agreed") == "2027-03-04"
  tab.click("Go back")
  expect tab.has_text(headline, "CIF Rotterdam") and not tab.is_visible("Go back")
}

test "two tabs set work aside in turn, and either can go back through it" {
  (first, second) = (open_with(on_1_march), open_tab("/"))
  first.click("DDP")
  first.click("The ship beats its papers")
  second.click("FOB")
  second.click("Nothing left to chance")
  first.click("Go back")
  expect second.has_text(headline, "FOB Singapore")
  second.click("Go back")
  expect first.has_text(headline, "DDP Rotterdam") and not first.is_visible("Go back")
}

// Her work is any shipment but a case that she hasn't touched. Each gets a value of its own.
test "whatever she does meanwhile, going back passes through all of her work, latest first" {
  set_time_limit(240s)
  var rng = random.new(each(0..4))
  tab = open_with(on_1_march)
  var replaced = List<List<Text>>(), is_hers = true
  for turn in 0..20 {
    match rng.below(7) {
      0..=2 => {
        if is_hers { replaced.push(shown_shipment(tab)) }
        tab.click(Case.all[rng.below(Case.all.size)].title)
        is_hers = false
      }
      3 => {
        tab.click(css(".terms button", text: Term.all[rng.below(Term.all.size)].code))
        enter(tab, "Value in S$", "{1000 + turn}.00")
        is_hers = true
      }
      4 => wait(1m)
      5 => tab.reload()
      else => if replaced.pop() is some(hers) {
        tab.click("Go back")
        expect shown_shipment(tab) == hers
        is_hers = true
      }
    }

    expect tab.is_visible("Go back") == not replaced.is_empty()
  }

  for hers in replaced.reversed() {
    tab.click("Go back")
    expect shown_shipment(tab) == hers
  }
}
