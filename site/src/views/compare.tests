import test_tabs { css }
import ../helpers { on_1_march, open_with }

with test_tabs

// Without insurance, the charges come to 21,520. CIF adds 88 and CIP adds 0.29% of 88,000.
test "each term has its own totals and uninsured days" {
  tab = open_with(on_1_march)
  tab.click("Compare terms")
  expect tab.texts(css(".compare td:nth-child(3)")) == [
    "S$290.00", "S$645.00", "S$860.00", "S$1,075.00", "S$3,425.00", "S$3,513.00", "S$3,500.00",
    "S$3,755.20", "S$4,170.00", "S$4,250.00", "S$21,090.00",
  ]
  expect tab.texts(css(".compare td:nth-child(4)"))[4..6] == ["S$18,095.00", "S$18,095.00"]
  expect tab.texts(css(".compare td:nth-child(5)"))[4..8]
    == ["35 days", "7 days", "35 days", "3 days"]
  widths = [1, 2].map(
    bar => tab.attribute(css(".compare tr:nth-child(7) .mini span:nth-child({bar}) i"), "style")
      else ""
  )
  expect widths[0].contains("72.5%") and widths[1].contains("18%")
}

test "choosing a row gives the totals that it promised" {
  tab = open_with(on_1_march)
  tab.click("Compare terms")
  tab.click("CIP Carriage and Insurance Paid To")
  tab.click("Charges and documents")
  expect tab.texts(css(".total")) == ["S$3,755.20", "S$18,020.00"]
}
