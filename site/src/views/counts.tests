import test_tabs { css }
import ../helpers { count_cells, enter, open_order, spot, track }

with test_tabs

test "at first the count is of the rows left to weave" {
  tab = open_order()
  expect count_cells(tab) == "Red|416|208 g|Blue|134|67 g|Gold|0|0 g"
  expect tab.texts(css(".total")) == ["Rows 6 to 60 have 550 knots, which take 275 g."]
  enter(tab, "Rows woven", "60")
  expect tab.texts(css(".total")) == ["Rows 1 to 60 have 600 knots, which take 300 g."]
}

test "both ends are counted, whichever comes first" {
  tab = open_order()
  (from, to) = each(("10", "31"), ("31", "10"))
  enter(tab, "From row", from)
  enter(tab, "To row", to)
  expect count_cells(tab) == "Red|131|66 g|Blue|89|45 g|Gold|0|0 g"
  expect tab.texts(css(".total")) == ["Rows 10 to 31 have 220 knots, which take 110 g."]
}

test "one row can be counted, and ends that are off the chart come onto it" {
  tab = open_order()
  enter(tab, "From row", "33")
  enter(tab, "To row", "33")
  expect count_cells(tab) == "Red|1|1 g|Blue|9|5 g|Gold|0|0 g"
  enter(tab, "From row", "-5")
  enter(tab, "To row", "500")
  expect (tab.value("From row"), tab.value("To row")) == ("1", "60")
  expect count_cells(tab) == "Red|466|233 g|Blue|134|67 g|Gold|0|0 g"
}

test "a drag along a lane picks the rows, until it's let go" {
  tab = open_order()
  tab.point_at(track("Red"), spot(tab, 12).0, 20.0)
  tab.pointer_down()
  tab.point_at(track("Red"), spot(tab, 20).0, 20.0)
  tab.pointer_up()
  tab.point_at(track("Red"), spot(tab, 50).0, 20.0)
  expect count_cells(tab) == "Red|20|10 g|Blue|70|35 g|Gold|0|0 g"
  expect tab.value("Row") == "6" and tab.count(css(".frame .counted")) == 1
  band = tab.bounding_box(css(".frame .counted"))
  expect (band.width - (spot(tab, 21).0 - spot(tab, 12).0)).abs() < 1.0
  expect tab.texts(css(".track .knots")) == ["20 knots", "70 knots", "0 knots"]
  tab.click(each("Reset", "Stop counting"))
  expect tab.value("From row") == "6" and tab.count(css(".frame .counted")) == 0
}
