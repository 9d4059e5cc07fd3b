// The verdict, and the order's fields beside it.
import test_tabs { css }
import ../helpers {
  choose_lane, enter, open_order, open_woven, shortages, striped_order, warnings, weigh,
}

with test_tabs

test "each color that's short is listed with its shortfall" {
  tab = open_order(striped_order(blue: [20]))
  expect shortages(tab) == ["Blue 47 g short from row 15", "Red 23 g short from row 56"]
}

test "a lighter knot lets the same wool finish" {
  tab = open_order()
  expect tab.is_visible("1 color won't reach the end")
  enter(tab, "Yarn per knot, mg", "450")
  expect tab.is_visible("The wool will finish this carpet")
  expect tab.count(css(".shortages li")) == 0
  enter(tab, "Yarn per knot, mg", "450.5")
  expect shortages(tab) == ["Red 1 g short from row 60"]
}

test "the warnings come in the key's order, whichever color was weighed or would run out first" {
  tab = open_woven([150, 100])
  tab.press("c")
  weigh(tab, 30, row: 18)
  choose_lane(tab, "Red")
  weigh(tab, 4)
  expect warnings(tab) == [
    "Red would be 7 g short at the 548.88 mg measured.",
    "Blue would be 4 g short at the 625 mg measured.",
  ]
}

test "rows that make no sense are turned down, with the reason" {
  tab = open_order()
  enter(tab, "Rows woven", "61")
  expect tab.is_visible("That row isn't in the chart, which has 60.")
  enter(tab, "Weighed after row", "6")
  expect tab.is_visible("The wool can't have been weighed after more rows than are woven.")
  expect not tab.screen().contains("Every card's weight")
  expect (tab.value("Rows woven"), tab.value("Weighed after row")) == ("5", "0")
}

test "a knot that weighs nothing isn't taken" {
  tab = open_order()
  for typed in ["0", "-3", "", "wool"] {
    enter(tab, "Yarn per knot, mg", typed)
    expect shortages(tab) == ["Red 23 g short from row 56"]
  }
}
