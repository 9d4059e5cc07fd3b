// A color's own yarn per knot.
import test_tabs { css }
import ./helpers {
  choose_lane, count_cells, endings, enter, open_woven, own_yarn, panel_balance, shortages,
}

with test_tabs

test "a color with its own yarn doesn't follow the order's, until its field is emptied" {
  tab = open_woven([150, 100])
  tab.press("c")
  enter(tab, own_yarn, "600")
  expect shortages(tab) == ["Blue 1 g short from row 36"]
  expect panel_balance(tab) == "Needs 81 g for 134 knots, and has 80 g."
  expect tab.texts(css(".lane .used")) == ["138 g used", "81 g used", "0 g used"]
  choose_lane(tab, "Red")
  expect tab.value(own_yarn) == "" and endings(tab)[0] == "Runs out in row 44."

  enter(tab, "Yarn per knot, mg", "400")
  expect endings(tab)[0] == "Runs out in row 51."
  tab.reload()
  expect shortages(tab) == ["Blue 1 g short from row 36"]
  tab.press("c")
  enter(tab, own_yarn, "")
  expect endings(tab) == ["Reaches the end with 26 g to spare."]
  tab.click("Undo")
  expect shortages(tab) == ["Blue 1 g short from row 36"]
}

test "a count has each color at its own yarn, and its total is only rounded once" {
  tab = open_woven([150, 100])
  enter(tab, own_yarn, "400")
  enter(tab, "From row", "33")
  enter(tab, "To row", "33")
  expect count_cells(tab) == "Red|1|1 g|Blue|9|5 g|Gold|0|0 g"
  expect tab.texts(css(".total")) == ["Row 33 has 10 knots, which take 5 g."]
  enter(tab, own_yarn, "500.01")
  expect tab.texts(css(".total")) == ["Row 33 has 10 knots, which take 6 g."]
}

test "a color's own yarn has the order's limits" {
  tab = open_woven([150, 100])
  enter(tab, own_yarn, "1000")
  for typed in ["0", "0.09", "1000.01", "-3", "wool"] {
    enter(tab, own_yarn, typed)
    expect shortages(tab) == ["Red 216 g short from row 39"]
  }
}
