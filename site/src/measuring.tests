// The yarn per knot that a weighing measures.
import test_tabs { BrowserTab, css }
import ./pages { change_at, endings, enter, open_woven, own_yarn, shortages, weigh }

with test_tabs

fn measured(tab: BrowserTab) -> Text { tab.texts(css(".measured")).join("") }

test "the measured figure only applies once it's used, and each entry is a step to undo" {
  tab = open_woven([150, 100])
  weigh(tab, 4)
  expect measured(tab) == "Used 146 g for 266 knots, which is 548.88 mg a knot."
  expect tab.value(own_yarn) == "" and shortages(tab) == []

  tab.click("Use 548.88 mg for this color")
  expect tab.value(own_yarn) == "548.88" and shortages(tab) == ["Red 7 g short from row 59"]
  tab.click("Whole carpet")
  expect tab.texts(css(".counts tbody td")).join("|") == "Red|466|256 g|Blue|134|67 g|Gold|0|0 g"
  expect tab.texts(css(".total")) == ["Rows 1 to 60 have 600 knots, which take 323 g."]
  tab.click(css(".lane .name", text: "Blue"))
  expect endings(tab) == ["Reaches the end with 13 g to spare."]
  tab.click(css(".lane .name", text: "Red"))

  tab.click("Undo")
  expect tab.value(own_yarn) == "" and tab.count(css(".weighing")) == 1
  tab.click("Undo")
  expect tab.count(css(".weighing")) == 0 and tab.is_disabled("Undo")
}

test "correcting the weighed batch's card changes the figure, and not the color's own yarn" {
  tab = open_woven([150, 100])
  weigh(tab, 4)
  tab.click("Use 548.88 mg for this color")
  enter(tab, "Batch 1, in grams", "137")
  expect measured(tab) == "Used 133 g for 266 knots, which is 500 mg a knot."
  tab.click("Clear the weighing")
  expect tab.value(own_yarn) == "548.88"
}

test "the batches that ran out before the weighed one are measured with it" {
  tab = open_woven([110, 100, 60])
  weigh(tab, 0, batch: 1)
  expect measured(tab) == "Used 110 g for 266 knots, which is 413.54 mg a knot."
  weigh(tab, 55, batch: 3)
  expect measured(tab) == "Used 215 g for 266 knots, which is 808.28 mg a knot."
}

test "after an early change, just the wool and the knots since are measured" {
  tab = open_woven([150, 120])
  change_at(tab, 34)
  weigh(tab, 96, batch: 2)
  expect measured(tab) == "Used 24 g for 43 knots, which is 558.14 mg a knot."
  weigh(tab, 100)
  expect measured(tab) == "Used 20 g for 43 knots, which is 465.12 mg a knot."
  weigh(tab, 101)
  expect measured(tab) == "Used 19 g for 43 knots. There's no figure until 20 g have been used."
  expect tab.count(css(".recorded .use")) == 0
    and tab.is_visible("The wool will finish this carpet")
  weigh(tab, 76)
  expect measured(tab)
    == "Used 44 g for 43 knots. There's no figure, since it would be outside 0.1 to 1,000 mg a knot."
}

test "the knots are counted from the row of the cards' weights" {
  tab = open_woven([100, 60])
  enter(tab, "Weighed after row", "20")
  expect shortages(tab) == ["Red 13 g short from row 58"]
  weigh(tab, 27, batch: 1)
  expect measured(tab) == "Used 73 g for 146 knots, which is 500 mg a knot."
  expect shortages(tab) == ["Red 13 g short from row 58"]

  enter(tab, "Weighed after row", "10")
  weigh(tab, 27, row: 18)
  expect measured(tab) == "Used 73 g for 0 knots. There's no figure without any knots."
}
