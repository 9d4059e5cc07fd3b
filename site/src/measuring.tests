// The yarn per knot that a weighing measures.
import test_tabs { BrowserTab, css, open_tab }
import ./helpers {
  change_at, choose_lane, count_cells, endings, enter, open_woven, own_yarn, shortages, warnings,
  weigh,
}

with test_tabs

fn measured(tab: BrowserTab) -> Text { tab.texts(css(".measured")).join("") }

// The heading, and the lines under it that aren't shortages.
fn verdict(tab: BrowserTab) -> List<Text> { tab.texts(css(".verdict > :is(h2, p)")) }

const all_is_well: List<Text> = [
  "The wool will finish this carpet",
  "Every color has enough for all 60 rows.",
]

test "the measured figure only applies once it's used, and each entry is a step to undo" {
  tab = open_woven([150, 100])
  expect verdict(tab) == all_is_well
  weigh(tab, 4)
  expect verdict(tab)
    == ["The wool may not finish this carpet", "Red would be 7 g short at the 548.88 mg measured."]
  expect measured(tab) == "Used 146 g for 266 knots, which is 548.88 mg a knot."
  expect tab.value(own_yarn) == "" and shortages(tab) == []

  tab.click("Use 548.88 mg for this color")
  expect tab.value(own_yarn) == "548.88" and shortages(tab) == ["Red 7 g short from row 59"]
  expect verdict(tab) == ["1 color won't reach the end"]
  tab.click("Whole carpet")
  expect count_cells(tab) == "Red|466|256 g|Blue|134|67 g|Gold|0|0 g"
  expect tab.texts(css(".total")) == ["Rows 1 to 60 have 600 knots, which take 323 g."]
  choose_lane(tab, "Blue")
  expect endings(tab) == ["Reaches the end with 13 g to spare."]
  choose_lane(tab, "Red")

  tab.click("Undo")
  expect tab.value(own_yarn) == "" and tab.count(css(".weighing")) == 1
  tab.click("Undo")
  expect tab.count(css(".weighing")) == 0 and tab.is_disabled("Undo")
}

test "correcting the weighed batch's card changes the figure, and not the color's own yarn" {
  tab = open_woven([150, 100])
  weigh(tab, 4)
  enter(tab, "Batch 1, in grams", "137")
  expect measured(tab) == "Used 133 g for 266 knots, which is 500 mg a knot."
  expect verdict(tab) == all_is_well

  tab.click("Undo")
  tab.click("Use 548.88 mg for this color")
  enter(tab, "Batch 1, in grams", "137")
  tab.click("Clear the weighing")
  expect tab.value(own_yarn) == "548.88"
}

test "the batches that ran out before the weighed one are measured with it" {
  tab = open_woven([110, 100, 60])
  weigh(tab, 0, batch: 1)
  expect measured(tab) == "Used 110 g for 266 knots, which is 413.54 mg a knot."
  expect verdict(tab) == all_is_well
  weigh(tab, 55, batch: 3)
  expect measured(tab) == "Used 215 g for 266 knots, which is 808.28 mg a knot."
  expect verdict(tab)
    == ["1 color won't reach the end", "Red would be 107 g short at the 808.28 mg measured."]
}

test "after an early change, just the wool and the knots since are measured" {
  tab = open_woven([150, 120])
  change_at(tab, 34)
  weigh(tab, 96, batch: 2)
  expect measured(tab) == "Used 24 g for 43 knots, which is 558.14 mg a knot."
  expect warnings(tab) == ["Red would be 17 g short at the 558.14 mg measured."]
  weigh(tab, 100)
  expect measured(tab) == "Used 20 g for 43 knots, which is 465.12 mg a knot."
  weigh(tab, 101)
  expect measured(tab) == "Used 19 g for 43 knots. There's no figure until 20 g have been used."
  expect tab.count(css(".recorded .use")) == 0
    and tab.is_visible("The wool will finish this carpet")
  weigh(tab, 76)
  expect measured(tab)
    == "Used 44 g for 43 knots. There's no figure, since it would be outside 0.1 to 1,000 mg a knot."
}

test "the knots are counted from the row of the cards' weights" {
  tab = open_woven([100, 60])
  enter(tab, "Weighed after row", "20")
  expect tab.is_visible("Every card's weight is taken as from row 20.")
  expect shortages(tab) == ["Red 13 g short from row 58"]
  weigh(tab, 27, batch: 1)
  expect measured(tab) == "Used 73 g for 146 knots, which is 500 mg a knot."
  expect shortages(tab) == ["Red 13 g short from row 58"] and warnings(tab) == []

  enter(tab, "Weighed after row", "10")
  weigh(tab, 27, row: 18)
  expect measured(tab) == "Used 73 g for 0 knots. There's no figure without any knots."
}

test "a change that a weighing puts out of reach is dropped when it's woven, and the figures stay" {
  tab = open_woven([150, 130], woven: 30)
  change_at(tab, 34)
  weigh(tab, 1, batch: 1)
  expect endings(tab) == ["Runs out in row 33.", "Reaches the end with 8 g to spare."]
  expect tab.is_visible("This batch can't be changed at row 34, so that's ignored.")
  expect warnings(tab) == ["Red would be 37 g short at the 677.28 mg measured."]

  enter(tab, "Rows woven", "40")
  expect tab.is_visible("Red: batch 1's ignored change at row 34 was dropped.")
  expect endings(tab)
    == ["Ran out in row 33, which is already woven.", "Reaches the end with 8 g to spare."]
  expect warnings(tab) == ["Red would be 37 g short at the 677.28 mg measured."]
}

test "the warnings come in the key's order, whichever color was weighed or would run out first" {
  tab = open_woven([150, 100])
  tab.press("c")
  weigh(tab, 30, row: 18)
  choose_lane(tab, "Red")
  weigh(tab, 4)
  expect warnings(tab) == [
    "Red would be 7 g short at the 548.88 mg measured.",
    "Blue would be 4 g short at the 625 mg measured.",
  ]
}

test "the sample's Madder red is weighed, and no other color's answer changes" {
  tab = open_tab("/")
  enter(tab, "Rows woven", "300")
  weigh(tab, 780, batch: 2)
  for _ in 0..2 {
    expect measured(tab) == "Used 670 g for 10,093 knots, which is 66.39 mg a knot."
    expect shortages(tab)[0] == "Sky blue 106 g short from row 512"
    expect shortages(tab)[1].starts_with("Madder red 227 g short from row ")
    expect warnings(tab) == ["Madder red would be 290 g short at the 66.39 mg measured."]
    tab.reload()
  }
}
