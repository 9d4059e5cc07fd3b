// One color's weighing: the forecast that starts from it, the entries that it rules out, and the
// yarn per knot that it measures. Its form is in views/scales.tests.
import test_tabs { BrowserTab, css, open_tab }
import ./helpers {
  change_at, choose_from_chart_menu, choose_lane, count_cells, endings, enter, offered, only_text,
  open_order, open_woven, own_yarn, panel_balance, saved_order, shade_of, shortages, striped_order,
  suggested, ticket, warnings, weigh,
}

with test_tabs

fn measured(tab: BrowserTab) -> Text { only_text(tab, ".measured") }

// The heading, and the lines under it that aren't shortages.
fn verdict(tab: BrowserTab) -> List<Text> { tab.texts(css(".verdict > :is(h2, p)")) }

const all_is_well: List<Text> = [
  "The wool will finish this carpet",
  "Every color has enough for all 60 rows.",
]

fn dismiss(tab: BrowserTab) { tab.click("Dismiss") }

test "a color's forecast starts from its weighing, and the cards keep their weights" {
  tab = open_woven([150, 100])
  expect offered(tab) == "row 40, batch 1"
  weigh(tab, 4)
  expect tab.texts(css(".weighing")) == ["Batch 1 had 4 g left after row 40."]
  expect tab.is_focused(css("#recorded")) and tab.count(css(".scales :user-invalid")) == 0
  expect tab.value("Batch 1, in grams") == "150" and tab.value("Grams left") == ""
  expect endings(tab) == ["Runs out in row 41.", "Reaches the end with 4 g to spare."]
  expect panel_balance(tab) == "Needs 100 g for 200 knots after row 40, and has 104 g."
  expect suggested(tab) == ["Row 41"]
  expect [41, 42].map(row => shade_of(tab, row)) == ["red", "darker red"]
  expect tab.texts(css(".lane .stock"))
    == ["99 g left in batch 2", "13 g left in batch 1", "no wool"]

  tab.press_in(css("#wool"), "c")
  expect panel_balance(tab) == "Needs 67 g for 134 knots, and has 80 g."
  expect tab.count(css(".weighing")) == 0
}

test "an entry that would break a weighing is refused, with the color and the reason" {
  tab = open_woven([150, 100])
  weigh(tab, 4)
  enter(tab, "Batch 1, in grams", "137")
  expect endings(tab) == ["Runs out in row 41.", "Reaches the end with 4 g to spare."]
  saved = saved_order(tab)

  too_early = "a weighing's row has to be later than “Weighed after row”, and"
  off_the_loom = "batch 1 can't be on the loom for a weighing after row 40 if"
  for (field, typed, reason) in [
    ("Batch 1, in grams", "3", Text("batch 1 can't weigh 3 g and have 4 g left at the weighing.")),
    ("Rows woven", "39", Text("a weighing after row 40 needs that row to be woven.")),
    ("Weighed after row", "40", "{too_early} 40 isn't later than 40."),
    ("Change at row, for batch 1", "40", "{off_the_loom} batch 1 is changed at row 40."),
    ("Change at row, for batch 2", "40", "{off_the_loom} batch 2 is changed at row 40."),
  ] {
    before = tab.value(field)
    enter(tab, field, typed)
    expect tab.is_visible("Red: {reason}") and tab.value(field) == before
    dismiss(tab)
  }

  for (row, grams, reason) in [
    (41, 4, Text("a weighing after row 41 needs that row to be woven.")),
    (0, 4, "{too_early} 0 isn't later than 0."),
    (40, 138, Text("batch 1 can't weigh 137 g and have 138 g left at the weighing.")),
  ] {
    weigh(tab, grams, row: row)
    expect tab.is_visible("Red: {reason}") and tab.value("Grams left") == "{grams}"
    dismiss(tab)
  }

  tab.click("Remove batch 1")
  expect tab.is_visible(
    "Red: batch 1 was weighed, so neither it nor an earlier one can be removed. Clear the weighing first."
  )
  expect saved_order(tab) == saved

  change_at(tab, 41)
  expect endings(tab)[0] == "To be changed at row 41, with 4 g put aside."
}

test "a batch can be weighed empty, and a new weighing replaces that until it's cleared" {
  tab = open_woven([110, 100, 60])
  expect offered(tab) == "row 40, batch 2"
  weigh(tab, 0, batch: 1)
  expect endings(tab)
    == ["Runs out in row 41.", "Reaches the end with 0 g to spare.", "Isn't needed."]
  expect ticket(tab) == ["Row 41 Red: batch 1 runs out. Go on with batch 2."]
  expect offered(tab) == "row 40, batch 1"

  weigh(tab, 55, batch: 3)
  expect endings(tab)[..2] == ["Ended before the weighing.", "Ended before the weighing."]
  expect shortages(tab) == ["Red 45 g short from row 52"]
  expect panel_balance(tab) == "Needs 100 g for 200 knots after row 40, and has 55 g."
  expect [51, 52].map(row => shade_of(tab, row)) == ["red", "no wool"]
  for batch in 1..=2 { tab.click("Remove batch {batch}") }
  expect endings(tab).size == 3

  tab.click("Clear the weighing")
  expect endings(tab)[1] == "Runs out in row 56." and tab.count(css(".weighing")) == 0
  tab.click("Undo")
  expect shortages(tab) == ["Red 45 g short from row 52"]
}

test "a batch that was changed before the weighing isn't counted, even as put aside" {
  tab = open_woven([150, 120])
  change_at(tab, 34)
  weigh(tab, 30, batch: 1)
  expect tab.is_visible(
    "Red: batch 1 can't be on the loom for a weighing after row 40 if batch 1 is changed at row 34."
  )
  dismiss(tab)

  weigh(tab, 96, batch: 2)
  expect endings(tab)[0] == "Changed at row 34, before the weighing."
  expect panel_balance(tab) == "Needs 100 g for 200 knots after row 40, and has 96 g."
  expect tab.texts(css(".shortfall p")) == ["4 g short. There's no wool for 8 knots, from row 60."]
  expect shortages(tab) == ["Red 4 g short from row 60"]

  weigh(tab, 30, batch: 1, row: 33)
  expect endings(tab)[0] == "Changed at row 34, with 30 g put aside."
  expect shortages(tab) == ["Red 2 g short from row 60"]
}

test "weighing a batch as it goes on keeps the change that brought it on" {
  tab = open_woven([150, 110], woven: 33)
  change_at(tab, 34)
  weigh(tab, 110, batch: 2)
  expect endings(tab)[0] == "Changed at row 34, before the weighing."
  expect tab.count(css(".ignored")) == 0 and warnings(tab) == []
  expect measured(tab) == "Used 0 g for 0 knots. There's no figure without any knots."
  expect shortages(tab) == ["Red 12 g short from row 58"]
  expect ticket(tab) == ["Row 58 Red: batch 2 runs out, and there's no more."]
  expect offered(tab) == "row 33, batch 2"

  enter(tab, "Rows woven", "40")
  expect not tab.screen().contains("dropped")
  tab.click("Clear the weighing")
  expect endings(tab)[0] == "Changed at row 34, with 38 g put aside."
  expect shortages(tab) == ["Red 12 g short from row 58"]
}

test "a weighing keeps two earlier changes, one in a woven row and one at the very next" {
  tab = open_order(striped_order(red: [150, 60, 70, 100]))
  change_at(tab, 20)
  change_at(tab, 34, batch: 2)
  enter(tab, "Rows woven", "33")
  weigh(tab, 70, batch: 3)
  expect endings(tab) == [
    "Changed at row 20, before the weighing.",
    "Changed at row 34, before the weighing.",
    "Runs out in row 50.",
    "Reaches the end with 48 g to spare.",
  ]
  expect panel_balance(tab) == "Needs 122 g for 243 knots after row 33, and has 170 g."
  expect tab.texts(css(".ticket li b")) == ["Row 50"]
}

test "a Remove that would let the weighed batch tie more knots says to clear the weighing" {
  tab = open_woven([150, 200, 200])
  weigh(tab, 35, batch: 1, row: 30)
  change_at(tab, 34, batch: 2)
  expect endings(tab) == [
    "Ended before the change at row 34.",
    "Changed at row 34, with 200 g put aside.",
    "Reaches the end with 78 g to spare.",
  ]
  tab.click("Remove batch 2")
  expect endings(tab).size == 3
  expect tab.is_visible(
    "Red: that would let batch 1 tie more knots, though it has ended. It was weighed, so clear the weighing first."
  )
}

test "an earlier batch's change is ignored if it's two rows after the weighing" {
  tab = open_woven([150, 110], woven: 32)
  change_at(tab, 34)
  weigh(tab, 110, batch: 2)
  expect tab.is_visible("This batch can't be changed at row 34, so that's ignored.")
  expect measured(tab) == "Used 150 g for 222 knots, which is 675.68 mg a knot."
}

test "the sample's Madder red gets no figure from a batch that's weighed as it goes on" {
  tab = open_tab("/")
  change_at(tab, 251)
  enter(tab, "Rows woven", "250")
  weigh(tab, 880, batch: 2)
  expect shortages(tab)[1] == "Madder red 268 g short from row 720"
  expect measured(tab) == "Used 0 g for 0 knots. There's no figure without any knots."
  expect warnings(tab) == []
}

test "a weighing outlasts a reload, and is asked about until it's cleared" {
  tab = open_tab("/")
  weigh(tab, 100)
  tab.reload()
  expect tab.texts(css(".weighing")) == ["Batch 1 had 100 g left after row 212."]
  choose_from_chart_menu(tab, "Generate another runner")
  tab.click("Replace")
  expect tab.count(css(".weighing")) == 0

  tab.click("Undo")
  tab.click("Clear the weighing")
  choose_from_chart_menu(tab, "Generate another runner")
  expect not tab.is_visible("Replace") and not tab.screen().contains("Sample runner no. 1 ·")
}

test "the measured figure only applies once it's used, and each entry is a step to undo" {
  tab = open_woven([150, 100])
  expect verdict(tab) == all_is_well
  weigh(tab, 4)
  expect verdict(tab)
    == ["The wool may not finish this carpet", "Red would be 7 g short at the 548.88 mg measured."]
  expect measured(tab) == "Used 146 g for 266 knots, which is 548.88 mg a knot."
  expect tab.value(own_yarn) == "" and shortages(tab) == []

  tab.click("Use 548.88 mg for this color")
  expect tab.value(own_yarn) == "548.88" and shortages(tab) == ["Red 7 g short from row 59"]
  expect verdict(tab) == ["1 color won't reach the end"]
  tab.click("Whole carpet")
  expect count_cells(tab) == "Red|466|256 g|Blue|134|67 g|Gold|0|0 g"
  expect tab.texts(css(".total")) == ["Rows 1 to 60 have 600 knots, which take 323 g."]
  choose_lane(tab, "Blue")
  expect endings(tab) == ["Reaches the end with 13 g to spare."]
  choose_lane(tab, "Red")

  tab.click("Undo")
  expect tab.value(own_yarn) == "" and tab.count(css(".weighing")) == 1
  tab.click("Undo")
  expect tab.count(css(".weighing")) == 0 and tab.is_disabled("Undo")
}

test "correcting the weighed batch's card changes the figure, and not the color's own yarn" {
  tab = open_woven([150, 100])
  weigh(tab, 4)
  enter(tab, "Batch 1, in grams", "137")
  expect measured(tab) == "Used 133 g for 266 knots, which is 500 mg a knot."
  expect verdict(tab) == all_is_well

  tab.click("Undo")
  tab.click("Use 548.88 mg for this color")
  enter(tab, "Batch 1, in grams", "137")
  tab.click("Clear the weighing")
  expect tab.value(own_yarn) == "548.88"
}

test "the batches that ran out before the weighed one are measured with it" {
  tab = open_woven([110, 100, 60])
  weigh(tab, 0, batch: 1)
  expect measured(tab) == "Used 110 g for 266 knots, which is 413.54 mg a knot."
  expect verdict(tab) == all_is_well
  weigh(tab, 55, batch: 3)
  expect measured(tab) == "Used 215 g for 266 knots, which is 808.28 mg a knot."
  expect verdict(tab)
    == ["1 color won't reach the end", "Red would be 107 g short at the 808.28 mg measured."]
}

test "after an early change, just the wool and the knots since are measured" {
  tab = open_woven([150, 120])
  change_at(tab, 34)
  weigh(tab, 96, batch: 2)
  expect measured(tab) == "Used 24 g for 43 knots, which is 558.14 mg a knot."
  expect warnings(tab) == ["Red would be 17 g short at the 558.14 mg measured."]
  weigh(tab, 100)
  expect measured(tab) == "Used 20 g for 43 knots, which is 465.12 mg a knot."
  weigh(tab, 101)
  expect measured(tab) == "Used 19 g for 43 knots. There's no figure until 20 g have been used."
  expect tab.count(css(".recorded .use")) == 0
    and tab.is_visible("The wool will finish this carpet")
  weigh(tab, 76)
  expect measured(tab)
    == "Used 44 g for 43 knots. There's no figure, since it would be outside 0.1 to 1,000 mg a knot."
}

test "the knots are counted from the row of the cards' weights" {
  tab = open_woven([100, 60])
  enter(tab, "Weighed after row", "20")
  expect tab.is_visible("Every card's weight is taken as from row 20.")
  expect shortages(tab) == ["Red 13 g short from row 58"]
  weigh(tab, 27, batch: 1)
  expect measured(tab) == "Used 73 g for 146 knots, which is 500 mg a knot."
  expect shortages(tab) == ["Red 13 g short from row 58"] and warnings(tab) == []

  enter(tab, "Weighed after row", "10")
  weigh(tab, 27, row: 18)
  expect measured(tab) == "Used 73 g for 0 knots. There's no figure without any knots."
}

test "the cards' row stays before a weighing that's measured from it" {
  tab = open_woven([100, 60, 200])
  enter(tab, "Weighed after row", "20")
  weigh(tab, 25, batch: 1)
  expect measured(tab) == "Used 75 g for 146 knots, which is 513.7 mg a knot."
  expect endings(tab)[2] == "Reaches the end with 185 g to spare."
  enter(tab, "Weighed after row", "40")
  expect tab.value("Weighed after row") == "20"
  expect tab.is_visible(
    "Red: a weighing's row has to be later than “Weighed after row”, and 40 isn't later than 40."
  )
}

test "a change that a weighing puts out of reach is dropped when it's woven, and the figures stay" {
  tab = open_woven([150, 130], woven: 30)
  change_at(tab, 34)
  weigh(tab, 1, batch: 1)
  expect endings(tab) == ["Runs out in row 33.", "Reaches the end with 8 g to spare."]
  expect tab.is_visible("This batch can't be changed at row 34, so that's ignored.")
  expect warnings(tab) == ["Red would be 37 g short at the 677.28 mg measured."]

  enter(tab, "Rows woven", "40")
  expect tab.is_visible("Red: batch 1's ignored change at row 34 was dropped.")
  expect endings(tab)
    == ["Ran out in row 33, which is already woven.", "Reaches the end with 8 g to spare."]
  expect warnings(tab) == ["Red would be 37 g short at the 677.28 mg measured."]
}

test "the sample's Madder red is weighed, and no other color's answer changes" {
  tab = open_tab("/")
  enter(tab, "Rows woven", "300")
  weigh(tab, 780, batch: 2)
  for _ in 0..2 {
    expect measured(tab) == "Used 670 g for 10,093 knots, which is 66.39 mg a knot."
    expect shortages(tab)[0] == "Sky blue 106 g short from row 512"
    expect shortages(tab)[1].starts_with("Madder red 227 g short from row ")
    expect warnings(tab) == ["Madder red would be 290 g short at the 66.39 mg measured."]
    tab.reload()
  }
}
