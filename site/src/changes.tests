// Which changes stand and which are ignored, as rows are woven and figures are corrected.
import test_tabs { BrowserTab, css, wait }
import ./helpers {
  change_at, endings, enter, open_order, panel_balance, saved_order, shade_of, shortages,
  striped_order, ticket,
}

with test_tabs

// The striped order, with 40 rows woven and one batch's change recorded at row 34.
fn open_changed(red: [Int], batch: Int) -> BrowserTab {
  tab = open_order(striped_order(red))
  enter(tab, "Rows woven", "40")
  change_at(tab, 34, batch)
  tab
}

test "a change that's typed before its batch comes on is ignored" {
  // Red has no knots in rows 11 to 18.
  tab = open_order(striped_order(red: [150, 60, 200]))
  change_at(tab, 18)
  change_at(tab, 16, batch: 2)
  expect endings(tab) == [
    "To be changed at row 18, with 100 g put aside.",
    "Runs out in row 31.",
    "Reaches the end with 77 g to spare.",
  ]
  expect tab.texts(css(".ignored")) == ["This batch can't be changed at row 16, so that's ignored."]
  expect tab.is_visible("It doesn't come on until row 18.")
  expect ticket(tab) == [
    "Row 18 Red: put batch 1 aside, and start this row with batch 2.",
    "Row 31 Red: batch 2 runs out. Go on with batch 3.",
  ]
}

test "a correction doesn't undo a change that's woven" {
  tab = open_changed([110, 110], batch: 2)
  expect shortages(tab) == ["Red 122 g short from row 34"]
  enter(tab, "Yarn per knot, mg", "470")
  for woven in ["40", "34"] {
    enter(tab, "Rows woven", woven)
    expect shortages(tab) == ["Red 115 g short from row 34"]
    expect endings(tab)
      == ["Ended before the change at row 34.", "Changed at row 34, with 110 g put aside."]
    expect tab.is_visible("That doesn't count on the 110 g that early changes put aside.")
    expect ticket(tab) == [] and tab.count(css(".suggestion, .ignored")) == 0
    expect panel_balance(tab)
      == "Needs 220 g for 466 knots, and has 105 g, besides 115 g that won't be used."
  }

  enter(tab, "Rows woven", "33")
  expect endings(tab)[0] == "Runs out in row 37." and tab.count(css(".ignored")) == 1
  expect tab.is_visible("The wool will finish this carpet")
}

test "the lane and the picture follow a batch that ended before a change" {
  tab = open_changed([150, 60, 50], batch: 2)
  expect tab.texts(css(".pin p")) == ["change at 34", "runs out in 46"]
  expect [41, 45, 47].map(row => shade_of(tab, row)) == ["darker red", "darker red", "no wool"]
  for (row, stock) in [("33", "38 g left in batch 1"), ("34", "49 g left in batch 3")] {
    enter(tab, "Row", row)
    expect tab.texts(css(".lane.chosen .stock")) == [stock]
  }

  expect ticket(tab) == ["Row 46 Red: batch 3 runs out, and there's no more."]
}

test "a batch whose wool ends before its woven change runs out there" {
  tab = open_changed([150, 60], batch: 1)
  expect shortages(tab) == ["Red 62 g short from row 48"]
  enter(tab, "Batch 1, in grams", "100")
  expect endings(tab)[0] == "Ran out in row 29, which is already woven."
  expect tab.texts(css(".ignored")) == ["This batch can't be changed at row 34, so that's ignored."]
  expect shortages(tab) == ["Red 73 g short from row 46"]
}

test "a woven change after the weighing and the color's last knot is ignored" {
  var order = striped_order(blue: [80, 9])
  order.set_woven(40)
  order.set_change(1, 0, 36)
  tab = open_order(order)
  tab.press("c")
  expect endings(tab) == ["Reaches the end with 13 g to spare.", "Isn't needed."]
  expect tab.count(css(".ignored")) == 1
}

test "an ignored change is kept while its row is ahead, and dropped once that's woven" {
  field = "Change at row, for batch 2"
  tab = open_order()
  change_at(tab, 34, batch: 2)
  enter(tab, "Rows woven", "33")
  expect (tab.value(field), tab.count(css(".ignored"))) == ("34", 1)
  expect not tab.screen().contains("dropped")

  enter(tab, "Rows woven", "40")
  expect tab.value(field) == "" and shortages(tab) == ["Red 23 g short from row 56"]
  expect tab.is_visible("Red: batch 2's ignored change at row 34 was dropped.")
  tab.click("Undo")
  expect (tab.value("Rows woven"), tab.value(field), tab.count(css(".ignored"))) == ("33", "34", 1)

  tab.click("Redo")
  enter(tab, "Weighed after row", "40")
  enter(tab, "Batch 1, in grams", "17")
  expect shortages(tab) == ["Red 23 g short from row 56"]
}

test "marking rows woven drops each color's ignored changes, and leaves the ticket as it was" {
  var order = striped_order(red: [150, 60, 200], blue: [80, 9])
  for (color, batch, row) in [(0, 0, 17), (0, 1, 15), (1, 1, 16)] {
    order.set_change(color, batch, row)
  }

  tab = open_order(order)
  lines = ticket(tab)
  enter(tab, "Row", "17")
  tab.click("Mark woven to here")
  expect tab.is_visible(
    "Red: batch 2's ignored change at row 16 was dropped. Blue: batch 2's ignored change at row 17 was dropped."
  )
  expect tab.value("Change at row, for batch 2") == ""
  enter(tab, "Weighed after row", "17")
  enter(tab, "Batch 1, in grams", "100")
  expect ticket(tab) == lines and lines.size == 2
}

test "a changed batch can't be removed until the one that it ended has been" {
  tab = open_changed([110, 60, 50], batch: 2)
  enter(tab, "Weighed after row", "40")
  expect shortages(tab) == ["Red 50 g short from row 51"]
  saved = saved_order(tab)
  tab.click("Remove batch 2")
  expect saved_order(tab) == saved
  expect tab.is_visible(
    "That would let a batch that has ended tie more knots. Remove batch 1 first."
  )

  for cards in [2, 1] {
    wait(1s)
    tab.click("Remove batch 1")
    expect endings(tab).size == cards and shortages(tab) == ["Red 50 g short from row 51"]
  }
}

test "clearing a woven change brings back the batch that it ended, though a Remove can't" {
  tab = open_changed([150, 60, 50], batch: 2)
  tab.click("Remove batch 2")
  expect endings(tab)[0] == "Ended before the change at row 34."
  tab.click("Clear the change for batch 2")
  expect endings(tab)[0] == "Runs out in row 44."
}

test "a change can be recorded for a batch that would reach the end" {
  tab = open_order(striped_order(red: [240, 60]))
  enter(tab, "Rows woven", "40")
  expect endings(tab) == ["Reaches the end with 7 g to spare.", "Isn't needed."]
  expect [1, 2].map(batch => tab.count("Change at row, for batch {batch}")) == [1, 1]
  change_at(tab, 34)
  expect endings(tab)[0] == "Changed at row 34, with 128 g put aside."
  expect shortages(tab) == ["Red 62 g short from row 48"]
}
