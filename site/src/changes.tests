// Which changes stand and which are ignored, as rows are woven and figures are corrected.
import test_tabs { css }
import ./pages { change_at, endings, enter, open_order, striped_order, ticket }

with test_tabs

test "a change that's typed before its batch comes on is ignored" {
  // Red has no knots in rows 11 to 18.
  tab = open_order(striped_order(red: [150, 60, 200]))
  change_at(tab, 18)
  change_at(tab, 16, batch: 2)
  expect endings(tab) == [
    "To be changed at row 18, with 100 g put aside.",
    "Runs out in row 31.",
    "Reaches the end with 77 g to spare.",
  ]
  expect tab.texts(css(".ignored")) == ["This batch can't be changed at row 16, so that's ignored."]
  expect tab.is_visible("It doesn't come on until row 18.")
  expect ticket(tab) == [
    "Row 18 Red: put batch 1 aside, and start this row with batch 2.",
    "Row 31 Red: batch 2 runs out. Go on with batch 3.",
  ]
}
