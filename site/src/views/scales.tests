// The form that records a color's weighing.
import test_tabs { css }
import ../helpers { choose_lane, enter, offered, open_woven }

with test_tabs

test "the form follows the order until it's set by hand, and offers the last batch if all are gone" {
  tab = open_woven([110, 60], woven: 30)
  expect offered(tab) == "row 30, batch 1"
  enter(tab, "Rows woven", "31")
  expect offered(tab) == "row 31, batch 2"
  enter(tab, "Rows woven", "60")
  expect offered(tab) == "row 60, batch 2"
  tab.type("After row", "20")
  tab.type("Batch", "1")
  enter(tab, "Rows woven", "50")
  expect offered(tab) == "row 20, batch 1"

  // Gold has no batches to weigh.
  choose_lane(tab, "Gold")
  expect not tab.is_visible("Record")
}

test "a weighing that isn't whole rows and grams isn't recorded" {
  tab = open_woven([150, 100])
  for (row, grams) in [("40", ""), ("40", "-1"), ("40", "4.5"), ("", "4"), ("3x", "4")] {
    tab.type("After row", row)
    tab.type("Grams left", grams)
    tab.click("Record")
    expect tab.count(css(".weighing")) == 0
  }
}

test "Enter records the row that has just been typed, and a double click records just once" {
  tab = open_woven([150, 100])
  tab.type("Grams left", "40")
  enter(tab, "After row", "30")
  expect tab.texts(css(".weighing")) == ["Batch 1 had 40 g left after row 30."]
  tab.type("Grams left", "4")
  tab.double_click("Record")
  expect tab.texts(css(".weighing")) == ["Batch 1 had 4 g left after row 40."]
  tab.click("Undo")
  expect tab.texts(css(".weighing")) == ["Batch 1 had 40 g left after row 30."]
}
