import test_tabs { becomes_true, css }
import ../pages { enter, open_order, striped_order }

with test_tabs

test "the ticket has every color's changes in order, until their rows are woven" {
  tab = open_order(striped_order(blue: [20, 60]))
  expect tab.texts(css(".ticket li b")) == ["Row 15", "Row 44", "Row 56"]
  expect tab.texts(css(".ticket li span:last-child")) == [
    "Blue: batch 1 runs out. Go on with batch 2.",
    "Red: batch 1 runs out. Go on with batch 2.",
    "Red: batch 2 runs out, and there's no more.",
  ]
  enter(tab, "Rows woven", "43")
  expect tab.texts(css(".ticket li b")) == ["Row 44", "Row 56"]
  enter(tab, "Rows woven", "56")
  expect tab.is_visible("No change of batch lies ahead.")
}

test "the copy has the planned changes, and the wool to dye" {
  tab = open_order()
  tab.click("Plan the change at row 34")
  enter(tab, "Change at row, for batch 2", "40")
  tab.click("Copy")
  expect becomes_true(2s, () => tab.is_visible("The ticket is copied."))
  expect tab.copied() == """
    Stripes, with 5 rows woven
    Row 34. Red: put batch 1 aside, and start this row with batch 2.
    Row 40. Red: put batch 2 aside, and start this row with wool that's still to be dyed.
    To dye: 105 g of Red.
    """
}

test "a change that's typed for a batch before it's on the loom has no line" {
  tab = open_order(striped_order(red: [150, 100, 400]))
  enter(tab, "Change at row, for batch 1", "18")
  enter(tab, "Change at row, for batch 2", "16")
  enter(tab, "Rows woven", each("5", "17"))
  expect tab.texts(css(".ticket li")) == [
    "Row 18 Red: put batch 1 aside, and start this row with batch 2.",
    "Row 44 Red: batch 2 runs out. Go on with batch 3.",
  ]
  enter(tab, "Row", "19")
  expect tab.texts(css(".lane.chosen .stock")) == ["95 g left in batch 2"]
}

test "the copy names each line's own color, and each color that's to be dyed" {
  tab = open_order(striped_order(blue: [20]))
  tab.click("Copy")
  expect becomes_true(2s, () => tab.is_visible("The ticket is copied."))
  expect tab.copied() == """
    Stripes, with 5 rows woven
    Row 15. Blue: batch 1 runs out, and there's no more.
    Row 44. Red: batch 1 runs out. Go on with batch 2.
    Row 56. Red: batch 2 runs out, and there's no more.
    To dye: 47 g of Blue.
    To dye: 23 g of Red.
    """
}
