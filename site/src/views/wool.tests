import test_tabs { css }
import ../helpers {
  chosen_color, endings, enter, open_order, panel_balance, saved_order, shortages, striped_order,
  suggested,
}

with test_tabs

test "the panel says where each batch ends, and what's missing" {
  tab = open_order()
  expect panel_balance(tab) == "Needs 233 g for 466 knots, and has 210 g."
  expect endings(tab) == ["Runs out in row 44.", "Runs out in row 56."]
  expect tab.texts(css(".shortfall p"))
    == ["23 g short. There's no wool for 46 knots, from row 56."]
  enter(tab, "Weighed after row", "4")
  expect panel_balance(tab) == "Needs 213 g for 426 knots after row 4, and has 210 g."
}

test "adding the shortfall finishes the carpet, with nothing over" {
  tab = open_order()
  tab.click("Add a batch of 23 g")
  expect tab.is_visible("The wool will finish this carpet")
  expect endings(tab)[2] == "Reaches the end with 0 g to spare."
}

test "batches are weighed again, added and removed" {
  tab = open_order()
  enter(tab, "Batch 1, in grams", "240")
  enter(tab, "New batch, in grams", "35")
  expect endings(tab) == ["Reaches the end with 7 g to spare.", "Isn't needed.", "Isn't needed."]
  expect tab.value("New batch, in grams") == ""
  tab.click("Remove batch 1")
  expect (tab.value("Batch 1, in grams"), tab.value("Batch 2, in grams")) == ("60", "35")
  expect shortages(tab) == ["Red 138 g short from row 28"]
}

test "the wool that a color has leaves out what's put aside, as its shortfall does" {
  tab = open_order()
  enter(tab, "Change at row, for batch 1", "16")
  expect panel_balance(tab)
    == "Needs 233 g for 466 knots, and has 110 g, besides 100 g that won't be used."
  expect tab.texts(css(".shortfall p")) == [
    "123 g short. There's no wool for 246 knots, from row 31.",
    "That doesn't count on the 100 g that early changes put aside.",
  ]
}

test "every batch has a field for its change, however it ends" {
  var order = striped_order(red: [9, 9, 5, 99, 99, 400, 9])
  order.set_woven(20)
  order.set_cards_row(2)
  order.set_change(0, 1, 1)
  order.set_change(0, 4, 19)
  tab = open_order(order)
  expect endings(tab) == [
    "Ended before the weighing.",
    "Changed at row 2, with 9 g put aside.",
    "Ran out in row 4, which is already woven.",
    "Ended before the change at row 20.",
    "Changed at row 20, with 99 g put aside.",
    "Reaches the end with 222 g to spare.",
    "Isn't needed.",
  ]
  expect tab.count(css(".change input")) == 7
}

test "a batch too many is turned down, and the color stays short" {
  tab = open_order(striped_order(red: List.filled(20, 10)))
  tab.click("Add a batch of 33 g")
  expect tab.is_visible("A color can have up to 20 batches.")
  expect shortages(tab) == ["Red 33 g short from row 54"]
}

test "a weight that isn't whole grams changes nothing" {
  tab = open_order()
  for field in ["Batch 1, in grams", "New batch, in grams"] {
    for typed in ["", "0", "12.5", "9999999"] {
      enter(tab, field, typed)
      expect panel_balance(tab) == "Needs 233 g for 466 knots, and has 210 g."
    }
  }
}

test "a weight that's half typed stays with its own color" {
  tab = open_order(striped_order(blue: [20]))
  tab.type("New batch, in grams", "5")
  tab.type("Batch 1, in grams", "151")
  tab.click(css(".shortages li:first-child button"))
  expect chosen_color(tab) == "Blue" and tab.value("Row") == "15"
  expect (tab.value("Batch 1, in grams"), tab.value("New batch, in grams")) == ("20", "")
  expect shortages(tab)[1] == "Red 22 g short from row 56"
}

test "wool that ran out in woven rows is questioned" {
  tab = open_order()
  warning = "That row is already woven, so a batch may be missing here, or a weight may be wrong."
  enter(tab, "Rows woven", "55")
  expect endings(tab) == ["Ran out in row 44, which is already woven.", "Runs out in row 56."]
  expect not tab.is_visible(warning)
  enter(tab, "Rows woven", "56")
  expect tab.is_visible(warning)
}

test "each control acts on its own color and batch" {
  tab = open_order(striped_order(blue: [20, 25]))
  tab.press("c")
  enter(tab, "Batch 2, in grams", "30")
  expect suggested(tab) == ["Row 8", "Row 28"]
  tab.click("Plan the change at row 28")
  tab.click("Add a batch of 27 g")
  enter(tab, "New batch, in grams", "9")
  expect endings(tab) == [
    "Runs out in row 15.",
    "To be changed at row 28, with 10 g put aside.",
    "Reaches the end with 0 g to spare.",
    "Isn't needed.",
  ]
  tab.click("Clear the change for batch 2")
  tab.click("Remove batch 3")
  expect shortages(tab) == ["Blue 8 g short from row 35", "Red 23 g short from row 56"]
}

test "a double click removes one batch, and not the next as well" {
  tab = open_order(striped_order(red: [150, 60, 70]))
  tab.double_click("Remove batch 1")
  expect panel_balance(tab) == "Needs 233 g for 466 knots, and has 130 g."
}

test "each button in the panel does the same for a double click as for one" {
  set_time_limit(2m)
  order = striped_order(red: [40, 110, 60])
  (once, twice) = (open_order(order, browser: "once"), open_order(order, browser: "twice"))
  for tab in [once, twice] { enter(tab, "Change at row, for batch 1", "8") }
  button = each(
    "Remove batch 1",
    "Remove batch 2",
    "Remove batch 3",
    "Clear the change for batch 1",
    "Plan the change at row 34",
    "Add a batch of 28 g",
  )
  once.click(button)
  twice.double_click(button)
  expect saved_order(twice) == saved_order(once)
}
