import test_tabs { open_tab }
import ./helpers { chosen_color, enter, open_order, shortages }

with test_tabs

test "the keys step through rows and colors, and zoom" {
  tab = open_order()
  for key in ["shift+right", "right", "right", "left", "c", "+"] { tab.press(key) }
  expect tab.value("Row") == "17" and chosen_color(tab) == "Blue"
  expect tab.is_enabled("Zoom out")
  tab.press("0")
  expect tab.is_disabled("Zoom out")
}

test "an arrow moves one row from the slider, and none from a field" {
  tab = open_order()
  tab.press_in("Scroll through the rows", "right")
  tab.press_in("Batch 1, in grams", "right")
  expect tab.value("Row") == "7"
}

test "a change is undone and redone, and one that was refused isn't a step" {
  tab = open_order()
  expect tab.is_disabled("Undo")
  tab.click("Remove batch 2")
  enter(tab, "Rows woven", "99")
  tab.click("Undo")
  expect shortages(tab) == ["Red 23 g short from row 56"] and tab.is_disabled("Undo")
  tab.click("Redo")
  tab.reload()
  expect shortages(tab) == ["Red 83 g short from row 44"]
}

test "Undo can't erase what another tab has done" {
  tab = open_order()
  tab.click("Remove batch 2")
  expect tab.is_enabled("Undo")
  enter(open_tab("/"), "Rows woven", "20")
  expect tab.value("Rows woven") == "20" and tab.is_disabled("Undo")
}

test "the help opens by its key, and closes" {
  tab = open_order()
  tab.press("?")
  expect tab.is_visible("Reading the page")
  tab.click("Close")
  expect not tab.is_visible("Reading the page")
}
