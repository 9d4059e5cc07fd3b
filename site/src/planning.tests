// The button that plans the best rows.
import test_tabs { BrowserTab, css, open_tab, wait }
import ./helpers {
  change_at, choose_from_chart_menu, choose_lane, chosen_color, endings, enter, open_order,
  open_woven, saved_order, shortages, striped_order, suggested, ticket, weigh,
}

with test_tabs

const button = "Plan the best rows"
const nothing = "There's nothing to plan."
const red_is_left = "Red is left, since its changes would give it a warning."

fn endings_of(tab: BrowserTab, color: Str) -> List<Text> {
  choose_lane(tab, color)
  endings(tab)
}

fn open_two_to_plan() -> BrowserTab { open_order(striped_order(red: [150, 200], blue: [50, 40])) }

test "every color is planned in one step, and a second press isn't another" {
  tab = open_two_to_plan()
  before = saved_order(tab)
  tab.click(button)
  expect tab.is_visible("Planned 2 changes, which put 110 g aside.")
  expect endings(tab)
    == ["To be changed at row 16, with 100 g put aside.", "Reaches the end with 17 g to spare."]
  expect endings_of(tab, "Blue")
    == ["To be changed at row 28, with 10 g put aside.", "Reaches the end with 13 g to spare."]
  expect tab.texts(css(".pin p")) == ["change at 16", "change at 28"]
  after = saved_order(tab)

  tab.click(button)
  expect tab.is_visible(nothing)
  tab.click("Undo")
  expect endings_of(tab, "Red")[0] == "Runs out in row 44."
  expect endings_of(tab, "Blue")[0] == "Runs out in row 33."
  expect saved_order(tab) == before and tab.is_disabled("Undo")
  tab.click("Redo")
  expect saved_order(tab) == after
    and ticket(tab) == [
      "Row 16 Red: put batch 1 aside, and start this row with batch 2.",
      "Row 28 Blue: put batch 1 aside, and start this row with batch 2.",
    ]
}

test "a color that's short is left unplanned" {
  tab = open_order(striped_order(red: [150, 60], blue: [50, 40]))
  tab.click(button)
  expect tab.is_visible("Planned 1 change, which puts 10 g aside.")
  expect endings(tab) == ["Runs out in row 44.", "Runs out in row 56."]
  expect shortages(tab) == ["Red 23 g short from row 56"]
  expect endings_of(tab, "Blue")[0] == "To be changed at row 28, with 10 g put aside."
}

test "planning keeps a row that's already typed, even if it's ignored" {
  (row, ending) =
    each((40, "To be changed at row 40, with 22 g put aside."), (50, "Runs out in row 44."))
  tab = open_two_to_plan()
  change_at(tab, row)
  before = saved_order(tab)
  tab.click(button)
  expect tab.is_visible("Planned 1 change, which puts 10 g aside.")
  expect tab.value("Change at row, for batch 1") == "{row}" and endings(tab)[0] == ending
  tab.click("Undo")
  expect saved_order(tab) == before
}

test "a visible suggestion is left, and a faint one is planned" {
  tab = open_order(striped_order(red: [150, 200]))
  enter(tab, "Look back, rows", "5")
  expect suggested(tab) == ["Row 39"]
  expect tab.texts(css(".suggestion .badge")) == ["Visible"]
  tab.click(button)
  expect tab.is_visible(nothing) and endings(tab)[0] == "Runs out in row 44."

  enter(tab, "Look back, rows", "10")
  tab.click(button)
  expect tab.is_visible("Planned 1 change, which puts 38 g aside.")
  expect endings(tab)
    == ["To be changed at row 34, with 38 g put aside.", "Reaches the end with 78 g to spare."]
}

test "a weighed color is planned from its weighing, which stays" {
  tab = open_woven([150, 140], woven: 20)
  weigh(tab, 90)
  weighing = tab.texts(css(".weighing"))
  tab.click(button)
  expect tab.is_visible("Planned 1 change, which puts 38 g aside.")
  expect endings(tab)
    == ["To be changed at row 34, with 38 g put aside.", "Reaches the end with 18 g to spare."]
  expect weighing.size == 1 and tab.texts(css(".weighing")) == weighing
}

test "a color that has a warning is left unplanned" {
  tab = open_woven([150, 140], woven: 20)
  weigh(tab, 74)
  expect tab.is_visible("Red would be 6 g short at the 633.34 mg measured.")
  before = saved_order(tab)
  tab.click(button)
  expect tab.is_visible(nothing) and saved_order(tab) == before and not tab.is_visible(red_is_left)
  expect suggested(tab) == ["Row 34"]
  expect tab.texts(css(".suggestion .badge")) == ["Faint"]
}

test "a color that would get a warning is left, and the desk can still plan it" {
  tab = open_order(striped_order(red: [150, 140], blue: [50, 40]))
  enter(tab, "Rows woven", "20")
  weigh(tab, 80)
  weighed = saved_order(tab)
  tab.click(button)
  expect tab.is_visible("Planned 1 change, which puts 10 g aside.") and tab.is_visible(red_is_left)
  expect ticket(tab) == [
    "Row 28 Blue: put batch 1 aside, and start this row with batch 2.",
    "Row 42 Red: batch 1 runs out. Go on with batch 2.",
  ]
  expect tab.is_visible("The wool will finish this carpet")

  tab.hover("Help")
  wait(20s)
  expect not tab.is_visible(red_is_left)
  tab.click(button)
  expect tab.is_visible(nothing) and tab.is_visible(red_is_left)
  tab.click("Undo")
  expect saved_order(tab) == weighed

  // At that figure the last batch ties 239 of the 243 knots from row 34, and the rest take 2.33 g.
  tab.click("Plan the change at row 34")
  expect tab.is_visible("Red would be 3 g short at the 583.34 mg measured.")
}

test "a whole color is left, though just its second change would give it a warning" {
  // At 600 mg, the 366 knots from row 16 fit in 100 g and 130 g, but the 243 from row 34 don't fit
  // in the last.
  tab = open_order(striped_order(red: [150, 100, 130]))
  weigh(tab, 120)
  before = saved_order(tab)
  tab.click(button)
  expect tab.is_visible(nothing) and tab.is_visible(red_is_left) and saved_order(tab) == before
  tab.click("Plan the change at row 16")
  expect tab.is_visible("The wool will finish this carpet")
}

test "planning gives the sample three changes, which are saved and count as entries" {
  tab = open_tab("/")
  (short, row) = (shortages(tab), tab.value("Row"))
  tab.click(button)
  expect tab.is_visible("Planned 3 changes, which put 174 g aside.")
  expect shortages(tab) == short and tab.value("Row") == row
  expect tab.texts(css(".shortages strong")) == ["106 g short", "188 g short"]
  expect short[0].starts_with("Sky blue") and short[1].starts_with("Madder red")
  expect chosen_color(tab) == "Madder red"

  tab.reload()
  expect tab.texts(css(".ticket li b"))
    == ["Row 266", "Row 280", "Row 363", "Row 512", "Row 592", "Row 749"]
  expect ticket(tab).filter(line => line.contains("aside")) == [
    "Row 266 Vine green: put batch 1 aside, and start this row with batch 2.",
    "Row 363 Indigo: put batch 1 aside, and start this row with batch 2.",
    "Row 592 Saffron: put batch 1 aside, and start this row with batch 2.",
  ]
  choose_from_chart_menu(tab, "Generate another runner")
  expect tab.is_visible("Replace “Sample runner no. 1”?")
}

test "a later batch is planned as it stands once the earlier one is" {
  // Before the press, the second batch reaches the end in one, and would put 48 g aside in the
  // other.
  (first, aside) = each((150, 100), (60, 10))
  tab = open_order(striped_order(red: [first, 100, 130]))
  tab.click(button)
  expect tab.is_visible("Planned 2 changes, which put {aside + 38} g aside.")
  expect endings(tab) == [
    "To be changed at row 16, with {aside} g put aside.",
    "To be changed at row 34, with 38 g put aside.",
    "Reaches the end with 8 g to spare.",
  ]
}

test "an ignored change that planning brings back isn't counted in its message" {
  tab = open_order(striped_order(red: [150, 70, 200]))
  change_at(tab, 34, batch: 2)
  expect tab.count(css(".ignored")) == 1
  tab.click(button)
  expect tab.is_visible("Planned 1 change, which puts 100 g aside.")
  expect endings(tab)[1] == "To be changed at row 34, with 8 g put aside."
}

test "each of the best rows can be cleared or retyped by itself" {
  tab = open_two_to_plan()
  tab.click(button)
  change_at(tab, 34)
  expect tab.texts(css(".pin p")) == ["change at 34", "change at 28"]
  tab.click("Clear the change for batch 1")
  expect tab.texts(css(".ticket li b")) == ["Row 28", "Row 44"]
}

test "a press that plans nothing leaves Redo as it was" {
  tab = open_order()
  tab.click("Remove batch 2")
  tab.click("Undo")
  tab.click(button)
  expect tab.is_visible(nothing) and tab.is_disabled("Undo") and tab.is_enabled("Redo")
}

test "planning keeps a row that another tab has typed" {
  tab = open_two_to_plan()
  other = open_tab("/")
  change_at(other, 40)
  tab.click(button)
  expect tab.is_visible("Planned 1 change, which puts 10 g aside.")
  expect other.texts(css(".ticket li b")) == ["Row 28", "Row 40"]
}

test "Plan the best rows works from the keyboard, and leaves the color, the row and the focus" {
  tab = open_two_to_plan()
  for key in ["c", "right"] { tab.press(key) }
  tab.focus("Copy")
  tab.press("shift+tab")
  tab.press(each("enter", "space"))
  expect tab.texts(css(".ticket li b")) == ["Row 16", "Row 28"] and tab.is_focused(button)
  expect chosen_color(tab) == "Blue" and tab.value("Row") == "7"
}

test "Plan the best rows is beside Copy on a phone, and in the help" {
  tab = open_two_to_plan()
  tab.resize(320, 640)
  (plan, next) = (tab.bounding_box(button), tab.bounding_box("Copy"))
  expect plan.y == next.y and 0.0 < plan.x and plan.x + plan.width <= next.x
  expect not tab.overflows_horizontally(css(".ticket"))
  tab.click("Help")
  expect tab.has_text(css("dialog"), button)
}
