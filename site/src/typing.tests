// Leaving a field without pressing Enter.
import json
import test_tabs { BrowserTab, becomes_true, css, open_blank_tab, open_tab, wait }
import ./helpers {
  choose_lane, chosen_color, endings, enter, lane_name, open_order, own_yarn, saved_order,
  shortages, striped_order, track,
}

with test_tabs

const weight = "Batch 1, in grams"
const change = "Change at row, for batch 1"

fn open_sample(width: Int, height: Int, is_touch: Bool = false) -> BrowserTab {
  tab = open_blank_tab()
  if is_touch { tab.add_touch_screen() }
  tab.visit("/")
  tab.resize(width, height)
  tab
}

test "a tap on Indigo's drawing takes the weight that was typed for Ivory, as one step" {
  tab = open_sample(390, 844, is_touch: true)
  tab.tap(track("Indigo"))
  indigo = tab.texts(css("#wool"))
  tab.tap(track("Ivory"))
  expect chosen_color(tab) == "Ivory"
  tab.type(weight, "1500")
  tab.tap(track("Indigo"))
  expect chosen_color(tab) == "Indigo" and tab.texts(css("#wool")) == indigo
  expect tab.is_visible("3 colors won't reach the end")
  expect shortages(tab).has("Ivory 385 g short from row 670")
  tab.tap("Undo")
  expect tab.is_visible("2 colors won't reach the end") and tab.is_disabled("Undo")
}

test "a tap on another lane takes a change's row or a color's own yarn that was typed" {
  (field, typed, short) =
    each((change, "251", "268 g short from row 720"), (own_yarn, "66", "280 g short from row 721"))
  tab = open_sample(390, 844, is_touch: true)
  tab.type(field, typed)
  tab.tap(track("Indigo"))
  expect chosen_color(tab) == "Indigo" and tab.value(field) == ""
  expect shortages(tab)[1] == "Madder red {short}"
}

type Way =
  | tab_key
  | click_drawing
  | tap_drawing
  | two_fingers
  | tap_name
  | tap_shortage
  | tap_carpet
  | reload

fn leave(tab: BrowserTab, way: Way) {
  match way {
    :tab_key => tab.press("tab")
    :click_drawing => tab.click(track("Blue"))
    :tap_drawing => tab.tap(track("Blue"))
    // As with a long press, the lane hears a tap that doesn't take the focus.
    :two_fingers => {
      tab.finger_down(track("Gold"), 40.0, 20.0, finger: 2)
      tab.finger_down(track("Blue"), 40.0, 20.0)
      tab.finger_up()
      tab.cancel_touch()
      wait(1s)
    }
    :tap_name => tab.tap(lane_name("Blue"))
    :tap_shortage => tab.tap("Blue 47 g short from row 15")
    :tap_carpet => tab.tap(css("#carpet"))
    :reload => tab.reload()
  }
}

// Red is on the panel, and Blue is short too.
fn open_both_short() -> BrowserTab {
  tab = open_order(striped_order(blue: [20]))
  tab.resize(390, 844)
  tab
}

test "however a field is left, its entry is taken for the color that it was typed for" {
  var expected = striped_order(blue: [20])
  (field, typed) = each((weight, "170"), (change, "34"), (own_yarn, "600"))
  if field == weight { expected.set_weight(0, 0, 170) }
  if field == change { expected.set_change(0, 0, 33) }
  if field == own_yarn { expected.set_own_yarn(0, 600) }

  tab = open_both_short()
  tab.type(field, typed)
  leave(tab, each(Way.all))
  expect saved_order(tab) == json.encode(expected)
}

test "however a field is left, a bad entry is refused with the message that Enter gives" {
  (field, typed) = each((weight, "0"), (change, "61"), (own_yarn, "wool"))
  tab = open_both_short()
  (before, messages) = (saved_order(tab), css(".toast, [role=alert]"))
  enter(tab, field, typed)
  usual = tab.texts(messages)

  tab.reload()
  tab.type(field, typed)
  leave(tab, each(Way.tap_drawing, :two_fingers, :tap_name, :click_drawing))
  expect usual.size == 1 and tab.texts(messages) == usual
  expect chosen_color(tab) == "Blue" and saved_order(tab) == before
}

test "an entry is taken when it corrects one that couldn't be read" {
  tab = open_both_short()
  enter(tab, weight, "0")
  tab.type(weight, "170")
  leave(tab, each(Way.tap_drawing, :two_fingers, :reload))
  expect shortages(tab)[1] == "Red 3 g short from row 60"
}

test "a reload takes a weight that was typed, but another lane discards a new batch's" {
  tab = open_tab("/")
  tab.type("Batch 2, in grams", "1068")
  tab.reload()
  expect shortages(tab) == ["Sky blue 106 g short from row 512"]
  expect endings(tab)[1] == "Reaches the end with 0 g to spare."

  tab.type("New batch, in grams", "300")
  choose_lane(tab, "Indigo")
  choose_lane(tab, "Madder red")
  expect tab.value("New batch, in grams") == "" and endings(tab).size == 2
}

// A press that's held for a tenth of a second, at the place where it began.
fn hold(tab: BrowserTab, button: Str, is_touch: Bool = false) {
  box = tab.bounding_box(button)
  (x, y) = (box.width / 2.0, box.height / 2.0)
  if is_touch {
    tab.finger_down(button, x, y)
    wait(100ms)
    tab.finger_up()
  } else {
    tab.hover(button)
    tab.pointer_down()
    wait(100ms)
    tab.pointer_up()
  }
}

test "one press of Copy takes the row that was typed, and copies the new ticket" {
  (width, height, is_touch) = each((1024, 768, false), (820, 1180, true))
  tab = open_sample(width, height, is_touch: is_touch)
  tab.type(change, "251")
  hold(tab, "Copy", is_touch: is_touch)
  expect becomes_true(2s, () => tab.is_visible("The ticket is copied."))
  lines = (tab.copied() else "").lines().map(line => Text(line))
  expect lines.has("Row 251. Madder red: put batch 1 aside, and start this row with batch 2.")
  expect lines.has("To dye: 268 g of Madder red.")
}

test "one press of Plan the best rows takes the weight that was typed, and plans with it" {
  (width, height, is_touch) = each((1024, 768, false), (820, 1180, true))
  tab = open_sample(width, height, is_touch: is_touch)
  tab.type("Batch 2, in grams", "1200")
  hold(tab, "Plan the best rows", is_touch: is_touch)
  expect tab.is_visible("Planned 4 changes, which put 254 g aside.")
}

test "one press of Remove takes the row that was typed, and each is a step to undo" {
  tab = open_sample(1440, 1000)
  tab.type(change, "251")
  hold(tab, "Remove batch 2")
  expect shortages(tab)[0] == "Madder red 1,148 g short from row 251"
  tab.click("Undo")
  expect shortages(tab)[1] == "Madder red 268 g short from row 720"
}

test "a press does no more than take an entry that rewords its button, or takes it away" {
  (typed, button, ending) = each(
    ("155", "Add a batch of 23 g", "Runs out in row 45."),
    ("200", "Add a batch of 23 g", "Runs out in row 54."),
    ("100", "Plan the change at row 34", "Runs out in row 29."),
  )
  tab = open_order()
  tab.type(weight, typed)
  hold(tab, button, is_touch: each(false, true))
  expect endings(tab).size == 2 and endings(tab)[0] == ending
  tab.click("Undo")
  expect tab.is_disabled("Undo")
}

test "a press does no more than take an entry that disables its button" {
  tab = open_order()
  tab.type("Row", "2")
  hold(tab, "Mark woven to here", is_touch: each(false, true))
  expect (tab.value("Row"), tab.value("Rows woven")) == ("2", "5")
}

test "a lane is chosen though the entry changes the figures beside its name" {
  tab = open_order()
  tab.type("Rows woven", "20")
  hold(tab, lane_name("Blue"))
  expect chosen_color(tab) == "Blue" and tab.texts(css(".lane.chosen .used")) == ["40 g used"]
}

test "a press that's dragged off its button only takes the entry" {
  tab = open_order()
  tab.type(weight, "170")
  tab.hover("Remove batch 2")
  tab.pointer_down()
  tab.hover(css("#wool h2"))
  tab.pointer_up()
  expect endings(tab) == ["Runs out in row 48.", "Runs out in row 60."]
}

test "a double click straight after typing removes just one batch" {
  tab = open_order(striped_order(red: [150, 60, 70]))
  tab.type(weight, "151")
  tab.double_click("Remove batch 2")
  expect endings(tab).size == 2 and tab.value(weight) == "151"
}

test "Enter adds a batch, and leaves the focus there for the next" {
  tab = open_order()
  enter(tab, "New batch, in grams", "30")
  expect endings(tab).size == 3 and tab.is_focused("New batch, in grams")
}

// What a press could have changed.
fn outcome(tab: BrowserTab) -> (Text, Text?, Text?) {
  wait(1s)
  (tab.screen(), saved_order(tab), tab.copied())
}

test "any press straight after typing does just what it would have after Enter" {
  target = each(
    Text("Help"),
    "Chart",
    css("label", text: "Fade other colors"),
    "Zoom in",
    "Next row",
    "Mark woven to here",
    lane_name("Blue"),
    track("Blue"),
    "Remove batch 2",
    "Row 34",
    "Plan the change at row 34",
    "Add",
    "Clear the weighing",
    "Use 583.34 mg for this color",
    "Whole carpet",
    "Plan the best rows",
    "Copy",
  )
  is_touch = each(false, true)

  // The entry makes Red short, which moves all that's below the verdict, and more below the panel.
  var order = striped_order(red: [150, 140], blue: [50, 40])
  order.set_woven(20)
  order.weigh(0, 20, 0, 80)
  var outcomes = List<(Text, Text?, Text?)>()
  for has_enter in [true, false] {
    tab = open_order(order, browser: "{has_enter}")
    tab.resize(390, 844)
    tab.type("New batch, in grams", "30")
    tab.type("Batch 2, in grams", "60")
    if has_enter { tab.press("enter") }
    hold(tab, target, is_touch: is_touch)
    outcomes.push(outcome(tab))
  }

  expect outcomes[1] == outcomes[0]
}

test "a row before the first is refused for a change, and is the first for reading or counting" {
  typed = each("0", "-1", "{Int.min_value()}")
  tab = open_order()
  for field in ["Row", "From row", "To row"] {
    enter(tab, field, typed)
    expect tab.value(field) == "1"
  }

  enter(tab, change, typed)
  expect tab.is_visible("That row isn't in the chart, which has 60.") and tab.value(change) == ""
}
