import test_tabs { BrowserTab, css, open_tab, wait }
import ../helpers { carpet, choose_from_chart_menu, enter, open_order, shade_at, spot }

with test_tabs

test "reading starts at the next row to weave, and stays within the chart" {
  tab = open_order()
  expect tab.value("Row") == "6" and tab.is_visible("Next to weave")
  tab.click("Previous row")
  expect tab.value("Row") == "5" and tab.is_visible("Already woven")
  enter(tab, "Row", "999")
  expect tab.value("Row") == "60" and tab.is_disabled("Next row")
  expect tab.is_visible("54 rows to weave first")
  enter(tab, "Row", "-4")
  expect tab.value("Row") == "1" and tab.is_disabled("Previous row")
}

test "a click, the wheel and the slider each pick a row, which the mark follows" {
  tab = open_order()
  (x, y) = spot(tab, 30)
  tab.point_at(carpet(), x, y)
  tab.pointer_down()
  tab.pointer_up()
  expect tab.value("Row") == "30"
  tab.scroll_by(carpet(), 0.0, 60.0)
  expect tab.value("Row") == "33"
  tab.type("Scroll through the rows", "47")
  mark = tab.bounding_box(css(".frame .reading"))
  expect (mark.x + mark.width / 2.0 - tab.bounding_box(carpet()).x - spot(tab, 47).0).abs() < 1.0
}

test "close up, the chart scrolls to keep the row in view" {
  tab = open_order()
  for _ in 0..2 { tab.click("Zoom in") }
  enter(tab, "Row", "57")
  (mark, frame) = (tab.bounding_box(css(".frame .reading")), tab.bounding_box(carpet()))
  expect mark.width.round() == 36.0
  expect shade_at(tab, mark.x + 18.0 - frame.x, frame.height / 2.0 + 18.0) == "no wool"
}

test "playing runs to the last row, and stops when a row is picked" {
  tab = open_order()
  tab.click("Play through the rows")
  wait(520ms)
  tab.click("Next row")
  wait(1s)
  expect tab.value("Row") == "17"
  tab.click("Play through the rows")
  wait(5s)
  expect tab.value("Row") == "60" and tab.is_visible("Play through the rows")
}

test "the row that's being read can be marked as woven" {
  tab = open_order()
  tab.click("Mark woven to here")
  expect (tab.value("Rows woven"), tab.value("Row")) == ("6", "7")
  enter(tab, "Row", "20")
  tab.click("Mark woven to here")
  expect tab.value("Rows woven") == "20" and tab.is_disabled("Mark woven to here")
}

test "the ruler's numbers, and the edge of the weaving, are over their own rows" {
  tab = open_order()
  enter(tab, "Rows woven", "25")
  enter(tab, "Row", "1")
  left = tab.bounding_box(carpet()).x
  label = tab.bounding_box(css(".tick", text: "40"))
  edge = tab.bounding_box(css(".frame .woven-edge"))
  expect (label.x + label.width / 2.0 - left - spot(tab, 40).0).abs() < 1.0
  expect (edge.x + 1.0 - left - (spot(tab, 25).0 + spot(tab, 26).0) / 2.0).abs() < 1.0
}

fn is_in_view(tab: BrowserTab) -> Bool {
  (mark, frame) = (tab.bounding_box(css(".frame .reading")), tab.bounding_box(carpet()))
  mark.width.round() <= 36.0 and frame.x <= mark.x <= frame.x + frame.width - mark.width
}

test "close up, the chart follows the rows that are woven" {
  tab = open_order()
  for _ in 0..2 { tab.click("Zoom in") }
  enter(tab, "Rows woven", "50")
  expect tab.value("Row") == "51" and is_in_view(tab)
}

test "however the order changes, the row that's being read is in view at a usable size" {
  set_time_limit(2m)
  tab = open_order()
  choose_from_chart_menu(tab, "Generate another runner")
  tab.click("Replace")
  for _ in 0..6 { tab.press("+") }
  match each("undo", "mark", "another tab's rows", "another tab's chart") {
    "undo" => tab.click("Undo")
    "mark" => {
      for _ in 0..20 { tab.click("Mark woven to here") }
    }
    "another tab's rows" => enter(open_tab("/"), "Rows woven", "700")
    else => _ = open_order()
  }

  expect is_in_view(tab)
}
