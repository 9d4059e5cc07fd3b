import test_tabs { css }
import ../helpers { carpet, enter, open_order, shade_at, shade_of, spot, striped_order }

with test_tabs

test "each knot is drawn in its batch's shade, up to the very knot where the wool runs out" {
  tab = open_order()
  expect [10, 11, 18, 19].map(row => Text(shade_of(tab, row))) == ["red", "blue", "blue", "red"]
  expect [shade_of(tab, 31, knot: 1), shade_of(tab, 31, knot: 2)] == ["red", "blue"]
  expect [shade_of(tab, 44, knot: 4), shade_of(tab, 44, knot: 5)] == ["red", "darker red"]
  expect [shade_of(tab, 56, knot: 4), shade_of(tab, 56, knot: 5)] == ["darker red", "no wool"]
}

test "the picture follows the order" {
  tab = open_order()
  enter(tab, "Yarn per knot, mg", "450")
  expect [shade_of(tab, 46), shade_of(tab, 60)] == ["red", "darker red"]
}

test "a double click zooms in on its knot, and a drag then moves the carpet" {
  tab = open_order()
  tab.resize(1900, 900)  // This leaves room for nine large knots to the left of row 19.
  (x, y) = spot(tab, 19)
  expect shade_of(tab, 16) == "blue" and shade_at(tab, x - 36.0 * 8.0, y) != "blue"
  tab.point_at(carpet(), x, y)
  for _ in 0..2 {
    tab.pointer_down()
    tab.pointer_up()
  }

  // A knot is now 36 pixels wide, and the eight rows before this one are blue.
  expect [0.0, 1.0, 8.0, 9.0].map(back => Text(shade_at(tab, x - 36.0 * back, y)))
    == ["red", "blue", "blue", "red"]
  tab.pointer_down()
  tab.point_at(carpet(), x + 36.0, y)
  tab.pointer_up()
  expect shade_at(tab, x, y) == "blue"

  tab.click("Show all")
  expect shade_of(tab, 19) == "red" and tab.is_disabled("Zoom out")
}

test "the batches' tints can be turned off, and the other colors faded" {
  tab = open_order()
  tab.click("Tint the batches")
  expect [shade_of(tab, 15), shade_of(tab, 50), shade_of(tab, 58)] == ["blue", "red", "no wool"]
  tab.click("Fade other colors")
  expect [shade_of(tab, 15), shade_of(tab, 50)] == ["faded blue", "red"]
  tab.press("c")
  expect shade_of(tab, 15) == "blue"
}

test "the knot under the pointer is named, with its batch" {
  tab = open_order()
  for (row, knot, expected) in [
    (44, 4, "Row 44, knot 4: Red, batch 1"),
    (44, 5, "Row 44, knot 5: Red, batch 2"),
    (56, 5, "Row 56, knot 5: Red, no wool"),
    (31, 2, "Row 31, knot 2: Blue, batch 1"),
    (31, 0, "Scroll to go row by row. Double-click to zoom in, and drag to move."),
  ] {
    (x, y) = spot(tab, row, knot)
    tab.point_at(carpet(), x, y)
    expect tab.texts(css(".caption")) == [expected]
  }
}

test "a knot that was tied by the cards' row isn't said to be from any batch" {
  tab = open_order()
  enter(tab, "Weighed after row", "4")
  for (row, knot, source) in [(4, 10, "before the weighing"), (5, 1, "batch 1")] {
    (x, y) = spot(tab, row, knot)
    tab.point_at(carpet(), x, y)
    expect tab.texts(css(".caption")) == ["Row {row}, knot {knot}: Red, {source}"]
  }
}

test "a pinch zooms, and a touch that's interrupted picks no row" {
  tab = open_order()
  tab.finger_down(carpet(), 300.0, 100.0)
  tab.cancel_touch()
  expect tab.value("Row") == "6"
  tab.finger_down(carpet(), 300.0, 100.0)
  tab.finger_down(carpet(), 340.0, 100.0, finger: 2)
  tab.finger_move(carpet(), 420.0, 100.0, finger: 2)
  tab.finger_up(finger: 2)
  tab.finger_up()
  expect tab.bounding_box(css(".frame .reading")).width > 25.0
}

test "a color that has no batches yet can still be seen" {
  tab = open_order(striped_order(red: [], blue: [1]))
  expect [shade_of(tab, 15), shade_of(tab, 58)] == ["no wool", "red"]
}

// The shading of the pile changes the middle of a knot, which the chart leaves flat.
test "only the rows that are woven look like pile" {
  tab = open_order()
  expect [shade_of(tab, 5), shade_of(tab, 6)] == ["other", "red"]
  enter(tab, "Rows woven", "6")
  expect [shade_of(tab, 6), shade_of(tab, 7)] == ["other", "red"]
}

test "the keys reach every knot of a row, close up, and name it as the pointer does" {
  tab = open_order()
  enter(tab, "Row", "44")
  tab.focus("Zoom in")
  for _ in 0..2 { tab.press("+") }
  for _ in 0..10 { tab.press("shift+up") }
  frame = tab.bounding_box(carpet())
  for knot in 1..=10 {
    (batch, shade) = if knot <= 4 { (1, "red") } else { (2, "darker red") }
    expect tab.texts(css(".caption")) == ["Row 44, knot {knot}: Red, batch {batch}"]
    mark = tab.bounding_box(css(".picked-knot"))
    expect mark.height.round() == 36.0 and frame.y <= mark.y <= frame.y + frame.height - 36.0
    expect shade_at(tab, mark.x + 18.0 - frame.x, mark.y + 18.0 - frame.y) == shade
    tab.press("shift+down")
  }

  tab.press("right")
  expect tab.texts(css(".caption")) == ["Row 45, knot 10: Red, batch 2"]
  tab.hover(carpet())
  expect tab.count(css(".picked-knot")) == 0
}
