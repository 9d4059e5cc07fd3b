import test_tabs { css }
import ../pages { carpet, enter, open_order, spot }

with test_tabs

test "each lane has its color's running use, to the end of the row that's being read" {
  tab = open_order()
  enter(tab, "Row", "33")
  expect tab.texts(css(".lane .used")) == ["112 g used", "54 g used", "0 g used"]
  expect tab.texts(css(".lane .stock"))
    == ["38 g left in batch 1", "26 g left in batch 1", "no wool"]
  enter(tab, "Row", "44")
  expect tab.texts(css(".lane .stock"))[0] == "57 g left in batch 2"
  enter(tab, "Row", "60")
  expect tab.texts(css(".lane .used"))[0] == "233 g used"
  expect tab.texts(css(".lane .stock"))[0] == "23 g short by here"
}

test "a batch's pin and bars end under the row of the carpet where it does" {
  tab = open_order()
  left = tab.bounding_box(carpet()).x
  expect tab.texts(css(".pin p")) == ["batch 1 ends in 44", "runs out in 56"]

  // Both run out after four of a row's ten knots, which is a little before its middle.
  row_width = spot(tab, 2).0 - spot(tab, 1).0
  pins = tab.bounding_boxes(css(".pin"))
  bars = tab.bounding_boxes(css(".lane.chosen .bars"))
  for i, row in [44, 56] {
    x = left + spot(tab, row).0 - row_width / 10.0
    expect (pins[i].x + 1.0 - x).abs() < 1.0 and (bars[i].x + bars[i].width - x).abs() < 2.0
  }
}

test "a click in a lane picks its color and the row" {
  tab = open_order()
  tab.point_at(css(".lane:nth-of-type(4) .track"), spot(tab, 15).0, 20.0)
  tab.pointer_down()
  tab.pointer_up()
  expect tab.texts(css(".lane.chosen .name")) == ["Blue"] and tab.value("Row") == "15"
}

test "a lane's bars are in its batches' shades, under the line of its own wool" {
  tab = open_order()
  bars = ".lane.chosen .bars"
  expect tab.attribute(css("{bars}:nth-of-type(1)"), "fill") == "rgb(200 0 0)"
  expect tab.attribute(css("{bars}:nth-of-type(2)"), "fill") == "rgb(176 0 0)"
  expect tab.count(css("{bars}.no-wool:nth-of-type(3)")) == 1

  // The second batch is two fifths of the first, and takes over four tenths of the way along
  // row 44.
  line = tab.attribute(css(".lane.chosen .level"), "d") else ""
  expect line.starts_with("M0 8L") and line.contains("L43.40 100M43.40 63.20L")
}

test "a lane shows no stock before the weighing, but its use is still from the first row" {
  tab = open_order()
  enter(tab, "Weighed after row", "4")
  for (row, used, stock) in [
    ("4", "20 g used", "before the weighing"),
    ("5", "25 g used", "145 g left in batch 1"),
  ] {
    enter(tab, "Row", row)
    expect tab.texts(css(".lane.chosen .used")) == [used]
    expect tab.texts(css(".lane.chosen .stock")) == [stock]
  }
}
