import test_tabs { BrowserTab, css, open_tab, wait }
import ../helpers {
  carpet, enter, open_order, open_woven, spot, striped_order, suggested, track, weigh,
}

with test_tabs

test "each lane has its color's running use, to the end of the row that's being read" {
  tab = open_order()
  enter(tab, "Row", "33")
  expect tab.texts(css(".lane .used")) == ["112 g used", "54 g used", "0 g used"]
  expect tab.texts(css(".lane .stock"))
    == ["38 g left in batch 1", "26 g left in batch 1", "no wool"]
  enter(tab, "Row", "44")
  expect tab.texts(css(".lane .stock"))[0] == "57 g left in batch 2"
  enter(tab, "Row", "60")
  expect tab.texts(css(".lane .used"))[0] == "233 g used"
  expect tab.texts(css(".lane .stock"))[0] == "23 g short by here"
}

test "a batch's pin and bars end under the row of the carpet where it does" {
  tab = open_order()
  left = tab.bounding_box(carpet()).x
  expect tab.texts(css(".pin p")) == ["batch 1 ends in 44", "runs out in 56"]

  // Both run out after four of a row's ten knots, which is a little before its middle.
  row_width = spot(tab, 2).0 - spot(tab, 1).0
  pins = tab.bounding_boxes(css(".pin"))
  bars = tab.bounding_boxes(css(".lane.chosen .bars"))
  for i, row in [44, 56] {
    x = left + spot(tab, row).0 - row_width / 10.0
    expect (pins[i].x + 1.0 - x).abs() < 1.0 and (bars[i].x + bars[i].width - x).abs() < 2.0
  }
}

test "a click in a lane picks its color and the row" {
  tab = open_order()
  tab.point_at(track("Blue"), spot(tab, 15).0, 20.0)
  tab.pointer_down()
  tab.pointer_up()
  expect tab.texts(css(".lane.chosen .name")) == ["Blue"] and tab.value("Row") == "15"
}

test "a lane's bars are in its batches' shades, under the line of its own wool" {
  tab = open_order()
  bars = ".lane.chosen .bars"
  expect tab.attribute(css("{bars}:nth-of-type(1)"), "fill") == "rgb(200 0 0)"
  expect tab.attribute(css("{bars}:nth-of-type(2)"), "fill") == "rgb(176 0 0)"
  expect tab.count(css("{bars}.no-wool:nth-of-type(3)")) == 1

  // The second batch is two fifths of the first, and takes over four tenths of the way along
  // row 44.
  line = tab.attribute(css(".lane.chosen .level"), "d") else ""
  expect line.starts_with("M0 8L") and line.contains("L43.40 100M43.40 63.20L")
}

test "a lane shows no stock until after the cards' row, but its use is still from the first row" {
  tab = open_order()
  enter(tab, "Weighed after row", "4")
  for (row, used, stock) in [
    ("4", "20 g used", "before the weighing"),
    ("5", "25 g used", "145 g left in batch 1"),
  ] {
    enter(tab, "Row", row)
    expect tab.texts(css(".lane.chosen .used")) == [used]
    expect tab.texts(css(".lane.chosen .stock")) == [stock]
  }
}

test "a weighing is marked in its own lane, at the end of its row" {
  tab = open_woven([150, 100])
  weigh(tab, 4)
  expect tab.texts(css(".pin p")) == ["weighed after 40", "batch 1 ends in 41"]
  edge = tab.bounding_box(carpet()).x + (spot(tab, 40).0 + spot(tab, 41).0) / 2.0
  expect (tab.bounding_box(css(".lane.chosen .pin.weighed")).x + 1.0 - edge).abs() < 1.0
  expect_clear_labels(tab)
  tab.click("Clear the weighing")
  expect tab.texts(css(".pin p")) == ["batch 1 ends in 44"]
}

test "the sample's labels are clear of each other and of the diamonds" {
  tab = open_tab("/")
  (width, height) = each((1280, 720), (1920, 1200), (390, 800))
  tab.resize(width, height)
  enter(tab, "From row", "600")
  expect tab.texts(css(".lane.chosen .pin p")).last()?.ends_with("749") == true
  expect suggested(tab).has("Row 693")
  expect_clear_labels(tab)
}

test "every label shows, however many batches end close together" {
  tab = open_order(striped_order(red: [each(5, 110, 210)] + List.filled(19, 1)))
  tab.resize(each(1280, 390), 800)
  expect tab.count(css(".pin p")) == 20
  expect_clear_labels(tab)
}

// Each label is within a lane, and touches no other label and no diamond.
fn expect_clear_labels(tab: BrowserTab) {
  wait(100ms)
  labels = areas(tab, ".pin p, .track .knots")

  // A diamond is 13 pixels across, and is centered on the top of its line.
  diamonds = areas(tab, ".track .suggested").map(it => {
    Area { left: it.left - 5.5, top: it.top - 7.0, right: it.left + 7.5, bottom: it.top + 6.0 }
  })

  tracks = areas(tab, ".track")
  for i, it in labels {
    expect tracks.any(track => {
      track.left - 1.5 <= it.left
        and it.right <= track.right + 1.5
        and track.top <= it.top
        and it.bottom <= track.bottom
    })

    for other in labels[..i] + diamonds {
      expect it.right <= other.left
        or other.right <= it.left
        or it.bottom <= other.top
        or other.bottom <= it.top
    }
  }
}

data Area { left: F64, top: F64, right: F64, bottom: F64 }

fn areas(tab: BrowserTab, selector: Str) -> List<Area> {
  if tab.count(css(selector)) == 0 { return [] }
  tab.bounding_boxes(css(selector)).map(it => {
    Area { left: it.x, top: it.y, right: it.x + it.width, bottom: it.y + it.height }
  })
}
