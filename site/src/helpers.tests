// What the page tests share: the steps that they take, the figures that they read, and a small
// order whose figures can be worked out by hand.
//
// Its chart has 60 rows of 10 knots, and each knot takes half a gram. Numbered as the page does:
//
//     rows    1-10   11-18   19-30   31-36   37-60   in all
//     red       10       0      10       1      10      466 knots, 233 g
//     blue       0      10       0       9       0      134 knots,  67 g
//
// Gold is in the key, but has no knots. Red's batches of 150 g and 60 g run out in rows 44 and 56.
import json
import test_tabs { BrowserTab, becomes_true, css, open_blank_tab, wait }
import ./rules/order { Order }
import ./rules/samples { chart_of }

pub fn striped_order(red: [Int] = [150, 60], blue: [Int] = [80]) -> Order {
  stripes = [(10, 10), (8, 0), (12, 10), (6, 1), (24, 10)]
  rows = stripes.flat_map(
    ((count, reds)) => List.filled(count, "0".repeat(reds) + "1".repeat(10 - reds))
  )
  var order = Order("Stripes", chart_of(rows.join(" ")), 500)
  {
    order.set_woven(5)
    for grams in red { order.add_batch(0, grams) }
    for grams in blue { order.add_batch(1, grams) }
  } catch _ {
    panic("the order is valid")
  }

  order
}

pub fn open_order(order: Order = striped_order(), browser: Str = "tab") -> BrowserTab {
  tab = open_blank_tab(browser)
  tab.store(:local, "order", json.encode(order))
  tab.visit("/")
  tab
}

// The striped order, with enough rows woven for a batch to be weighed.
pub fn open_woven(red: [Int], woven: Int = 40) -> BrowserTab {
  var order = striped_order(red: red)
  order.set_woven(woven) catch _ { panic("the chart has that row") }
  open_order(order)
}

pub fn enter(tab: BrowserTab, field: Str, text: Str) {
  tab.type(field, text)
  tab.press("enter")
}

pub fn change_at(tab: BrowserTab, row: Int, batch: Int = 1) {
  enter(tab, "Change at row, for batch {batch}", "{row}")
}

pub fn weigh(tab: BrowserTab, grams: Int, batch: Int? = none, row: Int? = none) {
  if row is some(it) { tab.type("After row", "{it}") }
  if batch is some(it) { tab.type("Batch", "{it}") }
  tab.type("Grams left", "{grams}")
  tab.click("Record")
}

// The row and the batch that the weighing form has.
pub fn offered(tab: BrowserTab) -> Text {
  "row {tab.value("After row")}, batch {tab.texts(css(".scales option:checked")).join("")}"
}

pub const own_yarn = "This color's yarn per knot, mg"

pub fn lane_name(color: Str) -> Text { css(".lane .name", text: color) }

// The drawing in a color's lane.
pub fn track(color: Str) -> Text { css(".track:has([aria-label='{color} in each row'])") }

pub fn choose_lane(tab: BrowserTab, color: Str) { tab.click(lane_name(color)) }

pub fn choose_from_chart_menu(tab: BrowserTab, item: Str) {
  tab.click("Chart")
  tab.click(item)
}

// A file takes a while to read, and the question comes after that.
pub fn agree_to_replace(tab: BrowserTab) {
  expect becomes_true(60s, () => tab.is_visible("Replace"))
  tab.click("Replace")
}

pub fn shortages(tab: BrowserTab) -> List<Text> { tab.texts(css(".shortages li")) }

pub fn warnings(tab: BrowserTab) -> List<Text> { tab.texts(css(".color-warning")) }

// The color that the panel is showing.
pub fn chosen_color(tab: BrowserTab) -> Text { only_text(tab, "#wool h2") }

// The panel's line about what its color needs and has.
pub fn panel_balance(tab: BrowserTab) -> Text { only_text(tab, ".balance") }

pub fn only_text(tab: BrowserTab, selector: Str) -> Text {
  texts = tab.texts(css(selector))
  expect texts.size == 1
  texts[0]
}

pub fn suggested(tab: BrowserTab) -> List<Text> { tab.texts(css(".suggestion .link")) }

pub fn endings(tab: BrowserTab) -> List<Text> { tab.texts(css(".ending")) }

pub fn ticket(tab: BrowserTab) -> List<Text> { tab.texts(css(".ticket li")) }

// Each color's name, knots and wool in the table of counts.
pub fn count_cells(tab: BrowserTab) -> Text { tab.texts(css(".counts tbody td")).join("|") }

pub fn saved_order(tab: BrowserTab) -> Text? { tab.stored(:local, "order") }

// Presses Copy, and returns the lines that it copies.
pub fn copy_lines(tab: BrowserTab) -> List<Text> {
  tab.click("Copy")
  expect becomes_true(2s, () => tab.is_visible("The ticket is copied."))
  (tab.copied() else "").lines().map(line => Text(line))
}

pub fn carpet() -> Text { css("#carpet") }

// Where the middle of a knot is drawn while the whole striped carpet is in view. Rows and knots are
// numbered from 1.
pub fn spot(tab: BrowserTab, row: Int, knot: Int = 5) -> (F64, F64) {
  box = tab.bounding_box(carpet())
  size = min(box.width / 63.0, box.height / 10.5)
  (box.width / 2.0 + (F64(row) - 30.5) * size, box.height / 2.0 + (F64(knot) - 5.5) * size)
}

pub fn shade_at(tab: BrowserTab, x: F64, y: F64) -> Str {
  wait(50ms)
  color = tab.color_at(carpet(), x, y)
  match (color.r, color.g, color.b) {
    (200, 0, 0) => "red"
    (176, 0, 0) => "darker red"
    (0, 0, 200) => "blue"
    (25, 25, 55) => "faded blue"
    (240..=255, 80..=255, 140..=255) => "no wool"
    else => "other"
  }
}

pub fn shade_of(tab: BrowserTab, row: Int, knot: Int = 5) -> Str {
  (x, y) = spot(tab, row, knot)
  shade_at(tab, x, y)
}
