import test_tabs { BrowserTab, becomes_true, css, open_tab }
import ../helpers {
  agree_to_replace, choose_from_chart_menu, choose_lane, chosen_color, enter, open_order,
  saved_order, shortages,
}

with test_tabs

const small_chart = "x #112233 Night\no #ffeedd Cream\nxxo\nxoo\n"

fn drop(tab: BrowserTab, name: Str, content_type: Str, bytes: [u8]) {
  tab.add_file(name, content_type, bytes)
  tab.drop_files(css(".drop-zone"), [name])
}

test "a pasted chart starts with no wool, and Undo brings back the last order" {
  tab = open_order()
  enter(tab, "Row", "50")
  enter(tab, "From row", "40")
  choose_from_chart_menu(tab, "Open a chart…")
  tab.type(css("textarea"), small_chart)
  tab.click("Open")
  tab.click("Replace")
  expect tab.is_visible("Pasted chart · 2 rows of 3 knots")
  expect shortages(tab) == ["Night 2 g short from row 1", "Cream 2 g short from row 1"]
  expect (tab.value("Row"), tab.value("From row"), tab.value("Rows woven")) == ("1", "1", "0")
  tab.click("Undo")
  expect shortages(tab) == ["Red 23 g short from row 56"]
}

test "a pasted chart's colors are short of all their wool, until a batch is added" {
  tab = open_tab("/")
  choose_from_chart_menu(tab, "Open a chart…")
  tab.type(css("textarea"), "R #a32a26 Madder red\n. #ecdebe Ivory\n\nRRRRRRR\nRR...RR\nR..R..R")
  tab.click("Open")
  enter(tab, "Yarn per knot, mg", "1000")
  expect shortages(tab) == ["Madder red 14 g short from row 1", "Ivory 7 g short from row 2"]
  enter(tab, "New batch, in grams", "10")
  expect shortages(tab) == ["Madder red 4 g short from row 2", "Ivory 7 g short from row 2"]
}

test "a smaller chart that comes back by Redo brings the row and the color within it" {
  tab = open_order()
  choose_from_chart_menu(tab, "Open a chart…")
  drop(tab, "small.txt", "text/plain", small_chart.bytes)
  agree_to_replace(tab)
  expect becomes_true(5s, () => tab.is_visible("small.txt · 2 rows of 3 knots"))
  tab.click("Undo")
  choose_lane(tab, "Gold")
  enter(tab, "Row", "50")
  enter(tab, "From row", "40")
  tab.click("Redo")
  expect chosen_color(tab) == "Cream" and tab.value("Row") == "2"
  expect tab.texts(css(".total")) == ["Row 2 has 3 knots, which take 2 g."]
}

test "a chart that can't be read is explained, and the order is kept" {
  tab = open_order()
  choose_from_chart_menu(tab, "Open a chart…")
  tab.type(css("textarea"), small_chart + "xo")
  tab.click("Open")
  expect tab.is_visible("Line 5 has 2 knots, but the first row has 3.")
  drop(tab, "chart.xls", "application/vnd.ms-excel", [0xd0, 0xcf, 0x11, 0xe0])
  expect becomes_true(5s, () => tab.is_visible("That file isn't UTF-8 text."))
  tab.click("Cancel")
  expect tab.is_visible("Stripes · 60 rows of 10 knots") and tab.is_disabled("Undo")
}

test "the chart is downloaded, and another runner is generated" {
  tab = open_order()
  choose_from_chart_menu(tab, "Download this chart")
  expect becomes_true(5s, () => tab.downloads().size == 1)
  expect tab.downloads()[0]
    .text()
    .starts_with("A #c80000 Red\nB #0000c8 Blue\nC #c8a000 Gold\n\nAAAAAAAAAA\n")
  choose_from_chart_menu(tab, "Generate another runner")
  tab.click("Replace")
  expect tab.count(css(".lane")) == 7 and tab.value("Rows woven") == "212"
}

// A bitmap of two pixels by three, which lists them from its foot, each as blue, green and red.
fn small_bitmap() -> List<u8> {
  var bytes = concat(["BM"])
  for field in [78, 0, 54, 40, 2, 3, (24 << 16) | 1, 0, 24, 0, 0, 0, 0] {
    bytes.put_le32(u32(field))
  }

  bytes.extend([0, 0, 200, 0, 0, 200, 0, 0, 0, 0, 200, 0, 0, 200, 0, 0, 0, 0, 200, 200, 0, 0, 0, 0])
  bytes
}

test "a picture is opened with a knot for each pixel, unless it's damaged" {
  tab = open_order()
  choose_from_chart_menu(tab, "Open a chart…")
  drop(tab, "torn.bmp", "image/bmp", small_bitmap()[..10])
  expect becomes_true(5s, () => tab.is_visible("This browser couldn't read that picture."))
  drop(tab, "rug.bmp", "image/bmp", small_bitmap())
  agree_to_replace(tab)
  expect becomes_true(5s, () => tab.is_visible("rug.bmp · 3 rows of 2 knots"))
  expect shortages(tab) == ["Red 3 g short from row 1", "Blue 1 g short from row 3"]
}

fn paste(tab: BrowserTab) {
  choose_from_chart_menu(tab, "Open a chart…")
  tab.type(css("textarea"), small_chart)
  tab.click("Open")
}

test "generating asks before it replaces an order that has been worked on" {
  tab = open_tab("/")
  choose_from_chart_menu(tab, "Generate another runner")
  expect not tab.is_visible("Replace") and not tab.screen().contains("Sample runner no. 1 ·")
  tab.click("Undo")
  enter(tab, "Rows woven", "300")
  tab.reload()
  saved = saved_order(tab)
  choose_from_chart_menu(tab, "Generate another runner")
  expect tab.is_visible("Replace “Sample runner no. 1”?")
  tab.click("Cancel")
  expect tab.value("Rows woven") == "300" and saved_order(tab) == saved
  expect tab.is_disabled("Undo")

  choose_from_chart_menu(tab, "Generate another runner")
  tab.click("Replace")
  expect tab.value("Rows woven") == "212"
  tab.click("Undo")
  expect saved_order(tab) == saved
}

test "opening a chart asks too, and Cancel keeps the order and what was pasted" {
  tab = open_order()
  paste(tab)
  expect tab.is_visible("Replace “Stripes”?")
  tab.click("Cancel")
  expect tab.value(css("textarea")) == small_chart
  expect tab.screen().contains("Stripes · 60 rows")
  tab.click("Open")
  tab.click("Replace")
  expect tab.is_visible("Pasted chart · 2 rows of 3 knots") and tab.count(css("dialog")) == 0
  tab.click("Undo")
  expect shortages(tab) == ["Red 23 g short from row 56"]
}

test "any entry is asked about after a reload, until it's put back as it was" {
  set_time_limit(2m)
  (field, typed, original) = each(
    ("Rows woven", "213", "212"),
    ("Yarn per knot, mg", "60", "62.5"),
    ("Weighed after row", "1", "0"),
    ("Look back, rows", "99", "120"),
    ("Change at row, for batch 1", "251", ""),
    ("This color's yarn per knot, mg", "62.5", ""),
  )
  tab = open_tab("/")
  enter(tab, field, typed)
  tab.reload()
  choose_from_chart_menu(tab, "Generate another runner")
  tab.click("Cancel")
  enter(tab, field, original)
  paste(tab)
  expect tab.is_visible("Pasted chart · 2 rows of 3 knots")

  // A chart that has just been opened has nothing to lose either.
  tab.reload()
  choose_from_chart_menu(tab, "Generate another runner")
  expect tab.count(css(".lane")) == 7
}
