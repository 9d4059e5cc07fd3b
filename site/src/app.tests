import test_tabs { becomes_true, css, open_tab }
import ./helpers {
  agree_to_replace, choose_from_chart_menu, choose_lane, chosen_color, copy_lines, endings, enter,
  open_order, shortages, suggested,
}

with test_tabs

test "the first visit has a sample runner" {
  tab = open_tab("/")
  expect tab.is_visible("Sample runner no. 1 · 831 rows of 151 knots")
  expect tab.is_visible("2 colors won't reach the end")
}

test "the README's worked example runs as shown" {
  tab = open_tab("/")
  expect tab.value("Rows woven") == "212" and chosen_color(tab) == "Madder red"
  expect shortages(tab)
    == ["Sky blue 106 g short from row 512", "Madder red 188 g short from row 749"]
  expect endings(tab)[0] == "Runs out in row 280." and suggested(tab)[0] == "Row 251"
  expect tab.texts(css("#wool .badge"))[..2] == ["Visible", "Faint"]
  tab.click("Plan the change at row 251")
  expect endings(tab)[0] == "To be changed at row 251, with 80 g put aside."

  tab.click("Add a batch of 268 g")
  choose_lane(tab, "Sky blue")
  tab.click("Add a batch of 106 g")
  expect tab.is_visible("The wool will finish this carpet")
  tab.click("Plan the best rows")
  expect tab.is_visible("Planned 3 changes, which put 174 g aside.")
  expect copy_lines(tab) == [
    "Sample runner no. 1, with 212 rows woven",
    "Row 251. Madder red: put batch 1 aside, and start this row with batch 2.",
    "Row 266. Vine green: put batch 1 aside, and start this row with batch 2.",
    "Row 363. Indigo: put batch 1 aside, and start this row with batch 2.",
    "Row 512. Sky blue: batch 1 runs out. Go on with batch 2.",
    "Row 592. Saffron: put batch 1 aside, and start this row with batch 2.",
    "Row 720. Madder red: batch 2 runs out. Go on with batch 3.",
  ]
}

test "the page fits a phone" {
  tab = open_tab("/")
  tab.resize(360, 740)
  expect not tab.overflows_horizontally(css("html"))
  expect tab.bounding_box(css(".counts table")).width <= tab.bounding_box(css(".counts")).width
}

test "the largest chart is opened, counted and saved" {
  set_time_limit(3m)
  symbols = "ABCDEFGHIJKLMNOPQRSTUVWX"
  key = List.filled_by(24, i => "{symbols[i..i + 1]} #{(i * 10).hex(2)}4060 Dye {i + 1}\n").join("")
  rows = List.filled_by(10_000, row => symbols.repeat(10)[row % 24..row % 24 + 200] + "\n").join("")
  tab = open_order()
  choose_from_chart_menu(tab, "Open a chart…")
  tab.add_file("largest.txt", "text/plain", (key + rows).bytes)
  tab.drop_files(css(".drop-zone"), ["largest.txt"])
  agree_to_replace(tab)
  expect becomes_true(60s, () => tab.is_visible("24 colors won't reach the end"))
  enter(tab, "New batch, in grams", "20000")
  enter(tab, "Look back, rows", "10000")
  tab.click("Zoom in")
  tab.click("Next row")
  tab.reload()
  expect tab.count(css(".counts tbody tr")) == 24
  expect tab.texts(css(".total"))
    == ["Rows 1 to 10,000 have 2,000,000 knots, which take 1,000,000 g."]
  expect tab.value("Batch 1, in grams") == "20000"
}

test "clicking and typing at random breaks nothing" {
  set_time_limit(3m)
  open_order().run_random_steps(150)
}
