import test_tabs { becomes_true, css, open_tab }
import ./helpers { agree_to_replace, choose_from_chart_menu, enter, open_order }

with test_tabs

test "the first visit has a sample runner" {
  tab = open_tab("/")
  expect tab.is_visible("Sample runner no. 1 · 831 rows of 151 knots")
  expect tab.is_visible("2 colors won't reach the end")
}

test "the page fits a phone" {
  tab = open_tab("/")
  tab.resize(360, 740)
  expect not tab.overflows_horizontally(css("html"))
  expect tab.bounding_box(css(".counts table")).width <= tab.bounding_box(css(".counts")).width
}

test "the largest chart is opened, counted and saved" {
  set_time_limit(3m)
  symbols = "ABCDEFGHIJKLMNOPQRSTUVWX"
  key = List.filled_by(24, i => "{symbols[i..i + 1]} #{(i * 10).hex(2)}4060 Dye {i + 1}\n").join("")
  rows = List.filled_by(10_000, row => symbols.repeat(10)[row % 24..row % 24 + 200] + "\n").join("")
  tab = open_order()
  choose_from_chart_menu(tab, "Open a chart…")
  tab.add_file("largest.txt", "text/plain", (key + rows).bytes)
  tab.drop_files(css(".drop-zone"), ["largest.txt"])
  agree_to_replace(tab)
  expect becomes_true(60s, () => tab.is_visible("24 colors won't reach the end"))
  enter(tab, "New batch, in grams", "20000")
  enter(tab, "Look back, rows", "10000")
  tab.click("Zoom in")
  tab.click("Next row")
  tab.reload()
  expect tab.count(css(".counts tbody tr")) == 24
  expect tab.texts(css(".total"))
    == ["Rows 1 to 10,000 have 2,000,000 knots, which take 1,000,000 g."]
  expect tab.value("Batch 1, in grams") == "20000"
}

test "clicking and typing at random breaks nothing" {
  set_time_limit(3m)
  open_order().run_random_steps(150)
}
