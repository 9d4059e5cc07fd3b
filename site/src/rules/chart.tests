import json
import ./samples { chart_of, three_dyes }

test "a chart that couldn't be woven is refused" {
  expect Chart(three_dyes(), []) fails Flaw.empty
  expect Chart(three_dyes(), [[]]) fails Flaw.empty
  expect Chart(three_dyes(), [[0, 1], [0, 1], [2]]) fails Flaw.uneven_row(2)
  expect Chart(three_dyes(), [[0, 1], [3, 1]]) fails Flaw.unknown_color(1)
}

test "a chart may be as large as the limits, and no larger" {
  expect is_within_limits(1_000, 2_000) and is_within_limits(200, 10_000)
  expect not is_within_limits(1_000, 2_001) and not is_within_limits(1, 10_001)
  expect Chart(three_dyes(), [List.filled(1_001, u8(0))]) fails Flaw.too_large
  expect Chart(List.filled(25, three_dyes()[0]), [[0]]) fails Flaw.too_many_colors
}

test "a saved chart reads back, unless it has been damaged" {
  chart = chart_of("012 210")
  saved = json.encode(chart)
  expect json.try_decode<Chart>(saved) == chart
  expect json.try_decode<Chart>(saved.replace(`"width":3`, `"width":4`)) is none
}

expect Rgb { red: 1, green: 171, blue: 255 }.hex() == "#01abff"
