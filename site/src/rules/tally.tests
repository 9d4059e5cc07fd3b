import ./samples { chart_of, tally_of }

test "knots are counted between two rows" {
  chart = chart_of("0011 1111 0120 2220")
  red = Tally(chart, 0)
  expect red.before == [0, 2, 2, 4, 5]
  expect (red.between(1, 3), red.between(2, 2), red.in_row(3), red.total()) == (2, 0, 1, 5)
  expect Tally(chart, 2).between(0, 3) == 1
}

test "the next knot is found past any rows that have none" {
  tally = tally_of([2, 0, 0, 3])
  expect [0, 1, 2, 4].map(tied => tally.row_after(tied)) == [0, 0, 3, 3]
}
