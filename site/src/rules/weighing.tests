import ./samples { tally_of }

fn cards_of(entries: [(Int, Int?)]) -> List<Card> {
  entries.map(((grams, row)) => Card { grams, change_at: row.map(it => Row(it)) })
}

test "the count starts again at the last earlier batch that was changed by the weighing" {
  tally = tally_of([10, 9, 8, 7, 6, 5, 4])
  weighing = Weighing { rows: 5, batch: 3, grams: 2 }

  // The first two batches' changes, the cards' row, and the grams and the knots that are counted.
  cases: List<(Int?, Int?, Row, Int, Int)> = [
    (none, none, 0, 148, 40),
    (none, none, 2, 148, 21),
    (some(1), none, 0, 68, 30),
    (some(1), some(4), 0, 28, 6),
    (some(1), some(5), 0, 28, 0),
    (some(1), some(6), 0, 68, 30),
    (some(4), some(1), 0, 28, 30),
    (some(1), none, 3, 68, 13),
  ]
  for (first, second, cards_row, grams, knots) in cases {
    cards = cards_of([(80, first), (40, second), (20, none), (10, some(5)), (999, none)])
    measured = measure(tally, cards, cards_row, weighing)
    expect (measured.grams, measured.knots) == (grams, knots)
  }
}

test "a figure is rounded up, and needs 20 g, a knot, and to be within the limits" {
  expect figure_for(146, 266) == :per_knot(548.88) and figure_for(110, 266) == :per_knot(413.54)
  expect figure_for(20, 40) == :per_knot(500) and figure_for(19, 40) == :too_little_used
  expect figure_for(each(0, 20), 0) == :no_knots
  expect figure_for(20, 20) == :per_knot(1000) and figure_for(100_001, 100_000) == :out_of_range
  expect figure_for(20, 222_222) == :per_knot(0.1) and figure_for(20, 222_223) == :out_of_range
  expect figure_for(40_000_000, 1) == :out_of_range
}
