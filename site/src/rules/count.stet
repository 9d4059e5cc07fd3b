// The knots of every color between two rows.

import ./order { Order }
import ./outlook { Outlook, review }
import ./tally { counted_by_hand }
import ./yarn { Knots }

// The rows `first..=last`. Either end may be given first.
pub type Rows { pub readonly first: Int, pub readonly last: Int }
  claim 0 <= @first <= @last

// Ends that are off the chart are brought onto it.
pub fn Rows.between(one: Int, other: Int, chart_rows: Int) -> Rows {
  require chart_rows >= 1
  claim result.last < chart_rows
  claim if 0 <= one < chart_rows and 0 <= other < chart_rows {
    result.first == min(one, other) and result.last == max(one, other)
  }

  Rows {
    first: min(one, other).clamp(0, chart_rows - 1),
    last: max(one, other).clamp(0, chart_rows - 1),
  }
}

pub fn Rows.size(self) -> Int { @last - @first + 1 }

pub fn knots_in(outlook: Outlook, rows: Rows) -> Int {
  outlook.tally.between(rows.first, rows.last + 1)
}

// The wool that these rows take, with each color at its own yarn per knot.
pub fn grams_in(outlooks: [Outlook], rows: Rows) -> Int {
  spec exact = outlooks.sum(it => knots_in(it, rows) * it.supply.per_knot.units)
  claim (result - 1) * 1000 * 100 < exact <= result * 1000 * 100

  yarn.grams_for_all(outlooks.map(it => Knots {
    count: knots_in(it, rows),
    per_knot: it.supply.per_knot,
  }))
}

// The figure that the page shows, from the order that was entered.
pub proof fn shown_counts_are_exact(order: Order, color: Int, rows: Rows) {
  require 0 <= color < order.chart.dyes.size and rows.last < order.rows()
  claim if review(order) returns outlooks {
    knots_in(outlooks[color], rows)
      == counted_by_hand(order.chart.value, color, rows.first, rows.last + 1)
  }
}

expect Rows.between(7, 2, 10) == Rows { first: 2, last: 7 }
expect Rows.between(-3, 99, 10) == Rows { first: 0, last: 9 }
expect Rows.between(4, 4, 10).size() == 1
