// Counting knots. A tally is one color's running count, from which the count between any two rows
// is one subtraction.

import ./chart { Chart, max_rows, max_width }

// What a count means: look at every knot of those rows, one at a time.
pub spec fn counted_by_hand(chart: Chart, color: Int, from: Int, to: Int) -> Int {
  chart.rows[from..to].sum(row => row.count(knot => knot == color))
}

// `before[row]` is how many knots of the color come before that row. Its last item is the total.
pub type Tally { pub readonly before: List<Int>, pub readonly width: Int }
  claim 2 <= @before.size <= max_rows + 1 and 1 <= @width <= max_width
  claim @before[0] == 0 and @before[@before.size - 1] <= max_rows * max_width
  claim every later in 0..@before.size {
    every earlier in 0..=later { @before[earlier] <= @before[later] }
  }

pub fn Tally.new(chart: Chart, color: Int) -> Tally {
  claim result.rows() == chart.rows.size and result.width == chart.width
  claim result.total() == counted_by_hand(chart, color, 0, chart.rows.size)
  claim every row in 0..=chart.rows.size {
    result.before[row] == counted_by_hand(chart, color, 0, row)
  }

  var before: List<Int> = [0], total = 0
  for row in chart.rows {
    total += row.count(knot => knot == color)
    before.push(total)
  }

  Tally { before, width: chart.width }
}

pub fn Tally.rows(self) -> Int { @before.size - 1 }

pub fn Tally.total(self) -> Int { @before[@rows()] }

pub fn Tally.between(self, from: Int, to: Int) -> Int {
  require 0 <= from <= to <= @rows()

  @before[to] - @before[from]
}

pub fn Tally.in_row(self, row: Int) -> Int { @between(row, row + 1) }

// The row in which the color's next knot is tied, once `tied` of them have been.
pub fn Tally.row_after(self, tied: Int) -> Int {
  require 0 <= tied < @total()
  claim 0 <= result < @rows()
  claim @before[result] <= tied < @before[result + 1]

  @before.partition_point(count => count <= tied) - 1
}

pub proof fn counts_are_exact(chart: Chart, color: Int, from: Int, to: Int) {
  require 0 <= from <= to <= chart.rows.size
  claim Tally(chart, color).between(from, to) == counted_by_hand(chart, color, from, to)
}
