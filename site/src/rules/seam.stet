// How much a change of batch would show. Two shades of one color are told apart where they lie
// side by side, so what counts is how much of the color is close to the change.

import ./tally { Tally }

// The rows on each side of a change that count as close to it.
pub const close_rows = 3

// A color is sparse where it has no more than one knot in this many.
pub const sparse_ratio = 10

pub table Grade | label: Str {
  hidden        | "Hidden"
  faint         | "Faint"
  visible       | "Visible"
}

// Of the `knots` that are close to a change, `of_color` are the color that changes.
pub data Seam { of_color: Int, knots: Int }

// What a seam means: the three rows before `row` and the three from it on, as far as the carpet
// has them. The claims here use the README's numbers, so that a slip in a constant is noticed.
spec fn rows_near(row: Int) -> [Int] { [row - 3, row - 2, row - 1, row, row + 1, row + 2] }

pub spec fn color_near(tally: Tally, row: Int) -> Int {
  rows_near(row).sum(it => {
    if 0 <= it < tally.rows() { tally.before[it + 1] - tally.before[it] } else { 0 }
  })
}

pub spec fn knots_near(tally: Tally, row: Int) -> Int {
  rows_near(row).count(it => 0 <= it < tally.rows()) * tally.width
}

// The seam that's left by starting this row with another batch.
pub fn Seam.at(tally: Tally, row: Int) -> Seam {
  require 0 <= row < tally.rows()
  claim never panics
  claim result.of_color == color_near(tally, row) and result.knots == knots_near(tally, row)
  claim result.knots > 0

  from = max(row - close_rows, 0)
  to = min(row + close_rows, tally.rows())
  Seam { of_color: tally.between(from, to), knots: (to - from) * tally.width }
}

pub fn Seam.grade(self) -> Grade {
  claim (result == :hidden) == (@of_color == 0)
  claim (result == :faint) == (@of_color != 0 and @of_color * 10 <= @knots)

  if @of_color == 0 { return :hidden }
  if @of_color * sparse_ratio <= @knots { :faint } else { :visible }
}

// Sparseness is a share and not a count, since fewer knots are close to a row at either end.
pub fn Seam.is_sparser_than(self, other: Seam) -> Bool {
  @of_color * other.knots < other.of_color * @knots
}
