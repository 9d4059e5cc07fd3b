// How much a change of batch would show. Two shades of one color are told apart where they lie
// side by side, so what counts is how much of the color is close to the change.

import ./tally { Tally }

// The rows on each side of a change that count as close to it.
pub const close_rows = 3

// A color is sparse where it has no more than one knot in this many.
pub const sparse_ratio = 10

pub table Grade | label: Str {
  hidden        | "Hidden"
  faint         | "Faint"
  visible       | "Visible"
}

// Of the `knots` that are close to a change, `of_color` are the color that changes.
pub data Seam { of_color: Int, knots: Int }

// The seam that's left by starting this row with another batch.
pub fn Seam.at(tally: Tally, row: Int) -> Seam {
  require 0 <= row < tally.rows()

  from = max(row - close_rows, 0)
  to = min(row + close_rows, tally.rows())
  Seam { of_color: tally.between(from, to), knots: (to - from) * tally.width }
}

pub fn Seam.grade(self) -> Grade {
  if @of_color == 0 { return :hidden }
  if @of_color * sparse_ratio <= @knots { :faint } else { :visible }
}
