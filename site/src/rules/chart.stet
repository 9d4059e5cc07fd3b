// A knot chart, which gives the color of every knot of a carpet.
//
// The code counts rows from 0, and the page adds 1 to show them. A range `from..to` leaves out
// `to`, so the same number names a row and says how many rows come before it.

import json { Json }

// These keep the largest chart within what a browser will store, and will draw on one canvas.
pub const max_width = 1_000
pub const max_rows = 10_000
pub const max_knots = 2_000_000
pub const max_colors = 24

pub type Row = Int where 0 <= it <= max_rows

pub data Rgb { red: u8, green: u8, blue: u8 }
pub data Dye { name: Text, rgb: Rgb }

// Each knot is the position of its color in `dyes`. The first row is the first to be woven.
pub type Chart {
  pub readonly dyes: List<Dye>,
  pub readonly width: Int,
  pub readonly rows: List<List<u8>>,
}
  claim 1 <= @dyes.size <= max_colors
  claim 1 <= @width <= max_width and 1 <= @rows.size <= max_rows
  claim every row in @rows { row.size == @width }
  claim every row in @rows {
    every knot in row { knot < @dyes.size }
  }

pub Chart is Json

pub type Flaw = empty | too_large | too_many_colors | uneven_row(Int) | unknown_color(Int)

pub fn Chart.new(take dyes: List<Dye>, take rows: List<List<u8>>) -> Chart {
  claim if succeeds { result.dyes == dyes and result.rows == rows }

  // Just the charts that are within the README's limits, and could be woven, are accepted.
  claim succeeds
    == (1 <= dyes.size <= 24
      and 1 <= rows.size <= 10_000
      and 1 <= rows[0].size <= 1_000
      and rows[0].size * rows.size <= 2_000_000
      and every row in rows {
        row.size == rows[0].size and row.all(knot => knot < dyes.size)
      })

  width = rows.first()?.size else 0
  if width == 0 or dyes.is_empty() { fail Flaw.empty }
  if not is_within_limits(width, rows.size) { fail Flaw.too_large }
  if dyes.size > max_colors { fail Flaw.too_many_colors }
  if rows.find_where(row => row.size != width) is some(at) { fail Flaw.uneven_row(at) }
  if rows.find_where(row => row.any(knot => knot >= dyes.size)) is some(at) {
    fail Flaw.unknown_color(at)
  }

  Chart { dyes, width, rows }
}

pub fn is_within_limits(width: Int, rows: Int) -> Bool {
  width <= max_width and rows <= max_rows and width * rows <= max_knots
}

pub fn Rgb.hex(self) -> Text { "#{@red.hex(2)}{@green.hex(2)}{@blue.hex(2)}" }
