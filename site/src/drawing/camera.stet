// Which part of the carpet is in the frame. The carpet lies on its side, with its first row at the
// left, so that the lanes below it can share its rows.

import extra/gestures { Motion }
import extra/zoomable/zoom { Extent, Zoom, drawn_at, point_at }

// The closest that the camera goes, in pixels to a knot.
const largest_knot = 36.0

// The room at each edge for the fringe, as a share of the carpet's size.
const margin = 0.025

const tick_steps = [1, 2, 5, 10, 20, 50, 100, 200, 500, 1_000, 2_000]
const least_tick_gap = 56.0

pub data Frame { width: F64, height: F64 }
pub data Camera { zoom: Zoom = Zoom.new(), frame: Frame, rows: Int, columns: Int }

pub fn Camera.knot_size(self) -> F64 { @whole_knot_size() * @zoom.scale }

// Where the start of a row, or of a column, is drawn.
pub fn Camera.x_of(self, row: F64) -> F64 {
  drawn_at(to_share(row, @rows), @zoom.x, @zoom.scale, @along())
}

pub fn Camera.y_of(self, column: F64) -> F64 {
  drawn_at(to_share(column, @columns), @zoom.y, @zoom.scale, @across())
}

// These two have fractions, and may be off the carpet.
pub fn Camera.row_at(self, x: F64) -> F64 {
  from_share(point_at(x, @zoom.x, @zoom.scale, @along()), @rows)
}

pub fn Camera.column_at(self, y: F64) -> F64 {
  from_share(point_at(y, @zoom.y, @zoom.scale, @across()), @columns)
}

pub fn Camera.nearest_row(self, x: F64) -> Int { @row_at(x).floor().to_int_clamped(0, @rows - 1) }

pub fn Camera.nearest_column(self, y: F64) -> Int {
  @column_at(y).floor().to_int_clamped(0, @columns - 1)
}

// The row and column of the knot that's drawn here, if one is.
pub fn Camera.knot_at(self, x: F64, y: F64) -> (Int, Int)? {
  is_on_carpet = 0.0 <= @row_at(x) < F64(@rows) and 0.0 <= @column_at(y) < F64(@columns)
  if is_on_carpet { (@nearest_row(x), @nearest_column(y)) } else { none }
}

pub fn Camera.most_scale(self) -> F64 { max(largest_knot / @whole_knot_size(), 1.0) }

pub fn Camera.moved(self, motion: Motion) -> Zoom {
  var moved = @zoom
  moved.follow(motion, @along(), @across(), @most_scale())
  moved
}

// Slides the carpet just far enough that the row, and any column, is well inside the frame.
pub fn Camera.bringing_in(self, row: Int, column: Int? = none) -> Zoom {
  x = @x_of(F64(row) + 0.5)
  y = column.map(it => @y_of(F64(it) + 0.5)) else (@frame.height / 2.0)
  (to_x, to_y) = (well_inside(x, @frame.width), well_inside(y, @frame.height))
  @moved(Motion { x: to_x, y: to_y, dx: to_x - x, dy: to_y - y })
}

// The round row numbers that there's room to label.
pub fn Camera.ticks(self) -> List<Int> {
  step = tick_steps.first_where(it => F64(it) * @knot_size() >= least_tick_gap) else 5_000
  (first, last) = (@nearest_row(0.0) + 1, @nearest_row(@frame.width) + 1)
  List.filled_by(last / step - first.ceil_div(step) + 1, i => (first.ceil_div(step) + i) * step)
}

fn Camera.whole_knot_size(self) -> F64 {
  min(@frame.width / with_margins(@rows), @frame.height / with_margins(@columns))
}

fn Camera.along(self) -> Extent {
  Extent.new(@frame.width, with_margins(@rows) * @whole_knot_size())
}

fn Camera.across(self) -> Extent {
  Extent.new(@frame.height, with_margins(@columns) * @whole_knot_size())
}

fn well_inside(at: F64, length: F64) -> F64 { at.clamp(length * 0.2, length * 0.8) }

fn with_margins(knots: Int) -> F64 { F64(knots) * (1.0 + 2.0 * margin) }

fn to_share(knot: F64, knots: Int) -> F64 { (knot + F64(knots) * margin) / with_margins(knots) }

fn from_share(share: F64, knots: Int) -> F64 { share * with_margins(knots) - F64(knots) * margin }
