// What the person is looking at. None of this is saved.

import extra/gestures { Motion }
import extra/zoomable/zoom { Zoom }
import ./desk
import ./drawing/camera { Camera, Frame }
import ./typing

// However small the knots are drawn, the wheel has to turn this many pixels to pass a row.
const least_wheel_step = 20.0
const time_per_row = 50ms

var zoom = Zoom.new()
var frame = Frame { width: 900.0, height: 240.0 }
var picked_row: Int? = none
var picked_column: Int? = none
var chosen_color = 0
var unspent_scroll = 0.0
pub var is_playing = false

pub live last_row = desk.current.rows() - 1

// The row that's being read. Until one is picked, it's the next to be woven.
pub live row = (@picked_row else desk.current.woven).clamp(0, @last_row)

// The knot of that row that the keys have picked, which they do in place of a pointer.
pub live column = @picked_column.map(it => it.clamp(0, desk.current.chart.width - 1))

pub live color = min(@chosen_color, desk.outlooks.size - 1)

pub live camera = Camera {
  zoom: @zoom,
  frame: @frame,
  rows: desk.current.rows(),
  columns: desk.current.chart.width,
}

pub fn start_over() {
  (@zoom, @picked_row, @chosen_color, @is_playing) = (Zoom.new(), none, 0, false)
  drop_column()
}

pub fn resize(width: F64, height: F64) {
  @frame = Frame { width: max(width, 1.0), height: max(height, 1.0) }
  bring_into_view()
}

// The row that's being read stays in the frame, so the figures are always for something in view.
pub fn move(motion: Motion) {
  @is_playing = false
  @zoom = @camera.moved(motion)
  in_view = @row.clamp(@camera.nearest_row(0.0), @camera.nearest_row(@frame.width))
  if in_view != @row { @picked_row = in_view }
}

pub fn zoom_by(scale: F64) {
  @zoom = @camera.moved(Motion { x: @camera.x_of(F64(@row) + 0.5), y: @frame.height / 2.0, scale })
  bring_into_view()
}

// The panel's fields go with their color, and a field that's removed loses what was typed in it.
pub action choose(wanted: Int) {
  restart if running

  await typing.wait_for_entry()
  @chosen_color = wanted
}

pub fn pick_row_at(x: F64) {
  @is_playing = false
  @picked_row = @camera.nearest_row(x)
}

pub fn go_to(wanted: Int) {
  @is_playing = false
  read(wanted)
}

// The first step is from the knot in the middle of the frame.
pub fn step_across(knots: Int) {
  @picked_column = (@column else @camera.nearest_column(@frame.height / 2.0)) + knots
  bring_into_view()
}

pub fn drop_column() { @picked_column = none }

pub fn scroll(pixels: F64) {
  @unspent_scroll += pixels / max(@camera.knot_size(), least_wheel_step)
  rows = @unspent_scroll.round().to_int_clamped(-@last_row, @last_row)
  @unspent_scroll -= @unspent_scroll.round()
  go_to(@row + rows)
}

pub fn toggle_playing() {
  if not @is_playing and @row == @last_row { read(0) }
  @is_playing = not @is_playing
}

// Undo and other tabs change the order too, which can move the row or bring another chart.
task follow_order {
  restart on desk.current.woven, @last_row, desk.current.chart.width

  bring_into_view()
}

task play {
  run while @is_playing

  while @row < @last_row {
    await sleep(time_per_row)
    read(@row + 1)
  }

  @is_playing = false
}

fn read(wanted: Int) {
  @picked_row = wanted.clamp(0, @last_row)
  bring_into_view()
}

fn bring_into_view() { @zoom = @camera.bringing_in(@row, column: @column) }
