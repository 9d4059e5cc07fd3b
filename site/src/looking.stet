// What the person is looking at. None of this is saved.

import extra/gestures { Motion }
import extra/zoomable/zoom { Zoom }
import ./desk
import ./drawing/camera { Camera, Frame }

var zoom = Zoom.new()
var frame = Frame { width: 900.0, height: 240.0 }

pub live camera = Camera {
  zoom: @zoom,
  frame: @frame,
  rows: desk.current.rows(),
  columns: desk.current.chart.width,
}

pub fn resize(width: F64, height: F64) {
  @frame = Frame { width: max(width, 1.0), height: max(height, 1.0) }
  move(Motion { x: 0.0, y: 0.0 })
}

pub fn move(motion: Motion) { @zoom = @camera.moved(motion) }

pub fn zoom_by(scale: F64) {
  move(Motion { x: @frame.width / 2.0, y: @frame.height / 2.0, scale })
}
