// Paints the carpet on a canvas.

import browser
import ./camera { Camera }

// From this many pixels to a knot, single knots are drawn as such.
const least_visible_knot = 5.0

const fringe_color = "#c9b78f"

// Turns the pixels from cloth.weave into something that can be drawn at any size.
pub fn picture_of(pixels: [u8], rows: Int, columns: Int) -> OffscreenCanvas {
  picture = OffscreenCanvas(rows, columns)
  pen_of(picture).put_image_data(ImageData(Uint8ClampedArray(pixels), rows, columns), 0, 0)
  picture
}

pub fn paint(canvas: HTMLCanvasElement, cloth: OffscreenCanvas, camera: Camera, woven: Int) {
  density = window.device_pixel_ratio
  canvas.width = (camera.frame.width * density).round()
  canvas.height = (camera.frame.height * density).round()
  pen = canvas.get_context("2d") else return
  pen.scale(density, density)

  paint_fringes(pen, camera)
  paint_cloth(pen, cloth, camera, density)
  if camera.knot_size() >= least_visible_knot {
    paint_pile(pen, camera, woven)
    paint_graph_paper(pen, camera, woven)
  }
}

// The fringe is the ends of the warp, tied in bunches.
fn paint_fringes(pen: CanvasRenderingContext2D, camera: Camera) {
  size = camera.knot_size()
  length = F64(camera.rows) * 0.018 * size
  pen.stroke_style = fringe_color
  pen.line_width = max(size * 0.45, 0.6)
  pen.begin_path()
  for column in 0..camera.columns {
    bunch = min(F64(column / 4 * 4) + 2.0, F64(camera.columns) - 0.5)
    (root, knot) = (camera.y_of(F64(column) + 0.5), camera.y_of(bunch))
    for (x, outward) in [(camera.x_of(0.0), -length), (camera.x_of(F64(camera.rows)), length)] {
      pen.move_to(x, root)
      pen.line_to(x + outward * 0.3, knot)
      pen.line_to(x + outward * (0.85 + F64(column * 7 % 4) * 0.05), knot + (root - knot) * 0.6)
    }
  }

  pen.stroke()
}

// Only the knots in view are drawn, since a browser loses precision on a huge picture.
fn paint_cloth(
  pen: CanvasRenderingContext2D,
  cloth: OffscreenCanvas,
  camera: Camera,
  density: F64,
) {
  (row, column) = (camera.nearest_row(0.0), camera.nearest_column(0.0))
  rows = camera.nearest_row(camera.frame.width) + 1 - row
  columns = camera.nearest_column(camera.frame.height) + 1 - column
  (x, y) = (camera.x_of(F64(row)), camera.y_of(F64(column)))
  (width, height) = (F64(rows) * camera.knot_size(), F64(columns) * camera.knot_size())

  // The hatching shows through wherever there's no wool. It's kept clear of the soft edges.
  if pen.create_pattern(hatching(), "repeat") is some(pattern) { pen.fill_style = pattern }
  pen.fill_rect(x + 0.5, y + 0.5, width - 1.0, height - 1.0)

  pen.image_smoothing_enabled = camera.knot_size() * density < 3.0
  pen.image_smoothing_quality = :high
  pen.draw_image(cloth, row, column, rows, columns, x, y, width, height)
}

// The rows that are woven look like pile.
fn paint_pile(pen: CanvasRenderingContext2D, camera: Camera, woven: Int) {
  tile = tuft()
  size = camera.knot_size()
  pen.image_smoothing_enabled = true
  pen.save()
  pen.translate(camera.x_of(0.0), camera.y_of(0.0))
  pen.scale(size / F64(tile.width), size / F64(tile.width))
  if pen.create_pattern(tile, "repeat") is some(pattern) { pen.fill_style = pattern }
  pen.fill_rect(0, 0, woven * tile.width, camera.columns * tile.width)
  pen.restore()
}

// The rest look like the chart that a weaver reads, with a heavier line at every tenth knot.
fn paint_graph_paper(pen: CanvasRenderingContext2D, camera: Camera, woven: Int) {
  (left, right) =
    (max(camera.x_of(F64(woven)), 0.0), min(camera.x_of(F64(camera.rows)), camera.frame.width))
  (top, bottom) = (camera.y_of(0.0), camera.y_of(F64(camera.columns)))
  if left >= right { return }
  for row in max(camera.nearest_row(left), woven)..=camera.nearest_row(right) {
    pen.fill_style = rule_color(row)
    pen.fill_rect(camera.x_of(F64(row)) - 0.5, top, 1, bottom - top)
  }

  for column in camera.nearest_column(0.0)..=camera.nearest_column(camera.frame.height) {
    pen.fill_style = rule_color(column)
    pen.fill_rect(left, camera.y_of(F64(column)) - 0.5, right - left, 1)
  }
}

fn rule_color(line: Int) -> Str {
  if line % 10 == 0 { "#000a" } else { "#0003" }
}

fn hatching() -> OffscreenCanvas {
  tile = OffscreenCanvas(6, 6)
  pen = pen_of(tile)
  pen.fill_style = "#ffffff"
  pen.fill_rect(0, 0, 6, 6)
  pen.fill_style = "#f0508c"
  for y in 0..6 {
    for x in 0..6 {
      if (x + y) % 6 < 2 { pen.fill_rect(x, y, 1, 1) }
    }
  }

  tile
}

// The shading for one Turkish knot, whose two ends come up side by side.
fn tuft() -> OffscreenCanvas {
  tile = OffscreenCanvas(48, 48)
  pen = pen_of(tile)
  pen.scale(1, 0.5)
  for middle in [24, 72] {
    light = pen.create_radial_gradient(20, middle - 4, 2, 24, middle, 33)
    light.add_color_stop(0, "#ffffff30")
    light.add_color_stop(0.55, "#00000000")
    light.add_color_stop(1, "#00000080")
    pen.fill_style = light
    pen.fill_rect(0, middle - 24, 48, 48)
  }

  tile
}

fn pen_of(canvas: OffscreenCanvas) -> OffscreenCanvasRenderingContext2D {
  canvas.get_context("2d") else panic("a new canvas has a 2D context")
}
