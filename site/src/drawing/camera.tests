// With its margins, this carpet fills the frame's width at ten pixels to a knot.
fn whole() -> Camera {
  Camera { frame: Frame { width: 1050.0, height: 300.0 }, rows: 100, columns: 20 }
}

fn after(camera: Camera, motion: Motion) -> Camera {
  Camera { ..camera, zoom: camera.moved(motion) }
}

test "the whole carpet is in the middle of the frame" {
  camera = whole()
  expect [camera.x_of(0.0), camera.x_of(100.0)].map(x => x.round()) == [25.0, 1025.0]
  expect [camera.y_of(0.0), camera.y_of(20.0)].map(y => y.round()) == [50.0, 250.0]
  expect [0.0, 34.0, 36.0, 1050.0].map(x => camera.nearest_row(x)) == [0, 0, 1, 99]
}

test "zooming keeps the knot under the pointer, and stops at the largest knot" {
  close = after(whole(), Motion { x: 330.0, y: 155.0, scale: 100.0 })
  expect (close.nearest_row(330.0), close.nearest_column(155.0)) == (30, 10)
  expect close.knot_size().round() == largest_knot
}

test "a row that's out of view is brought in, and one that's in view stays put" {
  close = after(whole(), Motion { x: 330.0, y: 155.0, scale: 100.0 })
  expect Camera { ..close, zoom: close.bringing_in(70) }.nearest_row(840.0) == 70
  expect Camera { ..close, zoom: close.bringing_in(31) }.nearest_row(330.0) == 30
}

test "the labels get finer as the camera closes in" {
  expect whole().ticks() == [10, 20, 30, 40, 50, 60, 70, 80, 90, 100]
  expect after(whole(), Motion { x: 330.0, y: 155.0, scale: 100.0 }).ticks()[..3] == [22, 24, 26]
}
