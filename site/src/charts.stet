// Getting charts onto the desk, and off it.

import browser
import widgets/dialog
import widgets/toasts
import ./counting
import ./design/sample { sample_order }
import ./desk
import ./files/chart_picture
import ./files/chart_text { Unreadable }
import ./looking
import ./rules/chart { Chart, is_within_limits }
import ./rules/order { Order }

// This is well above the largest chart, even with a separator after every knot.
const max_file_bytes = 20_000_000

pub fn read_file(file: File) -> Chart {
  if Files.size(file) > max_file_bytes {
    fail Unreadable { reason: chart_text.explain(:too_large) }
  }

  if Files.content_type(file).starts_with("image/") { return await read_picture(file) }
  text = await Files.read_text(file) else fail Unreadable { reason: "That file isn't UTF-8 text." }
  chart_text.read(text)
}

fn read_picture(file: File) -> Chart {
  unreadable = Unreadable { reason: "This browser couldn't read that picture." }
  bytes = await Files.read_bytes(file) else fail unreadable
  bitmap = await window.create_image_bitmap(
    Blob([Uint8Array(bytes)]),
    color_space_conversion: :none_value,
  ) catch _ {
    fail unreadable
  }

  (width, height) = (bitmap.width, bitmap.height)
  if not is_within_limits(min(width, height), max(width, height)) {
    fail Unreadable { reason: chart_text.explain(:too_large) }
  }

  pen = OffscreenCanvas(width, height).get_context("2d") else fail unreadable
  pen.draw_image(bitmap, 0, 0)
  chart_picture.read(pen.get_image_data(0, 0, width, height).data.list(), width, height)
}

// The wool that was entered belongs to the last carpet, so this one starts with none. Returns false
// if the desk would rather keep the last order.
pub fn open(title: Str, chart: Chart) -> Bool {
  if not await start(Order(title, chart, desk.current.per_knot)) { return false }
  toasts.show("Now add each color's batches. Undo brings back the last order.")
  true
}

pub action generate() {
  skip if running

  if await start(sample_order(2 + Random.below(998))) {
    toasts.show("This is a new sample. Undo brings back the last order.")
  }
}

pub fn download() {
  Files.download(File([chart_text.write(desk.current.chart.value)], "knot-chart.txt"))
}

fn start(order: Order) -> Bool {
  if desk.has_entries() {
    is_agreed = await dialog.confirm(
      "Replace “{desk.current.title}”?",
      detail: "Its batches and other entries go with it. Undo can bring it back, but not after a reload.",
      accept: "Replace",
      is_destructive: true,
    )

    if not is_agreed { return false }
  }

  desk.replace_order(order)
  looking.start_over()
  counting.clear()
  true
}
