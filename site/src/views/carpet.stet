// The carpet in its frame, to drag, pinch and zoom.

import browser
import extra/gestures { Motion }
import ../desk
import ../drawing/cloth { Look, weave }
import ../drawing/painter
import ../looking
import ./marks { RowMarks }

pub view Carpet() {
  var picture: OffscreenCanvas? = none
  var pointers = gestures.Pointers.new()
  var taps = gestures.Taps.new()

  task weave_picture {
    restart on desk.current

    chart = desk.current.chart.value
    @picture =
      painter.picture_of(weave(chart, desk.outlooks, Look {}), chart.rows.size, chart.width)
  }

  task paint {
    restart on @picture, looking.camera

    await next_draw()
    canvas = document.element("canvas#carpet")
    if @picture is some(picture) {
      painter.paint(canvas, picture, looking.camera, desk.current.woven)
    }
  }

  fn lift(event: PointerEvent) {
    if not @pointers.lift(event) { return }
    looking.pick_row_at(event.x)
    if @taps.is_double(event) { looking.move(Motion { x: event.x, y: event.y, scale: 3.0 }) }
  }

  fn turn_wheel(event: PointerEvent) {
    if event.ctrl or event.meta {
      looking.move(gestures.wheel(event))
    } else {
      looking.scroll(event.dx + event.dy)
    }
  }

  <div class="frame" on.mount={measure(element)}>
    <canvas
      id="carpet"
      role="img"
      aria-label="The carpet, with its first row at the left"
      on.pointerdown={if event.button == 0 { @pointers.press(event) }}
      on.pointermove={if @pointers.move(event) is some(motion) { looking.move(motion) }}
      on.pointerup={lift(event)}
      on.pointercancel={@pointers.cancel(event)}
      on.wheel.prevent={turn_wheel(event)}
    ></canvas>
    <RowMarks/>
  </div>
}

fn measure(frame: HTMLElement) {
  ResizeObserver(_ => {
    box = frame.get_bounding_client_rect()
    looking.resize(box.width, box.height)
  }).observe(frame)
}
