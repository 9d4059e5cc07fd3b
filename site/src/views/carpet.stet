// The carpet in its frame, to drag, pinch and zoom.

import browser
import extra/gestures { Motion }
import ../desk
import ../drawing/cloth { Look, weave }
import ../drawing/painter
import ../looking
import ./caption { Caption }
import ./marks { PickedKnot, RowMarks }

pub view Carpet(look: Look) {
  var picture: OffscreenCanvas? = none
  var pointers = gestures.Pointers.new()
  var pointer: (F64, F64)? = none
  var taps = gestures.Taps.new()

  task weave_picture {
    restart on desk.current, look

    chart = desk.current.chart.value
    @picture = painter.picture_of(weave(chart, desk.outlooks, look), chart.rows.size, chart.width)
  }

  task paint {
    restart on @picture, looking.camera

    await next_draw()
    canvas = document.element("canvas#carpet")
    if @picture is some(picture) {
      painter.paint(canvas, picture, looking.camera, desk.current.woven)
    }
  }

  fn point(event: PointerEvent) {
    @pointer = (event.x, event.y)
    looking.drop_column()
  }

  fn move(event: PointerEvent) {
    point(event)
    if @pointers.move(event) is some(motion) { looking.move(motion) }
  }

  fn lift(event: PointerEvent) {
    if not @pointers.lift(event) { return }
    point(event)
    looking.pick_row_at(event.x)
    if @taps.is_double(event) { looking.move(Motion { x: event.x, y: event.y, scale: 3.0 }) }
  }

  fn turn_wheel(event: PointerEvent) {
    if event.ctrl or event.meta {
      looking.move(gestures.wheel(event))
    } else {
      looking.scroll(event.dx + event.dy)
    }
  }

  <div class="frame" on.mount={measure(element)}>
    <canvas
      id="carpet"
      role="img"
      aria-label="The carpet, with its first row at the left"
      on.pointerdown={if event.button == 0 { @pointers.press(event) }}
      on.pointermove={move(event)}
      on.pointerleave={if not event.touch { @pointer = none }}
      on.pointerup={lift(event)}
      on.pointercancel={@pointers.cancel(event)}
      on.wheel.prevent={turn_wheel(event)}
    ></canvas>
    <RowMarks/>
    <PickedKnot/>
    <Caption pointer={@pointer}/>
  </div>
}

fn measure(frame: HTMLElement) {
  ResizeObserver(_ => {
    box = frame.get_bounding_client_rect()
    looking.resize(box.width, box.height)
  }).observe(frame)
}
