// The drawing in one color's lane.

import extra/gestures
import ../counting
import ../desk
import ../drawing/cloth { shade }
import ../drawing/lane { Piece }
import ../looking
import ../rules/count { knots_in }
import ../rules/outlook { Outlook }
import ./marks { RowMarks, Span, x_of }
import ./pins { Pins }
import ./words { counted }

// The count's label keeps half of this from either end of the frame.
const label_room = 120.0

pub view Track(outlook: Outlook) {
  live pieces = lane.pieces(outlook)
  live level_line = lane.level_line(outlook)
  live left = looking.camera.row_at(0.0)
  live rows_in_view = looking.camera.row_at(looking.camera.frame.width) - @left
  var pointers = gestures.Pointers.new()
  var pressed_row = 0

  fn press(event: PointerEvent) {
    if event.button != 0 { return }
    @pointers.press(event)
    @pressed_row = looking.camera.nearest_row(event.x)
  }

  // A finger that drags is scrolling the page, so only a mouse or a pen picks rows to count.
  fn drag(event: PointerEvent) {
    if @pointers.move(event) is none or event.touch { return }
    counting.pick(@pressed_row, looking.camera.nearest_row(event.x))
  }

  fn lift(event: PointerEvent) {
    if not @pointers.lift(event) { return }
    looking.choose(outlook.color)
    looking.pick_row_at(event.x)
  }

  <div
    class="track"
    on.pointerdown={press(event)}
    on.pointermove={drag(event)}
    on.pointerup={lift(event)}
    on.pointercancel={@pointers.cancel(event)}
  >
    <svg
      viewBox="{@left} 0 {@rows_in_view} 100"
      preserveAspectRatio="none"
      role="img"
      aria-label="{outlook.dye.name} in each row"
    >
      for i, piece in @pieces key i { <Bars outlook={outlook} piece={piece}/> }
      <path class="level" d={@level_line}/>
    </svg>
    <Span class="behind" from={0} to={desk.current.woven}/>
    <RowMarks/>
    <Pins outlook={outlook}/>
    for i, it in outlook.advice.flat_map(it => it) key i {
      <div
        class="suggested"
        class.shows={it.seam.grade() == :visible}
        style.left="{x_of(it.row)}px"
      ></div>
    }
    if counting.is_picked { <CountedKnots outlook={outlook}/> }
  </div>
}

view Bars(outlook: Outlook, piece: Piece) {
  changes = if piece.source is :batch(batch) { outlook.forecast.changes_before(batch) } else { 0 }
  rgb = shade(outlook.dye.rgb, changes)

  <path
    class="bars"
    class.no-wool={piece.source == :no_wool}
    d={piece.path}
    fill="rgb({rgb.red} {rgb.green} {rgb.blue})"
  />
}

view CountedKnots(outlook: Outlook) {
  middle = (x_of(counting.rows.first) + x_of(counting.rows.last + 1)) / 2.0
  in_frame = max(min(middle, looking.camera.frame.width - label_room / 2.0), label_room / 2.0)

  <p class="knots" style.left="{in_frame}px">
    {counted(knots_in(outlook, counting.rows), "knot", "knots")}
  </p>
}
