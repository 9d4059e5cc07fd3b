// What's drawn across the carpet and every lane alike, and the ruler above them.

import ../counting
import ../desk
import ../looking
import ./words { row_number }

// A label that's this many pixels from the flag would be half hidden by it.
const flag_room = 36.0

// Where the start of a row is drawn, in pixels from the left of the carpet's frame.
pub fn x_of(row: Int) -> F64 { looking.camera.x_of(F64(row)) }

pub view RowMarks() {
  if counting.is_picked {
    <Span class="counted" from={counting.rows.first} to={counting.rows.last + 1}/>
  }
  <div class="woven-edge" style.left="{x_of(desk.current.woven)}px"></div>
  <Span class="reading" from={looking.row} to={looking.row + 1}/>
}

pub view PickedKnot() {
  column = looking.column else return

  <Span
    class="picked-knot"
    from={looking.row}
    to={looking.row + 1}
    style.top="{looking.camera.y_of(F64(column))}px"
    style.height="{looking.camera.knot_size()}px"
  />
}

pub view Span(from: Int, to: Int, ...div) {
  <div style.left="{x_of(from)}px" style.width="{x_of(to) - x_of(from)}px" ...></div>
}

pub view Ruler() {
  flag = looking.camera.x_of(F64(looking.row) + 0.5)

  <div class="ruler" aria-hidden="true">
    <Span class="woven" from={0} to={desk.current.woven}/>
    for number in looking.camera.ticks() {
      x = looking.camera.x_of(F64(number) - 0.5)
      if (x - flag).abs() > flag_room {
        <span class="tick" style.left="{x}px">{number.with_commas()}</span>
      }
    }
    <span class="flag" style.left="{flag}px">{row_number(looking.row)}</span>
  </div>
}
