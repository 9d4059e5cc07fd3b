// The line at the foot of the carpet's frame, which names the knot that the keys have picked, or
// else the one under the pointer.

import ../desk
import ../looking
import ./words { row_number }

pub view Caption(pointer: (F64, F64)?) {
  if looking.column is some(picked) {
    <p class="caption" role="status">{describe_knot(looking.row, picked)}</p>
  } else if pointer is some((x, y)) and looking.camera.knot_at(x, y) is some((row, column)) {
    <p class="caption">{describe_knot(row, column)}</p>
  } else if looking.camera.zoom.scale == 1.0 {
    <p class="caption">
      <span class="wide-only">
        "Scroll to go row by row. Double-click to zoom in, and drag to move."
      </span>
      <span class="narrow-only">"Tap a row to read it. Pinch to zoom in."</span>
    </p>
  }
}

fn describe_knot(row: Int, column: Int) -> Text {
  knots = desk.current.chart.rows[row]
  outlook = desk.outlooks[knots[column]]
  number = outlook.tally.before[row] + knots[..column].count(knot => knot == knots[column])
  source = match outlook.forecast.batch_of(number) {
    some(batch) => "batch {batch + 1}"
    none => if number < outlook.forecast.start { "before the weighing" } else { "no wool" }
  }

  "Row {row_number(row)}, knot {column + 1}: {outlook.dye.name}, {source}"
}
