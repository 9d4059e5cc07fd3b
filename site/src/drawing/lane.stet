// The shapes in one color's lane. They're SVG paths in which x counts rows, and y runs from 0 at
// the top of the lane to 100 at its foot, so that zooming only has to change a viewBox.

import ../rules/outlook { Outlook }
import ../rules/stretch { Stretch }
import ../rules/tally { Tally }

// The bars leave room above them for the labels.
const tallest_bar = 66.0
const fullest_level = 92.0

pub type Source = earlier_wool | batch(Int) | no_wool

// The bars for the rows that are tied from one source. Each is as tall as its row has knots.
pub data Piece { source: Source, path: Text }

pub fn pieces(outlook: Outlook) -> List<Piece> {
  tally = outlook.tally
  var ends = [(Source.earlier_wool, F64(outlook.supply.start_row))].list()
  for batch, stretch in outlook.forecast.stretches {
    ends.push((:batch(batch), end_of(stretch, tally)))
  }

  ends.push((:no_wool, F64(tally.rows())))

  var found = List<Piece>(), from = 0.0
  for (source, to) in ends {
    if to <= from { continue }
    found.push(Piece { source, path: bars(tally, from, to) })
    from = to
  }

  found
}

// How far along the carpet a batch is known to get, with the fraction of its last row.
pub fn end_of(stretch: Stretch, tally: Tally) -> F64 {
  match stretch.ending {
    :runs_out(row) => F64(row) + F64(stretch.to - tally.before[row]) / F64(tally.in_row(row))
    :changed(row) | :ended_by_later_change(row) => F64(row)
    :ended_before_start => 0.0
    :finishes | :unused => F64(tally.rows())
  }
}

fn bars(tally: Tally, from: F64, to: F64) -> Text {
  var densest = 1
  for row in 0..tally.rows() { densest = max(densest, tally.in_row(row)) }

  var path = "M{short(from)} 100"
  for row in rows_before(from.floor())..rows_before(to.ceil()) {
    top = 100.0 - tallest_bar * F64(tally.in_row(row)) / F64(densest)
    path.add("V{short(top)}H{short(min(F64(row + 1), to))}")
  }

  path + "V100"
}

// A line for the wool that's left in the batch in use. It starts again from the top of each batch.
pub fn level_line(outlook: Outlook) -> Text {
  tally = outlook.tally
  largest = outlook.forecast.stretches.map(it => it.limit - it.from).max() else return ""

  // The only batch may have been weighed empty.
  if largest == 0 { return "" }

  var path = "", from = F64(outlook.supply.start_row)
  for stretch in outlook.forecast.stretches {
    to = end_of(stretch, tally)
    if to <= from { continue }
    path.add("M{level(from, stretch.limit - stretch.from, largest)}")
    for row in rows_before(from.floor()) + 1..rows_before(to.ceil()) {
      path.add("L{level(F64(row), stretch.limit - tally.before[row], largest)}")
    }

    path.add("L{level(to, stretch.limit - stretch.to, largest)}")
    from = to
  }

  path
}

fn level(x: F64, knots_left: Int, largest: Int) -> Text {
  "{short(x)} {short(100.0 - fullest_level * F64(knots_left) / F64(largest))}"
}

fn rows_before(x: F64) -> Int { x.to_int() else panic("a lane's positions are finite") }

fn short(number: F64) -> Text {
  text = number.to_fixed(2)
  text.strip_suffix(".00") else text
}
