// Suggesting an earlier row at which to change batch, so that the change shows less.

import ./forecast { Forecast, Row, Supply, predict }
import ./seam { Seam, color_near, knots_near }
import ./tally { Tally }

const most_suggestions = 3

// Rows that are closer together than this are much the same suggestion.
const least_rows_apart = 12

// Where to change `batch`, given the rows that are `woven`. The search goes back `look_back` rows
// from where the batch runs out.
pub data Question { batch: Int, woven: Row, look_back: Row }

// The next batch would start `row`. That puts aside the wool for `spare_knots`, and leaves the
// color with this `shortfall`.
pub data Suggestion { row: Row, seam: Seam, spare_knots: Int, shortfall: Int }

// The first suggestion shows least. Any others are sparse too, and each puts less wool aside than
// the one before.
pub fn suggest(tally: Tally, supply: Supply, question: Question) -> List<Suggestion> {
  require supply.weighed_at <= tally.rows() and 0 <= question.batch < supply.batches.size
  spec now = predict(tally, supply)
  spec stretch = now.stretches[question.batch]

  // A change is never in a row that's woven, or after the row where the batch runs out.
  claim every it in result { it.row >= question.woven }
  claim every it in result { stretch.ending is :runs_out(last) and it.row <= last }

  // The harm would be to follow one, and have the batch give out first or the carpet go unfinished.
  claim every it in result { tally.before[it.row] <= stretch.limit }
  claim every it in result {
    if now.shortfall == 0 {
      predict(tally, with_change(supply, question.batch, it.row)).shortfall == 0
    }
  }

  // No row that could be used is sparser than the first.
  claim every row in 0..tally.rows() {
    if is_open(tally, supply, question, row) {
      result.size > 0 and result[0].seam.of_color <= color_near(tally, row)
    }
  }

  claim every it in result {
    it.seam.of_color == color_near(tally, it.row) and it.seam.knots == knots_near(tally, it.row)
  }

  claim every i, it in result { i == 0 or it.seam.grade() != :visible }

  shortlist(candidates(tally, supply, question))
}

pub fn with_change(supply: Supply, batch: Int, row: Row) -> Supply {
  var changed = supply
  changed.batches[batch].change_at = row
  changed
}

// Whether the batch could be changed at this row, however much that would show.
spec fn is_open(tally: Tally, supply: Supply, question: Question, row: Row) -> Bool {
  now = predict(tally, supply)
  now.stretches[question.batch].ending is :runs_out(last)
    and question.woven <= row <= last
    and last - row <= question.look_back
    and is_harmless(now, predict(tally, with_change(supply, question.batch, row)), question.batch)
}

fn candidates(tally: Tally, supply: Supply, question: Question) -> List<Suggestion> {
  proved require supply.weighed_at <= tally.rows() and 0 <= question.batch < supply.batches.size
  claim every it in result {
    it.row < tally.rows()
      and is_open(tally, supply, question, it.row)
      and it.seam == Seam.at(tally, it.row)
  }

  claim every row in 0..tally.rows() {
    if is_open(tally, supply, question, row) {
      any it in result { it.row == row }
    }
  }

  now = predict(tally, supply)
  stretch = now.stretches[question.batch]
  :runs_out(last) = stretch.ending else return []

  var found = List<Suggestion>()
  for row in max(question.woven, last - question.look_back)..=last {
    after = predict(tally, with_change(supply, question.batch, row))
    if not is_harmless(now, after, question.batch) { continue }
    spare_knots = stretch.limit - tally.before[row]
    found.push(Suggestion {
      row,
      seam: Seam.at(tally, row),
      spare_knots,
      shortfall: after.shortfall,
    })
  }

  found
}

// Wool that's put aside brings every later batch forward. That mustn't leave the color short, or
// put a change that's already planned out of its batch's reach. A color that's short anyway has to
// be dyed again, so there a change only adds to the order.
fn is_harmless(now: Forecast, after: Forecast, batch: Int) -> Bool {
  after.stretches[batch].ending is :changed(_)
    and (now.shortfall > 0 or after.shortfall == 0)
    and planned_rows(now).all(row => planned_rows(after).has(row))
}

fn planned_rows(forecast: Forecast) -> List<Int> {
  forecast.stretches.filter_map(it => if it.ending is :changed(row) { some(row) } else { none })
}

fn shortlist(candidates: [Suggestion]) -> List<Suggestion> {
  claim every i, it in result {
    candidates.has(it) and (i == 0 or it.seam.grade() != :visible)
  }

  claim every it in candidates {
    result.size > 0 and result[0].seam.of_color <= it.seam.of_color
  }

  var last = sparsest(candidates) else return []
  var picked: List<Suggestion> = [last]
  while picked.size < most_suggestions {
    last = sparsest(candidates.filter(it => is_alternative(it, last))) else break
    picked.push(last)
  }

  picked
}

fn is_alternative(later: Suggestion, earlier: Suggestion) -> Bool {
  later.seam.grade() != :visible
    and later.row >= earlier.row + least_rows_apart
    and later.spare_knots < earlier.spare_knots
}

// Of rows that are equally sparse, the latest wastes least.
fn sparsest(candidates: [Suggestion]) -> Suggestion? {
  candidates.min_by(it => (it.seam.of_color, -it.row))
}
