// What's proved about two forecasts for one color, such as before and after an entry.

import ./forecast { Forecast, is_true_to, predict }
import ./stretch { Stretch, is_done_by }
import ./supply { Batch, Supply, adds_a_batch, is_off_the_loom }
import ./tally { Tally }
import ./yarn { Grams, PerKnot }

// The harm would be to dye the shortfall and still be short, or to dye more than was needed.
pub proof fn dyeing_the_shortfall_finishes(
  tally: Tally,
  supply: Supply,
  more: Supply,
  grams: Grams,
) {
  require supply.woven <= tally.rows() and adds_a_batch(supply, more, grams)
  claim (predict(tally, more).shortfall == 0) == (grams >= predict(tally, supply).shortfall)

  count = supply.batches.size
  later_batches_dont_matter(tally, supply, more, count)
}

// The harm would be for the answer to change just because the weaver has followed the ticket.
pub proof fn weaving_on_changes_nothing(tally: Tally, supply: Supply, later: Supply) {
  require later.woven <= tally.rows() and is_woven_on(tally, supply, later)
  claim predict(tally, later) == predict(tally, supply)

  weaving_on_keeps_stretches(tally, supply, later, supply.batches.size)
}

// More rows are woven, and the ignored changes among them have been dropped.
pub spec fn is_woven_on(tally: Tally, supply: Supply, later: Supply) -> Bool {
  supply.woven <= later.woven
    and supply.woven <= tally.rows()
    and later.per_knot == supply.per_knot
    and later.start_row == supply.start_row
    and later.weighed_batch == supply.weighed_batch
    and later.batches.size == supply.batches.size
    and every i, it in supply.batches {
      later.batches[i]
        == if is_dropped(supply, predict(tally, supply), i, later.woven) {
          Batch { grams: it.grams }
        } else {
          it
        }
    }
}

// Whether weaving on until `rows` takes in a change of this batch's that's being ignored.
pub spec fn is_dropped(supply: Supply, forecast: Forecast, batch: Int, rows: Int) -> Bool {
  supply.batches[batch].change_at is some(row)
    and supply.woven <= row < rows
    and forecast.stretches[batch].ending is not :changed(_)
}

proof fn weaving_on_keeps_stretches(tally: Tally, supply: Supply, later: Supply, count: Int) {
  require later.woven <= tally.rows() and is_woven_on(tally, supply, later)
  require 0 <= count <= supply.batches.size
  claim predict(tally, later).stretches[..count] == predict(tally, supply).stretches[..count]

  if count == 0 { return }
  last = count - 1
  weaving_on_keeps_stretches(tally, supply, later, last)
  (a, b) = (predict(tally, supply).stretches[last], predict(tally, later).stretches[last])
  prove is_off_the_loom(supply, last) == is_off_the_loom(later, last)
  if is_off_the_loom(supply, last) { return }

  // A change that has just been woven was a kept one, so this batch had given way by its row.
  cut_off = later.cut_off(tally, last)
  prove if supply.cut_off(tally, last) is some(row) { cut_off == row }
  prove every i in last..supply.batches.size {
    if later.batches[i].change_at is some(row) and supply.woven <= row < later.woven {
      predict(tally, supply).stretches[i].ending == :changed(row)
        and a.to <= tally.before[row]
        and is_done_by(a, row)
    }
  }

  has_one_stretch(a, b, tally, later.batches[last], later.per_knot, cut_off)
}

// What becomes of the first `count` batches doesn't depend on those that follow them, unless one of
// those was changed in a woven row.
pub proof fn later_batches_dont_matter(tally: Tally, one: Supply, other: Supply, count: Int) {
  require one.per_knot == other.per_knot and one.start_row == other.start_row
  require one.woven == other.woven <= tally.rows() and one.weighed_batch == other.weighed_batch
  require 0 <= count <= min(one.batches.size, other.batches.size)
  require every i in 0..count {
    one.batches[i] == other.batches[i]
      and is_off_the_loom(one, i) == is_off_the_loom(other, i)
      and one.cut_off(tally, i) == other.cut_off(tally, i)
  }

  claim predict(tally, one).stretches[..count] == predict(tally, other).stretches[..count]

  if count == 0 { return }
  last = count - 1
  later_batches_dont_matter(tally, one, other, last)
  (a, b) = (predict(tally, one).stretches[last], predict(tally, other).stretches[last])
  if not is_off_the_loom(one, last) {
    has_one_stretch(a, b, tally, one.batches[last], one.per_knot, one.cut_off(tally, last))
  }
}

// The claims leave a batch no choice of where to end, once it's known where it begins.
proof fn has_one_stretch(
  a: Stretch,
  b: Stretch,
  tally: Tally,
  batch: Batch,
  per_knot: PerKnot,
  cut_off: Int?,
) {
  require a.comes_on == b.comes_on and a.from == b.from
  require is_true_to(a, tally, batch, per_knot, cut_off)
  require is_true_to(b, tally, batch, per_knot, cut_off)
  claim a == b
}
