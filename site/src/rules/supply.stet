// One color's wool, as its forecast starts with it.

import ./chart { Row }
import ./tally { Tally }
import ./yarn { Grams, GramsLeft, PerKnot }

// A batch is tied to its last knot, unless it's to be put aside just before the row `change_at`.
pub data Batch { grams: GramsLeft, change_at: Row? = none }

// One color's batches, in the order of their use, with their weights at the start of its forecast.
// The start is after `start_row` rows. That's the row of the color's weighing, which is of the
// `weighed_batch`, or else the row of the cards' weights. A change in one of the `woven` rows has
// been made.
pub data Supply {
  batches: List<Batch>,
  per_knot: PerKnot,
  start_row: Row = 0,
  woven: Row = 0,
  weighed_batch: Int? = none,
}
  where start_row <= woven
    and (weighed_batch is none or weighed_batch is some(it) and 0 <= it < batches.size)

// The position of the batch that takes over at the start. It's past the end if there's none.
pub fn Supply.first_in_use(self) -> Int {
  claim 0 <= result <= @batches.size
  claim every batch in 0..@batches.size { is_off_the_loom(self, batch) == (batch < result) }

  for batch in reverse 0..@batches.size {
    if @is_before_weighed(batch) or @change_by_start(batch) is not none { return batch + 1 }
  }

  0
}

// Whether a later batch was on the loom at the color's weighing.
pub fn Supply.is_before_weighed(self, batch: Int) -> Bool {
  @weighed_batch is some(weighed) and batch < weighed
}

// The row of the batch's change, if that had been made by the start.
pub fn Supply.change_by_start(self, batch: Int) -> Row? {
  row = try @batches[batch].change_at
  is_made = if @is_before_weighed(batch) {
    is_made_by_weighing(row, @start_row)
  } else {
    row < @start_row
  }

  if is_made { row } else { none }
}

// Whether an earlier batch's change had been made when a later batch was weighed after `rows` rows.
// Rows count from 0, so `rows` is also the very next row. A change there has been made too, since a
// batch can be weighed as it goes on.
pub fn is_made_by_weighing(change_at: Row, rows: Row) -> Bool { change_at <= rows }

// The earliest woven row at which this batch or a later one was changed. A change after the color's
// last knot doesn't count.
pub fn Supply.cut_off(self, tally: Tally, batch: Int) -> Int? {
  require @woven <= tally.rows() and 0 <= batch <= @batches.size
  claim never panics
  claim if result is some(row) {
    0 <= row < @woven
      and tally.before[row] < tally.total()
      and any later in batch..@batches.size { @batches[later].change_at == row }
  }

  claim every later in batch..@batches.size {
    if @batches[later].change_at is some(row)
        and row < @woven
        and tally.before[row] < tally.total() {
      result is some(earliest) and earliest <= row
    }
  }

  var earliest = Int(@woven)
  for later in batch..@batches.size {
    if @batches[later].change_at is some(row) and row < earliest { earliest = row }
  }

  if earliest < @woven and tally.before[earliest] < tally.total() { earliest } else { none }
}

pub fn with_change(supply: Supply, batch: Int, row: Row) -> Supply {
  require 0 <= batch < supply.batches.size
  claim never panics
  claim result.per_knot == supply.per_knot and result.start_row == supply.start_row
  claim result.woven == supply.woven and result.weighed_batch == supply.weighed_batch
  claim result.batches.size == supply.batches.size
  claim every i, it in supply.batches {
    result.batches[i].grams == it.grams
      and result.batches[i].change_at == (if i == batch { some(row) } else { it.change_at })
  }

  var changed = supply
  changed.batches[batch].change_at = row
  changed
}

// A later batch was weighed, so this one had left the loom by then.
pub spec fn is_replaced(supply: Supply, batch: Int) -> Bool {
  supply.weighed_batch is some(weighed) and batch < weighed
}

// A change before the start has been made, so its batch and all those before it are done with.
// So are those before the weighed one.
pub spec fn is_off_the_loom(supply: Supply, batch: Int) -> Bool {
  is_replaced(supply, batch) or any later in batch..supply.batches.size {
    supply.batches[later].change_at is some(row) and row < supply.start_row
  }
}

pub spec fn adds_a_batch(supply: Supply, more: Supply, grams: Grams) -> Bool {
  more.batches == supply.batches + [Batch { grams }]
    and more.per_knot == supply.per_knot
    and more.start_row == supply.start_row
    and more.woven == supply.woven
    and more.weighed_batch == supply.weighed_batch
}
