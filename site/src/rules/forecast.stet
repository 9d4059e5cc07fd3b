// Where each batch of one color ends, and whether the batches reach the end of the carpet.
//
// A color's knots are numbered in the order that they're tied. Each batch ties a stretch of those
// numbers, and the next one takes over from there.

import ./chart { max_rows }
import ./tally { Tally }
import ./yarn { Grams, GramsLeft, PerKnot }

pub type Row = Int where 0 <= it <= max_rows

// A batch is tied to its last knot, unless it's to be put aside just before the row `change_at`.
pub data Batch { grams: GramsLeft, change_at: Row? = none }

// One color's batches, in the order of their use, with their weights at the start of its forecast.
// The start is after `start_row` rows. That's the row of the color's weighing, which is of the
// `weighed_batch`, or else the row of the cards' weights. A change in one of the `woven` rows has
// been made.
pub data Supply {
  batches: List<Batch>,
  per_knot: PerKnot,
  start_row: Row = 0,
  woven: Row = 0,
  weighed_batch: Int? = none,
}
  where start_row <= woven
    and (weighed_batch is none or weighed_batch is some(it) and 0 <= it < batches.size)

// A batch runs out in the first row that it can't finish. It has `ended` if a later batch was
// changed before the start or was weighed, and it wasn't changed by then itself. It
// has `ended_before` a woven row since the start if a later batch was changed there, and it
// hadn't given way by then.
pub type Ending =
  | runs_out(row: Int)
  | changed(row: Int)
  | ended
  | ended_before(row: Int)
  | finishes
  | unused

// The batch ties the knots `from..to`, and has the wool to go on until `limit`. One that was off
// the loom by the start has no wool to go on with, whatever it weighs. `comes_on` is the first
// row since the start by which the batches before it have given way.
pub data Stretch { comes_on: Int, from: Int, to: Int, limit: Int, ending: Ending }

// The batches tie the knots `start..reach`. `shortfall` is the grams that the rest would take.
pub data Forecast { stretches: List<Stretch>, start: Int, reach: Int, shortfall: Int }

pub fn predict(tally: Tally, supply: Supply) -> Forecast {
  require supply.woven <= tally.rows()
  spec stretches = result.stretches
  claim never panics
  claim result.start == tally.before[supply.start_row]
  claim result.start <= result.reach <= tally.total()

  // Each batch takes over at the very knot where the one before it stops, and in the same row.
  claim stretches.size == supply.batches.size
  claim every i, stretch in stretches {
    stretch.from == (if i == 0 { result.start } else { stretches[i - 1].to })
      and stretch.comes_on == (if i == 0 { supply.start_row } else { stretches[i - 1].hands_on() })
      and if is_off_the_loom(supply, i) {
        ties_nothing(stretch, supply, i)
      } else {
        is_true_to(stretch, tally, supply.batches[i], supply.per_knot, supply.cut_off(tally, i))
      }
  }

  claim result.reach == (stretches.last()?.to else result.start)
  claim every stretch in stretches { result.start <= stretch.from <= stretch.to <= result.reach }
  claim every i, stretch in stretches {
    every earlier in 0..i { stretches[earlier].to <= stretch.from }
  }

  // A batch comes on in the first row since the start by which the earlier ones have given way.
  claim every stretch in stretches { supply.start_row <= stretch.comes_on <= tally.rows() }
  claim every i, stretch in stretches {
    every row in supply.start_row..=max_rows {
      (row >= stretch.comes_on) == have_given_way(stretches[..i], row)
    }
  }

  // The harm would be to take a batch off the loom before it has come on.
  claim every i, stretch in stretches {
    if stretch.ending is :runs_out(row) | :changed(row) and row >= supply.start_row {
      every earlier in 0..i { is_done_by(stretches[earlier], row) }
    }
  }

  // Or to go on with a batch once it, or a later one, has been changed in a woven row. One that
  // made way for the weighed batch has gone already, though its row may be the next to weave.
  claim every i, stretch in stretches {
    every later in i..stretches.size {
      if supply.batches[later].change_at is some(row) and row < supply.woven {
        stretch.to <= max(result.start, tally.before[row])
          and (is_done_by(stretch, supply.woven - 1)
            or tally.before[row] == tally.total()
            or (is_replaced(supply, i) and stretch.ending == :changed(supply.start_row)))
      }
    }
  }

  // There's a shortfall just when knots are left over, and it's the least that would tie them.
  spec missing = tally.total() - result.reach
  claim (result.shortfall > 0) == (missing > 0)
  claim yarn.is_enough(result.shortfall, missing, supply.per_knot)
  claim not yarn.is_enough(result.shortfall - 1, missing, supply.per_knot)

  // The harm would be to stop weaving for want of wool, with the shortfall already bought.
  claim yarn.is_enough(
    supply.batches.sum(batch => batch.grams) + result.shortfall,
    tally.between(supply.start_row, tally.rows()),
    supply.per_knot,
  )

  // That holds without any batch that was changed in a woven row, or any batch before it, for the
  // rows since both the change and the start.
  claim every i, batch in supply.batches {
    if batch.change_at is some(row) and row < supply.woven {
      yarn.is_enough(
        supply.batches[i + 1..].sum(later => later.grams) + result.shortfall,
        tally.between(max(row, supply.start_row), tally.rows()),
        supply.per_knot,
      )
    }
  }

  start = tally.before[supply.start_row]
  first_in_use = supply.first_in_use()
  var laid = List<Stretch>(), reach = start, comes_on = Int(supply.start_row)
  for at, batch in supply.batches {
    invariant laid.size == at and start <= reach <= tally.total()
    invariant reach == (if at == 0 { start } else { laid[at - 1].to })
    invariant comes_on == (if at == 0 { supply.start_row } else { laid[at - 1].hands_on() })
    invariant if at <= first_in_use { reach == start and comes_on == supply.start_row }
    invariant reach == tally.total() or every it in laid { is_done_by(it, comes_on) }

    // No batch is cut off before it has come on.
    invariant if at >= first_in_use and supply.cut_off(tally, at) is some(row) {
      comes_on <= row and reach <= tally.before[row]
    }

    // The batches from any one on have the wool for the knots that they've tied.
    invariant every i, earlier in laid {
      yarn.is_enough(
        supply.batches[i..at].sum(it => it.grams),
        reach - earlier.from,
        supply.per_knot,
      )
    }

    stretch = if at < first_in_use {
      empty_stretch(reach, supply, at)
    } else {
      stretch_from(comes_on, reach, tally, batch, supply.per_knot, supply.cut_off(tally, at))
    }

    (comes_on, reach) = (stretch.hands_on(), stretch.to)
    laid.push(stretch)
  }

  // A batch that was changed stops by its row, and those after it have the wool from there.
  prove every i, it in laid {
    yarn.is_enough(
      supply.batches[i + 1..].sum(later => later.grams),
      reach - it.to,
      supply.per_knot,
    )
  }

  prove every i, batch in supply.batches {
    if batch.change_at is some(row) and row < supply.woven {
      laid[i].to <= tally.before[max(row, supply.start_row)]
    }
  }

  shortfall = yarn.grams_for(tally.total() - reach, supply.per_knot)

  Forecast { stretches: laid, start, reach, shortfall }
}

// The harm would be to dye the shortfall and still be short, or to dye more than was needed.
pub proof fn dyeing_the_shortfall_finishes(
  tally: Tally,
  supply: Supply,
  more: Supply,
  grams: Grams,
) {
  require supply.woven <= tally.rows() and adds_a_batch(supply, more, grams)
  claim (predict(tally, more).shortfall == 0) == (grams >= predict(tally, supply).shortfall)

  count = supply.batches.size
  later_batches_dont_matter(tally, supply, more, count)
}

pub spec fn adds_a_batch(supply: Supply, more: Supply, grams: Grams) -> Bool {
  more.batches == supply.batches + [Batch { grams }]
    and more.per_knot == supply.per_knot
    and more.start_row == supply.start_row
    and more.woven == supply.woven
    and more.weighed_batch == supply.weighed_batch
}

// Whether weaving on until `rows` takes in a change of this batch's that's being ignored.
pub spec fn is_dropped(supply: Supply, forecast: Forecast, batch: Int, rows: Int) -> Bool {
  supply.batches[batch].change_at is some(row)
    and supply.woven <= row < rows
    and forecast.stretches[batch].ending is not :changed(_)
}

// A later batch was weighed, so this one had left the loom by then.
pub spec fn is_replaced(supply: Supply, batch: Int) -> Bool {
  supply.weighed_batch is some(weighed) and batch < weighed
}

// A change before the start has been made, so its batch and all those before it are done with.
// So are those before the weighed one.
pub spec fn is_off_the_loom(supply: Supply, batch: Int) -> Bool {
  is_replaced(supply, batch) or any later in batch..supply.batches.size {
    supply.batches[later].change_at is some(row) and row < supply.start_row
  }
}

// What the stretch of such a batch has to be. A change that has been made is never ignored, and
// one at the very next row has been made if a later batch was weighed.
pub spec fn ties_nothing(stretch: Stretch, supply: Supply, batch: Int) -> Bool {
  stretch.from == stretch.to == stretch.limit and match supply.batches[batch].change_at {
    some(row)
      if row < supply.start_row or (row == supply.start_row and is_replaced(supply, batch)) =>
        stretch.ending == :changed(row)
    else => stretch.ending == :ended
  }
}

// What the stretch of a batch that's still in use has to mean, in terms of the chart and the
// scales. It has to be off the loom by the row `cut_off`.
pub spec fn is_true_to(
  stretch: Stretch,
  tally: Tally,
  batch: Batch,
  per_knot: PerKnot,
  cut_off: Int?,
) -> Bool {
  Stretch { from, to, limit, ending, .. } = stretch
  0 <= from <= to <= min(limit, tally.total())
    and yarn.is_enough(batch.grams, limit - from, per_knot)
    and not yarn.is_enough(batch.grams, limit - from + 1, per_knot)
    and (ending is :changed(_)) == can_keep_plan(stretch, tally, batch, cut_off)
    and (if cut_off is some(row) {
      0 <= row < tally.rows()
        and to <= tally.before[row] < tally.total()
        and is_done_by(stretch, row)
    })
    and match ending {
      :runs_out(row) =>
        to == limit and 0 <= row < tally.rows() and tally.before[row] <= to < tally.before[row + 1]
      :changed(row) =>
        batch.change_at == row and 0 <= row < tally.rows() and to == tally.before[row]
      :ended => false
      :ended_before(row) =>
        cut_off == row and to == tally.before[row] and (to < limit or to == tally.before[row + 1])
      :finishes => from < to == tally.total()
      :unused => from == tally.total()
    }
}

// A planned change is kept if the batch is on the loom at its row, and that row begins at a knot
// that the batch would get to.
pub spec fn can_keep_plan(stretch: Stretch, tally: Tally, batch: Batch, cut_off: Int?) -> Bool {
  batch.change_at is some(row)
    and stretch.comes_on <= row < tally.rows()
    and row <= (cut_off else row)
    and stretch.from <= tally.before[row] <= min(stretch.limit, tally.total() - 1)
}

// The knot at which this batch takes over, or at which the last one stops.
pub spec fn reach_before(forecast: Forecast, batch: Int) -> Int {
  if batch == 0 { forecast.start } else { forecast.stretches[batch - 1].to }
}

// Whether the batch's own ending comes in this row or an earlier one.
pub spec fn is_done_by(stretch: Stretch, row: Int) -> Bool {
  match stretch.ending {
    :runs_out(last) | :changed(last) | :ended_before(last) => last <= row
    :ended => true
    :finishes | :unused => false
  }
}

// The harm would be for the answer to change just because the weaver has followed the ticket.
pub proof fn weaving_on_changes_nothing(tally: Tally, supply: Supply, later: Supply) {
  require later.woven <= tally.rows() and is_woven_on(tally, supply, later)
  claim predict(tally, later) == predict(tally, supply)

  weaving_on_keeps_stretches(tally, supply, later, supply.batches.size)
}

// More rows are woven, and the ignored changes among them have been dropped.
pub spec fn is_woven_on(tally: Tally, supply: Supply, later: Supply) -> Bool {
  supply.woven <= later.woven
    and supply.woven <= tally.rows()
    and later.per_knot == supply.per_knot
    and later.start_row == supply.start_row
    and later.weighed_batch == supply.weighed_batch
    and later.batches.size == supply.batches.size
    and every i, it in supply.batches {
      later.batches[i]
        == if is_dropped(supply, predict(tally, supply), i, later.woven) {
          Batch { grams: it.grams }
        } else {
          it
        }
    }
}

proof fn weaving_on_keeps_stretches(tally: Tally, supply: Supply, later: Supply, count: Int) {
  require later.woven <= tally.rows() and is_woven_on(tally, supply, later)
  require 0 <= count <= supply.batches.size
  claim predict(tally, later).stretches[..count] == predict(tally, supply).stretches[..count]

  if count == 0 { return }
  last = count - 1
  weaving_on_keeps_stretches(tally, supply, later, last)
  (a, b) = (predict(tally, supply).stretches[last], predict(tally, later).stretches[last])
  prove is_off_the_loom(supply, last) == is_off_the_loom(later, last)
  if is_off_the_loom(supply, last) { return }

  // A change that has just been woven was a kept one, so this batch had given way by its row.
  cut_off = later.cut_off(tally, last)
  prove if supply.cut_off(tally, last) is some(row) { cut_off == row }
  prove every i in last..supply.batches.size {
    if later.batches[i].change_at is some(row) and supply.woven <= row < later.woven {
      predict(tally, supply).stretches[i].ending == :changed(row)
        and a.to <= tally.before[row]
        and is_done_by(a, row)
    }
  }

  has_one_stretch(a, b, tally, later.batches[last], later.per_knot, cut_off)
}

// What becomes of the first `count` batches doesn't depend on those that follow them, unless one of
// those was changed in a woven row.
pub proof fn later_batches_dont_matter(tally: Tally, one: Supply, other: Supply, count: Int) {
  require one.per_knot == other.per_knot and one.start_row == other.start_row
  require one.woven == other.woven <= tally.rows() and one.weighed_batch == other.weighed_batch
  require 0 <= count <= min(one.batches.size, other.batches.size)
  require every i in 0..count {
    one.batches[i] == other.batches[i]
      and is_off_the_loom(one, i) == is_off_the_loom(other, i)
      and one.cut_off(tally, i) == other.cut_off(tally, i)
  }

  claim predict(tally, one).stretches[..count] == predict(tally, other).stretches[..count]

  if count == 0 { return }
  last = count - 1
  later_batches_dont_matter(tally, one, other, last)
  (a, b) = (predict(tally, one).stretches[last], predict(tally, other).stretches[last])
  if not is_off_the_loom(one, last) {
    has_one_stretch(a, b, tally, one.batches[last], one.per_knot, one.cut_off(tally, last))
  }
}

// The claims leave a batch no choice of where to end, once it's known where it begins.
proof fn has_one_stretch(
  a: Stretch,
  b: Stretch,
  tally: Tally,
  batch: Batch,
  per_knot: PerKnot,
  cut_off: Int?,
) {
  require a.comes_on == b.comes_on and a.from == b.from
  require is_true_to(a, tally, batch, per_knot, cut_off)
  require is_true_to(b, tally, batch, per_knot, cut_off)
  claim a == b
}

// The position of the batch that takes over at the start. It's past the end if there's none.
pub fn Supply.first_in_use(self) -> Int {
  claim 0 <= result <= @batches.size
  claim every batch in 0..@batches.size { is_off_the_loom(self, batch) == (batch < result) }

  for batch in reverse 0..@batches.size {
    if @is_before_weighed(batch) or @change_by_start(batch) is not none { return batch + 1 }
  }

  0
}

// Whether a later batch was on the loom at the color's weighing.
pub fn Supply.is_before_weighed(self, batch: Int) -> Bool {
  @weighed_batch is some(weighed) and batch < weighed
}

// The row of the batch's change, if that had been made by the start.
fn Supply.change_by_start(self, batch: Int) -> Row? {
  row = try @batches[batch].change_at
  is_made = if @is_before_weighed(batch) {
    is_made_by_weighing(row, @start_row)
  } else {
    row < @start_row
  }

  if is_made { row } else { none }
}

// Whether an earlier batch's change had been made when a later batch was weighed after `rows` rows.
// Rows count from 0, so `rows` is also the very next row. A change there has been made too, since a
// batch can be weighed as it goes on.
pub fn is_made_by_weighing(change_at: Row, rows: Row) -> Bool { change_at <= rows }

// The earliest woven row at which this batch or a later one was changed. A change after the color's
// last knot doesn't count.
pub fn Supply.cut_off(self, tally: Tally, batch: Int) -> Int? {
  require @woven <= tally.rows() and 0 <= batch <= @batches.size
  claim never panics
  claim if result is some(row) {
    0 <= row < @woven
      and tally.before[row] < tally.total()
      and any later in batch..@batches.size { @batches[later].change_at == row }
  }

  claim every later in batch..@batches.size {
    if @batches[later].change_at is some(row)
        and row < @woven
        and tally.before[row] < tally.total() {
      result is some(earliest) and earliest <= row
    }
  }

  var earliest = Int(@woven)
  for later in batch..@batches.size {
    if @batches[later].change_at is some(row) and row < earliest { earliest = row }
  }

  if earliest < @woven and tally.before[earliest] < tally.total() { earliest } else { none }
}

// The stretch of a batch that was off the loom by the start.
fn empty_stretch(at: Int, supply: Supply, batch: Int) -> Stretch {
  ending = supply.change_by_start(batch).map(row => Ending.changed(row)) else :ended
  Stretch { comes_on: supply.start_row, from: at, to: at, limit: at, ending }
}

// The stretch of a batch that's still in use. A change that's set for a row outside its reach is
// ignored. That happens when a weight is corrected after the change was planned.
fn stretch_from(
  comes_on: Int,
  from: Int,
  tally: Tally,
  batch: Batch,
  per_knot: PerKnot,
  cut_off: Int?,
) -> Stretch {
  proved require 0 <= comes_on <= tally.rows() and tally.before[comes_on] <= from <= tally.total()
  proved require if cut_off is some(row) {
    comes_on <= row < tally.rows() and from <= tally.before[row] < tally.total()
  }

  claim never panics
  claim result.comes_on == comes_on and result.from == from
  claim is_true_to(result, tally, batch, per_knot, cut_off)

  total = tally.total()
  limit = from + yarn.knots_from(batch.grams, per_knot)
  if from == total {
    return Stretch { comes_on, from, to: from, limit, ending: :unused }
  }

  if batch.change_at is some(row) and comes_on <= row <= (cut_off else tally.rows() - 1) {
    to = tally.before[row]
    if from <= to <= limit and to < total {
      return Stretch { comes_on, from, to, limit, ending: :changed(row) }
    }
  }

  // It's cut off unless its wool ends before that row, or would run out at the row's first knot.
  if cut_off is some(row) and (limit > tally.before[row] or limit == tally.before[row + 1]) {
    return Stretch { comes_on, from, to: tally.before[row], limit, ending: :ended_before(row) }
  }

  if limit >= total {
    return Stretch { comes_on, from, to: total, limit, ending: :finishes }
  }

  Stretch { comes_on, from, to: limit, limit, ending: :runs_out(tally.row_after(limit)) }
}

// The row in which the color has no wool left, or none if it reaches the end.
pub fn Forecast.dry_row(self, tally: Tally) -> Int? {
  claim (result is none) == (@reach >= tally.total())
  claim if result is some(row) { tally.before[row] <= @reach < tally.before[row + 1] }

  if @reach < tally.total() { tally.row_after(@reach) } else { none }
}

// The position of the batch that ties this knot of the color, if any does.
pub fn Forecast.batch_of(self, knot: Int) -> Int? {
  @stretches.find_where(stretch => stretch.from <= knot < stretch.to)
}

pub fn Stretch.knots(self) -> Int { @to - @from }

// The row in which the batch runs out or is changed, if it does either.
pub fn Stretch.handover(self) -> Int? {
  if @ending is :runs_out(row) | :changed(row) { row } else { none }
}

// The row that brings the next batch on.
fn Stretch.hands_on(self) -> Int {
  if @ending is :runs_out(row) | :changed(row) | :ended_before(row) {
    max(@comes_on, row)
  } else {
    @comes_on
  }
}

// None of these batches comes to its end in a later row than this.
pub spec fn have_given_way(stretches: [Stretch], row: Int) -> Bool {
  every it in stretches {
    if it.ending is :runs_out(end) | :changed(end) | :ended_before(end) { end <= row }
  }
}

// How many batches have left knots in the carpet since the start, before this one.
pub fn Forecast.changes_before(self, batch: Int) -> Int {
  @stretches[..batch].count(stretch => stretch.knots() > 0)
}
