// Where each batch of one color ends, and whether the batches reach the end of the carpet.

import ./chart { max_rows }
import ./stretch { Ending, Stretch, none_ends_after, is_done_by }
import ./supply { Batch, Supply, is_off_the_loom, is_replaced }
import ./tally { Tally }
import ./yarn { PerKnot }

// The batches tie the knots `start..reach`. `shortfall` is the grams that the rest would take.
pub data Forecast { stretches: List<Stretch>, start: Int, reach: Int, shortfall: Int }

pub fn predict(tally: Tally, supply: Supply) -> Forecast {
  require supply.woven <= tally.rows()
  spec stretches = result.stretches
  claim never panics
  claim result.start == tally.before[supply.start_row]
  claim result.start <= result.reach <= tally.total()

  // Each batch takes over at the very knot where the one before it stops, and in the same row.
  claim stretches.size == supply.batches.size
  claim every i, stretch in stretches {
    stretch.from == (if i == 0 { result.start } else { stretches[i - 1].to })
      and stretch.comes_on
        == (if i == 0 { supply.start_row } else { stretches[i - 1].next_comes_on() })
      and if is_off_the_loom(supply, i) {
        ties_nothing(stretch, supply, i)
      } else {
        is_true_to(stretch, tally, supply.batches[i], supply.per_knot, supply.cut_off(tally, i))
      }
  }

  claim result.reach == (stretches.last()?.to else result.start)
  claim every stretch in stretches { result.start <= stretch.from <= stretch.to <= result.reach }
  claim every i, stretch in stretches {
    every earlier in 0..i { stretches[earlier].to <= stretch.from }
  }

  // A batch comes on in the first row since the start by which the earlier ones have given way.
  claim every stretch in stretches { supply.start_row <= stretch.comes_on <= tally.rows() }
  claim every i, stretch in stretches {
    every row in supply.start_row..=max_rows {
      (row >= stretch.comes_on) == none_ends_after(stretches[..i], row)
    }
  }

  // The harm would be to take a batch off the loom before it has come on.
  claim every i, stretch in stretches {
    if stretch.ending is :runs_out(row) | :changed(row) and row >= supply.start_row {
      every earlier in 0..i { is_done_by(stretches[earlier], row) }
    }
  }

  // Or to go on with a batch once it, or a later one, has been changed in a woven row. One that
  // made way for the weighed batch has gone already, though its row may be the next to weave.
  claim every i, stretch in stretches {
    every later in i..stretches.size {
      if supply.batches[later].change_at is some(row) and row < supply.woven {
        stretch.to <= max(result.start, tally.before[row])
          and (is_done_by(stretch, supply.woven - 1)
            or tally.before[row] == tally.total()
            or (is_replaced(supply, i) and stretch.ending == :changed(supply.start_row)))
      }
    }
  }

  // There's a shortfall just when knots are left over, and it's the least that would tie them.
  spec missing = tally.total() - result.reach
  claim (result.shortfall > 0) == (missing > 0)
  claim yarn.is_enough(result.shortfall, missing, supply.per_knot)
  claim not yarn.is_enough(result.shortfall - 1, missing, supply.per_knot)

  // The harm would be to stop weaving for want of wool, with the shortfall already bought.
  claim yarn.is_enough(
    supply.batches.sum(batch => batch.grams) + result.shortfall,
    tally.between(supply.start_row, tally.rows()),
    supply.per_knot,
  )

  // That holds without any batch that was changed in a woven row, or any batch before it, for the
  // rows since both the change and the start.
  claim every i, batch in supply.batches {
    if batch.change_at is some(row) and row < supply.woven {
      yarn.is_enough(
        supply.batches[i + 1..].sum(later => later.grams) + result.shortfall,
        tally.between(max(row, supply.start_row), tally.rows()),
        supply.per_knot,
      )
    }
  }

  start = tally.before[supply.start_row]
  first_in_use = supply.first_in_use()
  var laid = List<Stretch>(), reach = start, comes_on = Int(supply.start_row)
  for at, batch in supply.batches {
    invariant laid.size == at and start <= reach <= tally.total()
    invariant reach == (if at == 0 { start } else { laid[at - 1].to })
    invariant comes_on == (if at == 0 { supply.start_row } else { laid[at - 1].next_comes_on() })
    invariant if at <= first_in_use { reach == start and comes_on == supply.start_row }
    invariant reach == tally.total() or every it in laid { is_done_by(it, comes_on) }

    // No batch is cut off before it has come on.
    invariant if at >= first_in_use and supply.cut_off(tally, at) is some(row) {
      comes_on <= row and reach <= tally.before[row]
    }

    // The batches from any one on have the wool for the knots that they've tied.
    invariant every i, earlier in laid {
      yarn.is_enough(
        supply.batches[i..at].sum(it => it.grams),
        reach - earlier.from,
        supply.per_knot,
      )
    }

    stretch = if at < first_in_use {
      empty_stretch(reach, supply, at)
    } else {
      stretch_from(comes_on, reach, tally, batch, supply.per_knot, supply.cut_off(tally, at))
    }

    (comes_on, reach) = (stretch.next_comes_on(), stretch.to)
    laid.push(stretch)
  }

  // A batch that was changed stops by its row, and those after it have the wool from there.
  prove every i, it in laid {
    yarn.is_enough(
      supply.batches[i + 1..].sum(later => later.grams),
      reach - it.to,
      supply.per_knot,
    )
  }

  prove every i, batch in supply.batches {
    if batch.change_at is some(row) and row < supply.woven {
      laid[i].to <= tally.before[max(row, supply.start_row)]
    }
  }

  shortfall = yarn.grams_for(tally.total() - reach, supply.per_knot)

  Forecast { stretches: laid, start, reach, shortfall }
}

// The stretch of a batch that was off the loom by the start.
fn empty_stretch(at: Int, supply: Supply, batch: Int) -> Stretch {
  ending = supply.change_by_start(batch).map(row => Ending.changed(row)) else :ended_before_start
  Stretch { comes_on: supply.start_row, from: at, to: at, limit: at, ending }
}

// The stretch of a batch that's still in use. A change that's set for a row outside its reach is
// ignored. That happens when a weight is corrected after the change was planned.
fn stretch_from(
  comes_on: Int,
  from: Int,
  tally: Tally,
  batch: Batch,
  per_knot: PerKnot,
  cut_off: Int?,
) -> Stretch {
  proved require 0 <= comes_on <= tally.rows() and tally.before[comes_on] <= from <= tally.total()
  proved require if cut_off is some(row) {
    comes_on <= row < tally.rows() and from <= tally.before[row] < tally.total()
  }

  claim never panics
  claim result.comes_on == comes_on and result.from == from
  claim is_true_to(result, tally, batch, per_knot, cut_off)

  total = tally.total()
  limit = from + yarn.knots_from(batch.grams, per_knot)
  if from == total {
    return Stretch { comes_on, from, to: from, limit, ending: :unused }
  }

  if batch.change_at is some(row) and comes_on <= row <= (cut_off else tally.rows() - 1) {
    to = tally.before[row]
    if from <= to <= limit and to < total {
      return Stretch { comes_on, from, to, limit, ending: :changed(row) }
    }
  }

  // It's cut off unless its wool ends before that row, or would run out at the row's first knot.
  if cut_off is some(row) and (limit > tally.before[row] or limit == tally.before[row + 1]) {
    return Stretch {
      comes_on,
      from,
      to: tally.before[row],
      limit,
      ending: :ended_by_later_change(row),
    }
  }

  if limit >= total {
    return Stretch { comes_on, from, to: total, limit, ending: :finishes }
  }

  Stretch { comes_on, from, to: limit, limit, ending: :runs_out(tally.row_after(limit)) }
}

// The row in which the color has no wool left, or none if it reaches the end.
pub fn Forecast.dry_row(self, tally: Tally) -> Int? {
  claim (result is none) == (@reach >= tally.total())
  claim if result is some(row) { tally.before[row] <= @reach < tally.before[row + 1] }

  if @reach < tally.total() { tally.row_after(@reach) } else { none }
}

// The position of the batch that ties this knot of the color, if any does.
pub fn Forecast.batch_of(self, knot: Int) -> Int? {
  @stretches.find_where(stretch => stretch.from <= knot < stretch.to)
}

// How many batches have left knots in the carpet since the start, before this one.
pub fn Forecast.changes_before(self, batch: Int) -> Int {
  @stretches[..batch].count(stretch => stretch.knots() > 0)
}

// What the stretch of a batch that's off the loom has to be. A change that has been made is never
// ignored, and one at the very next row has been made if a later batch was weighed.
pub spec fn ties_nothing(stretch: Stretch, supply: Supply, batch: Int) -> Bool {
  stretch.from == stretch.to == stretch.limit and match supply.batches[batch].change_at {
    some(row)
      if row < supply.start_row or (row == supply.start_row and is_replaced(supply, batch)) =>
        stretch.ending == :changed(row)
    else => stretch.ending == :ended_before_start
  }
}

// What the stretch of a batch that's still in use has to mean, in terms of the chart and the
// scales. It has to be off the loom by the row `cut_off`.
pub spec fn is_true_to(
  stretch: Stretch,
  tally: Tally,
  batch: Batch,
  per_knot: PerKnot,
  cut_off: Int?,
) -> Bool {
  Stretch { from, to, limit, ending, .. } = stretch
  0 <= from <= to <= min(limit, tally.total())
    and yarn.is_enough(batch.grams, limit - from, per_knot)
    and not yarn.is_enough(batch.grams, limit - from + 1, per_knot)
    and (ending is :changed(_)) == can_keep_plan(stretch, tally, batch, cut_off)
    and (if cut_off is some(row) {
      0 <= row < tally.rows()
        and to <= tally.before[row] < tally.total()
        and is_done_by(stretch, row)
    })
    and match ending {
      :runs_out(row) =>
        to == limit and 0 <= row < tally.rows() and tally.before[row] <= to < tally.before[row + 1]
      :changed(row) =>
        batch.change_at == row and 0 <= row < tally.rows() and to == tally.before[row]
      :ended_before_start => false
      :ended_by_later_change(row) =>
        cut_off == row and to == tally.before[row] and (to < limit or to == tally.before[row + 1])
      :finishes => from < to == tally.total()
      :unused => from == tally.total()
    }
}

// A planned change is kept if the batch is on the loom at its row, and that row begins at a knot
// that the batch would get to.
pub spec fn can_keep_plan(stretch: Stretch, tally: Tally, batch: Batch, cut_off: Int?) -> Bool {
  batch.change_at is some(row)
    and stretch.comes_on <= row < tally.rows()
    and row <= (cut_off else row)
    and stretch.from <= tally.before[row] <= min(stretch.limit, tally.total() - 1)
}

// The knot at which this batch takes over, or at which the last one stops.
pub spec fn reach_before(forecast: Forecast, batch: Int) -> Int {
  if batch == 0 { forecast.start } else { forecast.stretches[batch - 1].to }
}
