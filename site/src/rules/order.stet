// Everything that the desk has entered about one carpet. This is what the page saves.

import json { Json }
import ./advice { with_change }
import ./chart { Chart }
import ./forecast {
  Batch, Forecast, Row, Supply, adds_a_batch, is_dropped, predict, weaving_on_changes_nothing,
}
import ./tally { Tally }
import ./yarn { Grams, PerKnot }

pub const max_batches = 20
const usual_look_back = 120

// All of an order that can be edited.
data Entries {
  wool: List<List<Batch>>,
  woven: Row,
  weighed_at: Row,
  per_knot: PerKnot,
  look_back: Row,
  own_yarn: Map<Int, PerKnot> = Map(),
}

Entries is Json

// `wool` has a list of batches for each of the chart's colors. A color that isn't in `own_yarn`
// follows `per_knot`. `at_start` has the entries as they were when it was opened or generated,
// unless it was saved before those were kept.
pub type Order {
  pub readonly title: Text,
  pub readonly chart: Frozen<Chart>,
  pub readonly wool: List<List<Batch>>,
  pub readonly woven: Row,
  pub readonly weighed_at: Row,
  pub per_knot: PerKnot,
  pub look_back: Row,
  pub readonly own_yarn: Map<Int, PerKnot> = Map(),
  at_start: Entries? = none,
}
  claim @wool.size == @chart.dyes.size
  claim @weighed_at <= @woven <= @chart.rows.size

pub Order is Json

pub type Refusal = no_such_row | woven_before_weighing | too_many_batches | remove_first(batch: Int)

// An order that has no wool yet, and no rows woven.
pub fn Order.new(title: Str, take chart: Chart, per_knot: PerKnot) -> Order {
  claim result.chart.value == chart and result.per_knot == per_knot
  claim result.woven == 0 and every batches in result.wool { batches.is_empty() }
  claim result.own_yarn.is_empty()
  claim result.is_untouched()

  wool = List.filled(chart.dyes.size, List<Batch>())
  var order = Order {
    title,
    chart: Frozen.of(chart),
    wool,
    woven: 0,
    weighed_at: 0,
    per_knot,
    look_back: usual_look_back,
  }

  order.mark_start()
  order
}

// Takes the order as it is now for the one that was opened or generated.
pub fn Order.mark_start(edit self) {
  claim @is_untouched() and identical(self, Order { ..old self, at_start: @at_start })

  @at_start = @entries()
}

pub fn Order.is_untouched(self) -> Bool { @at_start == @entries() }

fn Order.entries(self) -> Entries {
  Entries {
    wool: @wool,
    woven: @woven,
    weighed_at: @weighed_at,
    per_knot: @per_knot,
    look_back: @look_back,
    own_yarn: @own_yarn,
  }
}

pub fn Order.rows(self) -> Int { @chart.rows.size }

pub fn Order.supply(self, color: Int) -> Supply {
  per_knot = @own_yarn.get(color) else @per_knot
  Supply { batches: @wool[color], per_knot, weighed_at: @weighed_at, woven: @woven }
}

fn Order.forecast(self, color: Int) -> Forecast {
  predict(Tally(@chart.value, color), @supply(color))
}

// A change that was still being ignored when its row was woven.
pub data Dropped { color: Int, batch: Int, row: Int }

// An ignored change was never on the ticket, so it's dropped once its row is woven. Otherwise it
// would be taken as made.
pub fn Order.set_woven(edit self, rows: Int) -> ignorable List<Dropped> {
  claim succeeds == (old @weighed_at <= rows <= old @rows())
  claim if fails {
    identical(self, old self)
  } else {
    identical(self, Order { ..old self, woven: rows, wool: @wool })
  }

  claim if succeeds { lists_the_dropped(result, old self, rows) }
  claim if succeeds {
    every color, batches in old @wool {
      @wool[color].size == batches.size and every batch, it in batches {
        @wool[color][batch]
          == if is_dropped((old self).supply(color), (old self).forecast(color), batch, rows) {
            Batch { grams: it.grams }
          } else {
            it
          }
      }
    }
  }

  // The harm would be for the answer to change just because the weaver has followed the ticket.
  claim if succeeds and rows >= old @woven {
    every color in 0..@wool.size { @forecast(color) == (old self).forecast(color) }
  }

  if not (0 <= rows <= @rows()) { fail Refusal.no_such_row }
  if rows < @weighed_at { fail Refusal.woven_before_weighing }
  dropped = @ignored_until(rows)
  for at, it in dropped {
    invariant every color, batches in old @wool {
      every batch, entry in batches {
        is_cleared = any done in dropped[..at] { done.color == color and done.batch == batch }
        @wool[color][batch].change_at == if is_cleared { none } else { entry.change_at }
      }
    }

    @wool[it.color][it.batch].change_at = none
  }

  @woven = rows
  prove every color in 0..@wool.size {
    if rows >= old @woven { @forecast(color) == (old self).forecast(color) }
  } by {
    weaving_on_changes_nothing(Tally(@chart.value, color), (old self).supply(color), @supply(color))
  }

  dropped
}

// The ignored changes in the rows from the next to weave until `rows`.
fn Order.ignored_until(self, rows: Int) -> List<Dropped> {
  claim lists_the_dropped(result, self, rows)

  var found = List<Dropped>()
  for color, batches in @wool {
    // A forecast counts the whole chart, so only a color with a change in those rows gets one.
    if not batches.any(it => it.change_at is some(row) and @woven <= row < rows) { continue }
    stretches = @forecast(color).stretches
    for batch, it in batches {
      row = it.change_at else continue
      if @woven <= row < rows and stretches[batch].ending is not :changed(_) {
        found.push(Dropped { color, batch, row })
      }
    }
  }

  found
}

spec fn lists_the_dropped(listed: [Dropped], order: Order, rows: Int) -> Bool {
  (every it in listed {
    0 <= it.color < order.wool.size
      and 0 <= it.batch < order.wool[it.color].size
      and order.wool[it.color][it.batch].change_at == it.row
      and is_dropped(order.supply(it.color), order.forecast(it.color), it.batch, rows)
  })
    and every color, batches in order.wool {
      every batch in 0..batches.size {
        if is_dropped(order.supply(color), order.forecast(color), batch, rows) {
          any it in listed { it.color == color and it.batch == batch }
        }
      }
    }
}

pub fn Order.set_weighed_at(edit self, rows: Int) {
  claim succeeds == (0 <= rows <= old @woven)
  claim identical(self, Order {
    ..old self,
    weighed_at: if fails { old @weighed_at } else { rows },
  })

  if not (0 <= rows <= @rows()) { fail Refusal.no_such_row }
  if rows > @woven { fail Refusal.woven_before_weighing }
  @weighed_at = rows
}

// With none, the color follows the order's yarn per knot again.
pub fn Order.set_own_yarn(edit self, color: Int, per_knot: PerKnot?) {
  claim identical(self, Order { ..old self, own_yarn: @own_yarn })
  claim every it: Int {
    @own_yarn.get(it) == if it == color { per_knot } else { (old @own_yarn).get(it) }
  }

  if per_knot is some(own) { @own_yarn[color] = own } else { _ = @own_yarn.swap_remove(color) }
}

pub fn Order.add_batch(edit self, color: Int, grams: Grams) {
  claim fails == (old @wool[color].size >= max_batches)
  claim if fails { identical(self, old self) } else { differs_only_in(color, self, old self) }
  claim if succeeds {
    adds_a_batch((old self).supply(color), @supply(color), grams)
  }

  if @wool[color].size >= max_batches { fail Refusal.too_many_batches }
  @wool[color].push(Batch { grams })
}

// It's refused if a batch that has ended would tie more knots.
pub fn Order.remove_batch(edit self, color: Int, batch: Int) {
  require 0 <= color < @wool.size and 0 <= batch < @wool[color].size
  spec tally = Tally(old @chart.value, color)
  spec supply = (old self).supply(color)
  claim succeeds
    == revives_none(predict(tally, supply), predict(tally, without(supply, batch)), batch)
  claim if fails { identical(self, old self) } else { differs_only_in(color, self, old self) }
  claim if succeeds { @wool[color] == (old @wool[color]).without(batch) }

  // The harm would be to count again on a batch that has ended.
  claim if succeeds {
    revives_none((old self).forecast(color), @forecast(color), batch)
  }

  if in_the_way(Tally(@chart.value, color), @supply(color), batch) is some(ended) {
    fail Refusal.remove_first(ended)
  }

  _ = @wool[color].remove(batch)
}

// An ended batch that has to be removed before this one is, and that can be.
fn in_the_way(tally: Tally, supply: Supply, batch: Int) -> Int? {
  require supply.woven <= tally.rows() and 0 <= batch < supply.batches.size
  spec now = predict(tally, supply)
  claim (result is none) == revives_none(now, predict(tally, without(supply, batch)), batch)

  // The harm would be to be told to remove a batch that's in use, or to be refused that too.
  claim if result is some(first) {
    0 <= first < supply.batches.size
      and now.stretches[first].ending is :ended | :ended_before(_)
      and revives_none(now, predict(tally, without(supply, first)), first)
  }

  // Removing an ended batch only gives knots to those after it, so this comes to an end.
  var found = try revived_by(tally, supply, batch)
  while revived_by(tally, supply, found) is some(later) { found = later }
  found
}

// The first ended batch that would tie more knots without this one.
fn revived_by(tally: Tally, supply: Supply, removed: Int) -> Int? {
  now = predict(tally, supply)
  for i, stretch in predict(tally, without(supply, removed)).stretches {
    batch = if i < removed { i } else { i + 1 }
    before = now.stretches[batch]
    if before.ending is :ended | :ended_before(_) and stretch.knots() > before.knots() {
      return batch
    }
  }

  none
}

fn without(take supply: Supply, batch: Int) -> Supply {
  claim result == Supply { ..old supply, batches: result.batches }
  claim result.batches == (old supply.batches).without(batch)

  _ = supply.batches.remove(batch)
  supply
}

pub fn Order.set_weight(edit self, color: Int, batch: Int, grams: Grams) {
  spec before = old @wool[color]
  claim @wool[color] == before[..batch] + [Batch { ..before[batch], grams }] + before[batch + 1..]
  claim differs_only_in(color, self, old self)

  @wool[color][batch].grams = grams
}

// A row that's already woven is allowed, so that the desk can record a change that has been made.
pub fn Order.set_change(edit self, color: Int, batch: Int, row: Int?) {
  spec before = old @wool[color]
  claim fails == (row is some(at) and not (0 <= at < old @rows()))
  claim if fails { identical(self, old self) } else { differs_only_in(color, self, old self) }
  claim if row is none {
    @wool[color] == before[..batch] + [Batch { grams: before[batch].grams }] + before[batch + 1..]
  }

  // Planning a suggestion does just what the advice supposed that it would.
  claim if succeeds and row is some(at) {
    @supply(color) == with_change((old self).supply(color), batch, at)
  }

  if row is some(at) and not (0 <= at < @rows()) { fail Refusal.no_such_row }
  @wool[color][batch].change_at = row.map(at => Row(at))
}

// No batch that had ended ties more knots `after` the one at `removed` has gone.
spec fn revives_none(now: Forecast, after: Forecast, removed: Int) -> Bool {
  every i, stretch in after.stretches {
    before = now.stretches[if i < removed { i } else { i + 1 }]
    if before.ending is :ended | :ended_before(_) {
      stretch.to - stretch.from <= before.to - before.from
    }
  }
}

// Nothing has changed but one color's batches.
spec fn differs_only_in(color: Int, order: Order, before: Order) -> Bool {
  (order.title, order.chart, order.per_knot) == (before.title, before.chart, before.per_knot)
    and (order.woven, order.weighed_at, order.look_back)
      == (before.woven, before.weighed_at, before.look_back)
    and identical(order.own_yarn, before.own_yarn)
    and order.at_start == before.at_start
    and every other, batches in before.wool { other == color or order.wool[other] == batches }
}
