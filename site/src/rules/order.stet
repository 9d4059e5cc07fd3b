// Everything that the desk has entered about one carpet. This is what the page saves.

import json { Json }
import ./chart { Chart, Row }
import ./forecast { Forecast, predict }
import ./forecast_lemmas { is_dropped, weaving_on_changes_nothing }
import ./supply { Supply, adds_a_batch, is_replaced, with_change }
import ./tally { Tally }
import ./weighing { Card, Clash, Weighing, batches_of, fits }
import ./yarn { Grams, GramsLeft, PerKnot }

pub const max_batches = 20
const usual_look_back = 120

// All of an order that can be edited.
data Entries {
  wool: List<List<Card>>,
  woven: Row,
  cards_row: Row,
  per_knot: PerKnot,
  look_back: Row,
  own_yarn: Map<Int, PerKnot> = Map(),
  weighings: Map<Int, Weighing> = Map(),
}

Entries is Json { cards_row as "weighed_at" }

// `wool` has a card for each batch of each of the chart's colors. `cards_row` is the page's
// "Weighed after row", which is how many rows were woven when the cards had their weights. A
// "weighing" is always a single color's, at the loom.
//
// `own_yarn` and `weighings` have the colors that don't follow `per_knot` and `cards_row`.
// `at_start` has the entries as they were when it was opened or generated, unless it was saved
// before those were kept.
pub type Order {
  pub readonly title: Text,
  pub readonly chart: Frozen<Chart>,
  pub readonly wool: List<List<Card>>,
  pub readonly woven: Row,
  pub readonly cards_row: Row,
  pub per_knot: PerKnot,
  pub look_back: Row,
  pub readonly own_yarn: Map<Int, PerKnot> = Map(),
  pub readonly weighings: Map<Int, Weighing> = Map(),
  at_start: Entries? = none,
}
  claim @wool.size == @chart.dyes.size
  claim @cards_row <= @woven <= @chart.rows.size
  claim every color, it in @weighings {
    0 <= color < @wool.size and fits(it, @wool[color], @cards_row, @woven)
  }

// Orders that are already saved have the older name.
pub Order is Json { cards_row as "weighed_at" }

pub type Refusal =
  | no_such_row
  | cards_row_not_woven
  | too_many_batches
  | remove_first(batch: Int)
  | weighing(color: Int, clash: Clash)

// An order that has no wool yet, and no rows woven.
pub fn Order.new(title: Str, take chart: Chart, per_knot: PerKnot) -> Order {
  claim result.chart.value == chart and result.per_knot == per_knot
  claim result.woven == 0 and every batches in result.wool { batches.is_empty() }
  claim result.own_yarn.is_empty() and result.weighings.is_empty()
  claim result.is_untouched()

  wool = List.filled(chart.dyes.size, List<Card>())
  var order = Order {
    title,
    chart: Frozen.of(chart),
    wool,
    woven: 0,
    cards_row: 0,
    per_knot,
    look_back: usual_look_back,
  }

  order.mark_start()
  order
}

// Takes the order as it is now for the one that was opened or generated.
pub fn Order.mark_start(edit self) {
  claim @is_untouched() and identical(self, Order { ..old self, at_start: @at_start })

  @at_start = @entries()
}

pub fn Order.is_untouched(self) -> Bool { @at_start == @entries() }

fn Order.entries(self) -> Entries {
  Entries {
    wool: @wool,
    woven: @woven,
    cards_row: @cards_row,
    per_knot: @per_knot,
    look_back: @look_back,
    own_yarn: @own_yarn,
    weighings: @weighings,
  }
}

pub fn Order.rows(self) -> Int { @chart.rows.size }

pub fn Order.supply(self, color: Int) -> Supply {
  require 0 <= color < @wool.size
  claim never panics

  weighing = @weighings.get(color)
  Supply {
    batches: batches_of(@wool[color], weighing),
    per_knot: @own_yarn.get(color) else @per_knot,
    start_row: weighing?.rows else @cards_row,
    woven: @woven,
    weighed_batch: weighing?.batch,
  }
}

fn Order.forecast(self, color: Int) -> Forecast {
  predict(Tally(@chart.value, color), @supply(color))
}

// A change that was still being ignored when its row was woven.
pub data Dropped { color: Int, batch: Int, row: Int }

// An ignored change was never on the ticket, so it's dropped once its row is woven. Otherwise it
// would be taken as made.
pub fn Order.set_woven(edit self, rows: Int) -> ignorable List<Dropped> {
  claim succeeds
    == (old @cards_row <= rows <= old @rows() and every _, it in old @weighings { it.rows <= rows })
  claim if fails {
    identical(self, old self)
  } else {
    identical(self, Order { ..old self, woven: rows, wool: @wool })
  }

  claim if succeeds { lists_the_dropped(result, old self, rows) }
  claim if succeeds {
    every color, batches in old @wool {
      @wool[color].size == batches.size and every batch, it in batches {
        @wool[color][batch]
          == if is_dropped((old self).supply(color), (old self).forecast(color), batch, rows) {
            Card { grams: it.grams }
          } else {
            it
          }
      }
    }
  }

  // The harm would be for the answer to change just because the weaver has followed the ticket.
  claim if succeeds and rows >= old @woven {
    every color in 0..@wool.size { @forecast(color) == (old self).forecast(color) }
  }

  // Or to lose the change that brought on a batch that was weighed.
  claim every color, it in old @weighings {
    every batch, card in (old @wool)[color][..it.batch] {
      if card.change_at is some(row) and row <= it.rows { @wool[color][batch] == card }
    }
  }

  if not (0 <= rows <= @rows()) { fail Refusal.no_such_row }
  for color in 0..@wool.size {
    if @weighings.get(color) is some(it) and rows < it.rows {
      fail Refusal.weighing(color, :not_woven(it.rows))
    }
  }

  if rows < @cards_row { fail Refusal.cards_row_not_woven }
  dropped = @ignored_until(rows)
  for at, it in dropped {
    invariant every color, batches in old @wool {
      every batch, entry in batches {
        is_cleared = any done in dropped[..at] { done.color == color and done.batch == batch }
        @wool[color][batch].change_at == if is_cleared { none } else { entry.change_at }
      }
    }

    @wool[it.color][it.batch].change_at = none
  }

  @woven = rows
  prove every color in 0..@wool.size {
    if rows >= old @woven { @forecast(color) == (old self).forecast(color) }
  } by {
    weaving_on_changes_nothing(Tally(@chart.value, color), (old self).supply(color), @supply(color))
  }

  dropped
}

// The ignored changes in the rows from the next to weave until `rows`.
fn Order.ignored_until(self, rows: Int) -> List<Dropped> {
  claim lists_the_dropped(result, self, rows)

  var found = List<Dropped>()
  for color, batches in @wool {
    // A forecast counts the whole chart, so only a color with a change in those rows gets one.
    if not batches.any(it => it.change_at is some(row) and @woven <= row < rows) { continue }
    stretches = @forecast(color).stretches
    for batch, it in batches {
      row = it.change_at else continue
      if @woven <= row < rows and stretches[batch].ending is not :changed(_) {
        found.push(Dropped { color, batch, row })
      }
    }
  }

  found
}

spec fn lists_the_dropped(listed: [Dropped], order: Order, rows: Int) -> Bool {
  (every it in listed {
    0 <= it.color < order.wool.size
      and 0 <= it.batch < order.wool[it.color].size
      and order.wool[it.color][it.batch].change_at == it.row
      and is_dropped(order.supply(it.color), order.forecast(it.color), it.batch, rows)
  })
    and every color, batches in order.wool {
      every batch in 0..batches.size {
        if is_dropped(order.supply(color), order.forecast(color), batch, rows) {
          any it in listed { it.color == color and it.batch == batch }
        }
      }
    }
}

pub fn Order.set_cards_row(edit self, rows: Int) {
  claim succeeds == (0 <= rows <= old @woven and every _, it in old @weighings { rows < it.rows })
  claim identical(self, Order { ..old self, cards_row: if fails { old @cards_row } else { rows } })

  if not (0 <= rows <= @rows()) { fail Refusal.no_such_row }
  for color in 0..@wool.size {
    if @weighings.get(color) is some(it) and rows >= it.rows {
      fail Refusal.weighing(color, :too_early(it.rows, rows))
    }
  }

  if rows > @woven { fail Refusal.cards_row_not_woven }
  @cards_row = rows
}

// Records that `batch` was on the loom after `rows`, in place of any weighing that the color has.
pub fn Order.weigh(edit self, color: Int, rows: Int, batch: Int, grams: GramsLeft) {
  require 0 <= color < @wool.size and 0 <= batch < @wool[color].size
  claim succeeds
    == (0 <= rows <= old @rows()
      and fits(Weighing { rows, batch, grams }, old @wool[color], old @cards_row, old @woven))
  claim if fails {
    identical(self, old self)
  } else {
    differs_only_in_weighing(color, self, old self)
  }

  claim if succeeds { @weighings.get(color) == Weighing { rows, batch, grams } }

  if rows > @woven { fail Refusal.weighing(color, :not_woven(rows)) }
  if rows <= @cards_row { fail Refusal.weighing(color, :too_early(rows, @cards_row)) }
  weight = @wool[color][batch].grams
  if grams > weight {
    fail Refusal.weighing(color, :too_heavy(batch, grams, weight))
  }

  weighing = Weighing { rows, batch, grams }
  for later in batch..@wool[color].size {
    if @wool[color][later].change_at is some(row) and row < rows {
      fail Refusal.weighing(color, :changed(weighing, later, row))
    }
  }

  @weighings[color] = weighing
}

pub fn Order.clear_weighing(edit self, color: Int) {
  claim not @weighings.has(color) and differs_only_in_weighing(color, self, old self)

  _ = @weighings.swap_remove(color)
}

// Whether this batch, or a later one, is the one that its color's weighing is of.
spec fn is_weighed_from(order: Order, color: Int, batch: Int) -> Bool {
  order.weighings.get(color) is some(it) and batch <= it.batch
}

// With none, the color follows the order's yarn per knot again.
pub fn Order.set_own_yarn(edit self, color: Int, per_knot: PerKnot?) {
  claim @own_yarn.get(color) == per_knot and identical(@weighings, old @weighings)
  claim differs_only_at_the_scales(color, self, old self)

  if per_knot is some(own) { @own_yarn[color] = own } else { _ = @own_yarn.swap_remove(color) }
}

pub fn Order.add_batch(edit self, color: Int, grams: Grams) {
  claim fails == (old @wool[color].size >= max_batches)
  claim if fails { identical(self, old self) } else { differs_only_in(color, self, old self) }
  claim if succeeds { @wool[color] == old @wool[color] + [Card { grams }] }
  claim if succeeds {
    adds_a_batch((old self).supply(color), @supply(color), grams)
  }

  if @wool[color].size >= max_batches { fail Refusal.too_many_batches }
  @wool[color].push(Card { grams })
}

// It's refused if a batch that has ended would tie more knots, or if the weighing rests on it.
pub fn Order.remove_batch(edit self, color: Int, batch: Int) {
  require 0 <= color < @wool.size and 0 <= batch < @wool[color].size
  spec tally = Tally(old @chart.value, color)
  spec supply = (old self).supply(color)
  claim succeeds
    == (not is_weighed_from(old self, color, batch)
      and revives_none(predict(tally, supply), predict(tally, without(supply, batch)), batch))
  claim if fails { identical(self, old self) } else { differs_only_in(color, self, old self) }
  claim if succeeds { @wool[color] == (old @wool[color]).without(batch) }

  // The harm would be to count again on a batch that has ended.
  claim if succeeds {
    revives_none((old self).forecast(color), @forecast(color), batch)
  }

  weighed = @weighings.get(color)?.batch
  if weighed is some(it) and batch <= it { fail Refusal.weighing(color, :removed(it)) }
  if in_the_way(Tally(@chart.value, color), @supply(color), batch) is some(ended) {
    if weighed == ended { fail Refusal.weighing(color, :revived(ended)) }
    fail Refusal.remove_first(ended)
  }

  _ = @wool[color].remove(batch)
  prove @supply(color).batches == supply.batches.without(batch)
}

// An ended batch that has to be removed before this one is, and that can be unless it's the weighed
// one.
fn in_the_way(tally: Tally, supply: Supply, batch: Int) -> Int? {
  require supply.woven <= tally.rows() and 0 <= batch < supply.batches.size
  require not supply.is_before_weighed(batch) and supply.weighed_batch != batch
  spec now = predict(tally, supply)
  claim (result is none) == revives_none(now, predict(tally, without(supply, batch)), batch)

  // The harm would be to be told to remove a batch that's in use, or to be refused that too.
  claim if result is some(first) {
    0 <= first < supply.batches.size
      and not is_replaced(supply, first)
      and now.stretches[first].ending is :ended | :ended_before(_)
      and (supply.weighed_batch == first
        or revives_none(now, predict(tally, without(supply, first)), first))
  }

  // Removing an ended batch only gives knots to those after it, so this comes to an end.
  var found = try revived_by(tally, supply, batch)
  while supply.weighed_batch != found and revived_by(tally, supply, found) is some(later) {
    found = later
  }

  found
}

// The first ended batch that would tie more knots without this one.
fn revived_by(tally: Tally, supply: Supply, removed: Int) -> Int? {
  now = predict(tally, supply)
  for i, stretch in predict(tally, without(supply, removed)).stretches {
    batch = if i < removed { i } else { i + 1 }
    before = now.stretches[batch]
    if before.ending is :ended | :ended_before(_) and stretch.knots() > before.knots() {
      return batch
    }
  }

  none
}

fn without(take supply: Supply, batch: Int) -> Supply {
  claim result == Supply { ..old supply, batches: result.batches }
  claim result.batches == (old supply.batches).without(batch)

  _ = supply.batches.remove(batch)
  supply
}

pub fn Order.set_weight(edit self, color: Int, batch: Int, grams: Grams) {
  spec before = old @wool[color]
  claim fails
    == ((old @weighings).get(color) is some(it) and it.batch == batch and grams < it.grams)
  claim if fails { identical(self, old self) } else { differs_only_in(color, self, old self) }
  claim if succeeds {
    @wool[color] == before[..batch] + [Card { ..before[batch], grams }] + before[batch + 1..]
  }

  // The harm would be for a guess about the wool that's gone to overrule the scales.
  claim if is_weighed_from(old self, color, batch) {
    @supply(color) == (old self).supply(color) and @forecast(color) == (old self).forecast(color)
  }

  if @weighings.get(color) is some(it) and it.batch == batch and grams < it.grams {
    fail Refusal.weighing(color, :too_heavy(batch, it.grams, grams))
  }

  @wool[color][batch].grams = grams
}

// A row that's already woven is allowed, so that the desk can record a change that has been made.
pub fn Order.set_change(edit self, color: Int, batch: Int, row: Int?) {
  spec before = old @wool[color]
  spec first_row = match (old @weighings).get(color) {
    some(it) if batch >= it.batch => Int(it.rows)
    else => 0
  }

  claim fails == (row is some(at) and not (first_row <= at < old @rows()))
  claim if fails { identical(self, old self) } else { differs_only_in(color, self, old self) }
  claim if succeeds {
    card = Card { ..before[batch], change_at: row.map(at => Row(at)) }
    @wool[color] == before[..batch] + [card] + before[batch + 1..]
  }

  // Planning a suggestion does just what the advice supposed that it would.
  claim if succeeds and row is some(at) {
    @supply(color) == with_change((old self).supply(color), batch, at)
  }

  if row is some(at) and not (0 <= at < @rows()) { fail Refusal.no_such_row }
  if row is some(at) and @weighings.get(color) is some(it) and batch >= it.batch and at < it.rows {
    fail Refusal.weighing(color, :changed(it, batch, at))
  }

  @wool[color][batch].change_at = row.map(at => Row(at))
}

// No batch that had ended ties more knots `after` the one at `removed` has gone.
spec fn revives_none(now: Forecast, after: Forecast, removed: Int) -> Bool {
  every i, stretch in after.stretches {
    before = now.stretches[if i < removed { i } else { i + 1 }]
    if before.ending is :ended | :ended_before(_) {
      stretch.to - stretch.from <= before.to - before.from
    }
  }
}

// Nothing has changed but one color's batches.
spec fn differs_only_in(color: Int, order: Order, before: Order) -> Bool {
  (order.title, order.chart, order.per_knot) == (before.title, before.chart, before.per_knot)
    and (order.woven, order.cards_row, order.look_back)
      == (before.woven, before.cards_row, before.look_back)
    and identical(order.own_yarn, before.own_yarn)
    and identical(order.weighings, before.weighings)
    and order.at_start == before.at_start
    and every other, batches in before.wool { other == color or order.wool[other] == batches }
}

// Nothing has changed but change fields that were empty.
pub spec fn only_fills_changes(order: Order, before: Order) -> Bool {
  identical(order, Order { ..before, wool: order.wool }) and every color, cards in before.wool {
    order.wool[color].size == cards.size and every batch, it in cards {
      order.wool[color][batch].grams == it.grams
        and (it.change_at is none or order.wool[color][batch].change_at == it.change_at)
    }
  }
}

spec fn differs_only_in_weighing(color: Int, order: Order, before: Order) -> Bool {
  differs_only_at_the_scales(color, order, before) and identical(order.own_yarn, before.own_yarn)
}

// Nothing has changed but one color's weighing and its own yarn.
pub spec fn differs_only_at_the_scales(color: Int, order: Order, before: Order) -> Bool {
  identical(order, Order { ..before, weighings: order.weighings, own_yarn: order.own_yarn })
    and every other: Int {
      if other != color {
        order.weighings.get(other) == before.weighings.get(other)
          and order.own_yarn.get(other) == before.own_yarn.get(other)
      }
    }
}
