// All that the page says about an order's colors, worked out from its chart and its wool.

import ./advice { Obstacle, Question, Suggestion, obstacle, suggest }
import ./chart { Dye }
import ./forecast { Forecast, predict, reach_before }
import ./order { Order, differs_only_in_weighing_or_yarn_of }
import ./stretch { is_done_by }
import ./supply { Supply, is_off_the_loom }
import ./tally { Tally }
import ./weighing { Card, Measure, batches_of, measure }
import ./yarn

// `advice` has the suggestions for each batch, and `obstacles` has why a sparse row isn't among
// them. Only a color that has been weighed has anything `measured`.
pub type Outlook {
  pub readonly key color: Int,
  pub readonly dye: Dye,
  pub readonly tally: Tally,
  pub readonly cards: List<Card>,
  pub readonly supply: Supply,
  pub readonly forecast: Forecast,
  pub readonly advice: List<List<Suggestion>>,
  pub readonly obstacles: List<Obstacle?>,
  pub readonly measured: Measure?,
}
  claim @supply.woven <= @tally.rows() and @forecast == predict(@tally, @supply)

pub fn review(order: Order) -> List<Outlook> {
  claim result.size == order.chart.dyes.size
  claim every color, outlook in result { outlook == outlook_for(order, color) }

  List.filled_by(order.chart.dyes.size, color => outlook_for(order, color))
}

// These claims carry the rules about one color through to the order that was entered.
fn outlook_for(order: Order, color: Int) -> Outlook {
  require 0 <= color < order.chart.dyes.size
  claim result.color == color and result.dye == order.chart.dyes[color]
  claim result.tally == Tally(order.chart.value, color)
  claim result.cards == order.wool[color]
  claim result.supply == Supply {
    batches: batches_of(order.wool[color], order.weighings.get(color)),
    per_knot: order.own_yarn.get(color) else order.per_knot,
    start_row: order.weighings.get(color)?.rows else order.cards_row,
    woven: order.woven,
    weighed_batch: order.weighings.get(color)?.batch,
  }

  claim result.measured == match order.weighings.get(color) {
    some(it) => some(measure(result.tally, order.wool[color], order.cards_row, it))
    none => none
  }

  // The harm would be to count on wool that the weaver has put aside, whatever it's said to weigh.
  claim every batch, it in order.wool[color] {
    if it.change_at is some(row) and row < order.woven {
      every earlier in 0..=batch {
        stretch = result.forecast.stretches[earlier]
        stretch.from == stretch.to or stretch.to <= result.tally.before[row]
      }
    }
  }

  claim result.advice.size == order.wool[color].size
  claim every batch, suggestions in result.advice {
    every it in suggestions {
      result.forecast.stretches[batch].ending is :runs_out(last) and order.woven <= it.row <= last
    }
  }

  claim result.obstacles.size == result.advice.size
  claim every batch, suggestions in result.advice {
    question = Question { batch, look_back: order.look_back }
    suggestions == suggest(result.tally, result.supply, question)
      and result.obstacles[batch] == obstacle(result.tally, result.supply, question)
  }

  tally = Tally(order.chart.value, color)
  supply = order.supply(color)
  questions =
    List.filled_by(supply.batches.size, batch => { Question { batch, look_back: order.look_back } })

  Outlook {
    color,
    dye: order.chart.dyes[color],
    tally,
    cards: order.wool[color],
    supply,
    forecast: predict(tally, supply),
    advice: questions.map(it => suggest(tally, supply, it)),
    obstacles: questions.map(it => obstacle(tally, supply, it)),
    measured: order.weighings.get(color)
      .map(it => measure(tally, order.wool[color], order.cards_row, it)),
  }
}

// The harm would be for one color's weighing or own yarn to change another's answers.
pub proof fn other_colors_keep_their_answers(before: Order, after: Order, color: Int, other: Int) {
  require differs_only_in_weighing_or_yarn_of(color, after, before)
  require 0 <= other < before.wool.size and other != color
  claim if review(before) returns was and review(after) returns now { now[other] == was[other] }
}

// The color has no wool from somewhere in `row`, and needs `grams` more to reach the end.
pub data Shortage { key color: Int, grams: Int, row: Int }

// The colors that can't reach the end, with the first to run out first.
pub fn shortages(outlooks: [Outlook]) -> List<Shortage> {
  claim every it in outlooks {
    if it.forecast.reach < it.tally.total() {
      any listed in result {
        listed.color == it.color
          and listed.grams == it.forecast.shortfall
          and it.forecast.dry_row(it.tally) == listed.row
      }
    }
  }

  claim result.size == outlooks.count(it => it.forecast.reach < it.tally.total())
  claim every i in 1..result.size { result[i - 1].row <= result[i].row }

  var found = List<Shortage>()
  for it in outlooks {
    row = it.forecast.dry_row(it.tally) else continue
    found.push(Shortage { color: it.color, grams: it.forecast.shortfall, row })
  }

  found.sort_by(it => it.row)
  found
}

// Where a color's wool stands at the end of a row.
pub type Stock = before_start | left(batch: Int, grams: Int) | short(grams: Int)

pub fn Outlook.stock_after(self, row: Int) -> Stock {
  require 0 <= row < @tally.rows()
  spec stretches = @forecast.stretches
  spec so_far = @tally.before[row + 1]
  claim never panics
  claim (result == :before_start) == (row < @supply.start_row)

  // It names the first batch that hasn't given way, with what that would weigh.
  claim if result is :left(batch, grams) {
    0 <= batch < stretches.size
      and not is_done_by(stretches[batch], row)
      and (every earlier in stretches[..batch] { is_done_by(earlier, row) })
      and grams == yarn.on_the_scales(
        @supply.batches[batch].grams,
        so_far - stretches[batch].from,
        @supply.per_knot,
      )
  }

  // Once they all have, it gives the fewest grams that would have tied the knots since.
  claim if result is :short(grams) {
    (every stretch in stretches { is_done_by(stretch, row) })
      and yarn.is_enough(grams, so_far - @forecast.reach, @supply.per_knot)
      and not yarn.is_enough(grams - 1, so_far - @forecast.reach, @supply.per_knot)
  }

  // The harm would be to show wool that's used up or put aside, or to disagree with the verdict.
  claim if result is :left(batch, grams) {
    0 <= grams <= @supply.batches[batch].grams
      and not is_off_the_loom(@supply, batch)
      and stretches[batch].from <= so_far <= stretches[batch].to
  }

  claim if row >= @supply.start_row {
    (result is :short(grams) and grams > 0) == (so_far > @forecast.reach)
  }

  claim if result is :short(grams) {
    0 <= grams <= @forecast.shortfall and (row + 1 < @tally.rows() or grams == @forecast.shortfall)
  }

  if row < @supply.start_row { return :before_start }
  tied = @tally.before[row + 1]
  for batch, stretch in @forecast.stretches {
    // The batches that have been passed over stop within the knots that are tied.
    invariant reach_before(@forecast, batch) <= tied

    if not stretch.gives_way_by(row) {
      return :left(batch, @grams_left(batch, tied - stretch.from))
    }
  }

  :short(@grams_for(tied - @forecast.reach))
}

// The batch that should be on the loom after the woven rows, or else the last, if there are any.
pub fn Outlook.likely_on_loom(self) -> Int? {
  stretches = @forecast.stretches
  if stretches.is_empty() { return none }
  for batch in @supply.first_in_use()..stretches.size {
    if not stretches[batch].gives_way_by(@supply.woven - 1) { return batch }
  }

  stretches.size - 1
}

// The grams that the color takes from the first row to the end of this one.
pub fn Outlook.used_after(self, row: Int) -> Int {
  require 0 <= row < @tally.rows()
  claim yarn.is_enough(result, @tally.before[row + 1], @supply.per_knot)
  claim not yarn.is_enough(result - 1, @tally.before[row + 1], @supply.per_knot)

  @grams_for(@tally.between(0, row + 1))
}

pub fn Outlook.grams_for(self, knots: Int) -> Int { yarn.grams_for(knots, @supply.per_knot) }

fn Outlook.grams_left(self, batch: Int, knots: Int) -> Int {
  yarn.grams_left(@supply.batches[batch].grams, knots, @supply.per_knot)
}

// The grams that are left of a batch once it has tied its last knot.
pub fn Outlook.left_over(self, batch: Int) -> Int {
  require 0 <= batch < @supply.batches.size
  claim never panics
  claim result == remnant(@supply, @forecast, batch)
  claim 0 <= result <= @supply.batches[batch].grams
  claim if is_off_the_loom(@supply, batch) { result == @supply.batches[batch].grams }

  @grams_left(batch, @forecast.stretches[batch].knots())
}

// The grams that are left in the batches that are changed early.
pub fn Outlook.put_aside(self) -> Int {
  claim result == range_list(0, @supply.batches.size).sum(batch => aside(@supply, @forecast, batch))

  // The harm would be to count the same wool both as put aside and as woven.
  claim result >= 0
  claim yarn.is_enough(
    @supply.batches.sum(batch => batch.grams) - result,
    @forecast.reach - @forecast.start,
    @supply.per_knot,
  )

  var grams = 0
  for batch, stretch in @forecast.stretches {
    invariant yarn.is_enough(
      @supply.batches[..batch].sum(it => it.grams) - grams,
      reach_before(@forecast, batch) - @forecast.start,
      @supply.per_knot,
    )

    if stretch.ending is :changed(_) { grams += @left_over(batch) }
  }

  grams
}

// The grams that the color can use. What's left of a batch that's changed or has ended isn't among
// them.
pub fn Outlook.usable(self) -> Int {
  claim result
    == range_list(0, @supply.batches.size).sum(batch => usable_of(@supply, @forecast, batch))

  // The harm would be to leave out wool that's woven.
  claim yarn.is_enough(result, @forecast.reach - @forecast.start, @supply.per_knot)

  var grams = 0
  for batch, stretch in @forecast.stretches {
    invariant yarn.is_enough(
      grams,
      reach_before(@forecast, batch) - @forecast.start,
      @supply.per_knot,
    )

    grams += @supply.batches[batch].grams
    if stretch.ending is :changed(_) or stretch.has_ended() { grams -= @left_over(batch) }
  }

  grams
}

spec fn usable_of(supply: Supply, forecast: Forecast, batch: Int) -> Int {
  is_taken_off = forecast.stretches[batch].ending is :changed(_)
    | :ended_before_start
    | :ended_by_later_change(_)
  supply.batches[batch].grams - if is_taken_off { remnant(supply, forecast, batch) } else { 0 }
}

pub spec fn remnant(supply: Supply, forecast: Forecast, batch: Int) -> Int {
  stretch = forecast.stretches[batch]
  yarn.on_the_scales(supply.batches[batch].grams, stretch.to - stretch.from, supply.per_knot)
}

spec fn aside(supply: Supply, forecast: Forecast, batch: Int) -> Int {
  if forecast.stretches[batch].ending is :changed(_) { remnant(supply, forecast, batch) } else { 0 }
}
