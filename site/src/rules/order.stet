// Everything that the desk has entered about one carpet. This is what the page saves. Its parts
// have the functions that make each entry.

part order/cards, order/rows, order/scales

import json { Json }
import ./chart { Chart, Row }
import ./forecast { Forecast, predict }
import ./forecast_lemmas { is_dropped, is_woven_on, weaving_on_changes_nothing }
import ./removal { in_the_way, revives_none, without }
import ./supply { Supply, adds_a_batch, with_change }
import ./tally { Tally }
import ./weighing { Card, Clash, Weighing, batches_of, fits }
import ./yarn { Grams, GramsLeft, PerKnot }

pub const max_batches = 20
const usual_look_back = 120

// All of an order that can be edited. A new field of `Order` belongs here too, or an order with
// just that entry would count as untouched, and be replaced without asking.
data Entries {
  wool: List<List<Card>>,
  woven: Row,
  cards_row: Row,
  per_knot: PerKnot,
  look_back: Row,
  own_yarn: Map<Int, PerKnot> = Map(),
  weighings: Map<Int, Weighing> = Map(),
}

Entries is Json { cards_row as "weighed_at" }

// `wool` has a card for each batch of each of the chart's colors. `cards_row` is the page's
// "Weighed after row", which is how many rows were woven when the cards had their weights. A
// "weighing" is always a single color's, at the loom.
//
// `own_yarn` and `weighings` have the colors that don't follow `per_knot` and `cards_row`.
// `as_opened` has the entries as they were when it was opened or generated, unless it was saved
// before those were kept.
pub type Order {
  pub readonly title: Text,
  pub readonly chart: Frozen<Chart>,
  pub readonly wool: List<List<Card>>,
  pub readonly woven: Row,
  pub readonly cards_row: Row,
  pub per_knot: PerKnot,
  pub look_back: Row,
  pub readonly own_yarn: Map<Int, PerKnot> = Map(),
  pub readonly weighings: Map<Int, Weighing> = Map(),
  as_opened: Entries? = none,
}
  claim @wool.size == @chart.dyes.size
  claim @cards_row <= @woven <= @chart.rows.size
  claim every color, it in @weighings {
    0 <= color < @wool.size and fits(it, @wool[color], @cards_row, @woven)
  }

// Orders that are already saved have the older names.
pub Order is Json {
  cards_row as "weighed_at"
  as_opened as "at_start"
}

pub type Refusal =
  | no_such_row
  | cards_row_not_woven
  | too_many_batches
  | remove_first(batch: Int)
  | weighing(color: Int, clash: Clash)

// An order that has no wool yet, and no rows woven.
pub fn Order.new(title: Str, take chart: Chart, per_knot: PerKnot) -> Order {
  claim result.chart.value == chart and result.per_knot == per_knot
  claim result.woven == 0 and every batches in result.wool { batches.is_empty() }
  claim result.own_yarn.is_empty() and result.weighings.is_empty()
  claim result.is_untouched()

  wool = List.filled(chart.dyes.size, List<Card>())
  var order = Order {
    title,
    chart: Frozen.of(chart),
    wool,
    woven: 0,
    cards_row: 0,
    per_knot,
    look_back: usual_look_back,
  }

  order.mark_opened()
  order
}

// Takes the order as it is now for the one that was opened or generated.
pub fn Order.mark_opened(edit self) {
  claim @is_untouched() and identical(self, Order { ..old self, as_opened: @as_opened })

  @as_opened = @entries()
}

pub fn Order.is_untouched(self) -> Bool { @as_opened == @entries() }

fn Order.entries(self) -> Entries {
  // Every field is named, so that this stops compiling when `Order` gets another.
  Order {
    title: _,
    chart: _,
    as_opened: _,
    wool,
    woven,
    cards_row,
    per_knot,
    look_back,
    own_yarn,
    weighings,
  } = self

  Entries { wool, woven, cards_row, per_knot, look_back, own_yarn, weighings }
}

pub fn Order.rows(self) -> Int { @chart.rows.size }

pub fn Order.supply(self, color: Int) -> Supply {
  require 0 <= color < @wool.size
  claim never panics

  weighing = @weighings.get(color)
  Supply {
    batches: batches_of(@wool[color], weighing),
    per_knot: @own_yarn.get(color) else @per_knot,
    start_row: weighing?.rows else @cards_row,
    woven: @woven,
    weighed_batch: weighing?.batch,
  }
}

fn Order.forecast(self, color: Int) -> Forecast {
  predict(Tally(@chart.value, color), @supply(color))
}
