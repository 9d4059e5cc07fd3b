// Everything that the desk has entered about one carpet. This is what the page saves.

import json { Json }
import ./advice { with_change }
import ./chart { Chart }
import ./forecast { Batch, Row, Supply, adds_a_batch }
import ./yarn { Grams, PerKnot }

pub const max_batches = 20
const usual_look_back = 120

// `wool` has a list of batches for each of the chart's colors.
pub type Order {
  pub readonly title: Text,
  pub readonly chart: Frozen<Chart>,
  pub readonly wool: List<List<Batch>>,
  pub readonly woven: Row,
  pub readonly weighed_at: Row,
  pub per_knot: PerKnot,
  pub look_back: Row,
}
  claim @wool.size == @chart.dyes.size
  claim @weighed_at <= @woven <= @chart.rows.size

pub Order is Json

pub type Refusal = no_such_row | woven_before_weighing | too_many_batches

// An order that has no wool yet, and no rows woven.
pub fn Order.new(title: Str, take chart: Chart, per_knot: PerKnot) -> Order {
  wool = List.filled(chart.dyes.size, List<Batch>())
  Order {
    title,
    chart: Frozen.of(chart),
    wool,
    woven: 0,
    weighed_at: 0,
    per_knot,
    look_back: usual_look_back,
  }
}

pub fn Order.rows(self) -> Int { @chart.rows.size }

pub fn Order.supply(self, color: Int) -> Supply {
  Supply { batches: @wool[color], per_knot: @per_knot, weighed_at: @weighed_at }
}

pub fn Order.set_woven(edit self, rows: Int) {
  if not (0 <= rows <= @rows()) { fail Refusal.no_such_row }
  if rows < @weighed_at { fail Refusal.woven_before_weighing }
  @woven = rows
}

pub fn Order.set_weighed_at(edit self, rows: Int) {
  if not (0 <= rows <= @rows()) { fail Refusal.no_such_row }
  if rows > @woven { fail Refusal.woven_before_weighing }
  @weighed_at = rows
}

pub fn Order.add_batch(edit self, color: Int, grams: Grams) {
  claim fails == (old @wool[color].size >= max_batches)
  claim if succeeds {
    adds_a_batch((old self).supply(color), @supply(color), grams)
  }

  if @wool[color].size >= max_batches { fail Refusal.too_many_batches }
  @wool[color].push(Batch { grams })
}

pub fn Order.remove_batch(edit self, color: Int, batch: Int) { _ = @wool[color].remove(batch) }

pub fn Order.set_weight(edit self, color: Int, batch: Int, grams: Grams) {
  @wool[color][batch].grams = grams
}

// A row that's already woven is allowed, so that the desk can record a change that has been made.
pub fn Order.set_change(edit self, color: Int, batch: Int, row: Int?) {
  // Planning a suggestion does just what the advice supposed that it would.
  claim if succeeds and row is some(at) {
    @supply(color) == with_change((old self).supply(color), batch, at)
  }

  if row is some(at) and not (0 <= at < @rows()) { fail Refusal.no_such_row }
  @wool[color][batch].change_at = row.map(at => Row(at))
}
