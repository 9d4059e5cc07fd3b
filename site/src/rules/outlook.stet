// All that the page says about an order's colors, worked out from its chart and its wool.

import ./advice { Question, Suggestion, suggest }
import ./chart { Dye }
import ./forecast { Forecast, Supply, predict }
import ./order { Order }
import ./tally { Tally }
import ./yarn

// `advice` has the suggestions for each batch.
pub data Outlook {
  key color: Int,
  dye: Dye,
  tally: Tally,
  supply: Supply,
  forecast: Forecast,
  advice: List<List<Suggestion>>,
}

pub fn review(order: Order) -> List<Outlook> {
  claim result.size == order.chart.dyes.size
  claim every color, outlook in result { outlook == outlook_for(order, color) }

  List.filled_by(order.chart.dyes.size, color => outlook_for(order, color))
}

// These claims carry the rules about one color through to the order that was entered.
fn outlook_for(order: Order, color: Int) -> Outlook {
  require 0 <= color < order.chart.dyes.size
  claim result.color == color and result.dye == order.chart.dyes[color]
  claim result.tally == Tally(order.chart.value, color)
  claim result.supply
    == Supply { batches: order.wool[color], per_knot: order.per_knot, weighed_at: order.weighed_at }
  claim result.forecast == predict(result.tally, result.supply)
  claim result.advice.size == order.wool[color].size
  claim every batch, suggestions in result.advice {
    every it in suggestions {
      result.forecast.stretches[batch].ending is :runs_out(last) and order.woven <= it.row <= last
    }
  }

  claim every batch, suggestions in result.advice {
    suggestions == suggest(result.tally, result.supply, Question {
      batch,
      woven: order.woven,
      look_back: order.look_back,
    })
  }

  tally = Tally(order.chart.value, color)
  supply = order.supply(color)
  advice = List.filled_by(supply.batches.size, batch => {
    suggest(tally, supply, Question { batch, woven: order.woven, look_back: order.look_back })
  })

  Outlook {
    color,
    dye: order.chart.dyes[color],
    tally,
    supply,
    forecast: predict(tally, supply),
    advice,
  }
}

// The color has no wool from somewhere in `row`, and needs `grams` more to reach the end.
pub data Shortage { key color: Int, grams: Int, row: Int }

// The colors that can't reach the end, with the first to run out first.
pub fn shortages(outlooks: [Outlook]) -> List<Shortage> {
  claim every it in outlooks {
    if it.forecast.reach < it.tally.total() {
      any listed in result {
        listed.color == it.color
          and listed.grams == it.forecast.shortfall
          and it.forecast.dry_row(it.tally) == listed.row
      }
    }
  }

  claim result.size == outlooks.count(it => it.forecast.reach < it.tally.total())

  var found = List<Shortage>()
  for it in outlooks {
    row = it.forecast.dry_row(it.tally) else continue
    found.push(Shortage { color: it.color, grams: it.forecast.shortfall, row })
  }

  found.sort_by(it => it.row)
  found
}

// Where a color's wool stands at the end of a row.
pub type Stock = not_yet_weighed | left(batch: Int, grams: Int) | short(grams: Int)

pub fn Outlook.stock_after(self, row: Int) -> Stock {
  if row < @supply.weighed_at { return :not_yet_weighed }
  tied = @tally.before[row + 1]
  for batch, stretch in @forecast.stretches {
    if stretch.ending == :ended { continue }
    if stretch.handover() is some(handover) and handover <= row { continue }
    return :left(batch, @grams_left(batch, tied - stretch.from))
  }

  :short(@grams_for(tied - @forecast.reach))
}

pub fn Outlook.grams_for(self, knots: Int) -> Int { yarn.grams_for(knots, @supply.per_knot) }

pub fn Outlook.grams_left(self, batch: Int, knots: Int) -> Int {
  yarn.grams_left(@supply.batches[batch].grams, knots, @supply.per_knot)
}

// The grams that are left in the batches that are changed early.
pub fn Outlook.put_aside(self) -> Int {
  var grams = 0
  for batch, stretch in @forecast.stretches {
    if stretch.ending is :changed(_) { grams += @grams_left(batch, stretch.knots()) }
  }

  grams
}
