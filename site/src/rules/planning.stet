// Planning the first suggestion of every batch at once.

import ./advice { Question, Suggestion, suggest }
import ./forecast { Row, Supply }
import ./order { Order }
import ./outlook { review }
import ./tally { Tally }
import ./verdict { warnings }

// This many changes were planned, and they put these grams aside.
pub data Planned { changes: Int = 0, put_aside: Int = 0 }

// A color that's short or has a warning is left for the desk to settle with the dyer.
pub fn plan_best_rows(edit order: Order) -> Planned {
  outlooks = review(order)
  doubts = warnings(outlooks)
  var planned = Planned {}
  for color, it in outlooks {
    if it.forecast.shortfall > 0 or doubts.any(doubt => doubt.color == color) { continue }

    // A change brings the later batches forward, so each one's advice is worked out in its turn.
    for batch in 0..it.cards.size {
      best = best_change(it.tally, order.supply(color), batch, order.look_back) else continue
      order.set_change(color, batch, best.row)
      planned.changes += 1
      planned.put_aside += best.put_aside
    }
  }

  planned
}

// The batch's first suggestion, unless that's visible or the batch already has a row.
fn best_change(tally: Tally, supply: Supply, batch: Int, look_back: Row) -> Suggestion? {
  if supply.batches[batch].change_at is not none { return none }
  first = try suggest(tally, supply, Question { batch, look_back }).first()
  if first.seam.grade() == :visible { none } else { first }
}
