// The wording of the messages that answer an entry.

import ../rules/order { Dropped, Order, Refusal, max_batches }
import ../rules/planning { Planned }
import ../rules/weighing { Clash }
import ./words { grams, row_number }

pub fn dropped_changes(dropped: [Dropped], order: Order) -> Text {
  dropped.map(it => dropped_change(it, order)).join(" ")
}

fn dropped_change(dropped: Dropped, order: Order) -> Text {
  Dropped { color, batch, row } = dropped
  "{order.chart.dyes[color].name}: batch {batch + 1}'s ignored change at row {row_number(row)} was dropped."
}

pub fn new_cards_row(rows: Int) -> Text {
  "Every card's weight is taken as from row {rows.with_commas()}."
}

pub fn planned_changes(planned: Planned) -> Text {
  match planned.changes {
    0 => "There's nothing to plan."
    1 => "Planned 1 change, which puts {grams(planned.put_aside)} aside."
    else => "Planned {planned.changes} changes, which put {grams(planned.put_aside)} aside."
  }
}

pub fn left_unplanned(color: Int, order: Order) -> Text {
  "{order.chart.dyes[color].name} is left, since its changes would give it a warning."
}

pub fn refused(refusal: Refusal, order: Order) -> Text {
  match refusal {
    :no_such_row => "That row isn't in the chart, which has {order.rows().with_commas()}."
    :cards_row_not_woven => "The wool can't have been weighed after more rows than are woven."
    :too_many_batches => "A color can have up to {max_batches} batches."
    :remove_first(batch) =>
      "That would let a batch that has ended tie more knots. Remove batch {batch + 1} first."
    :weighing(color, clash) => "{order.chart.dyes[color].name}: {explain_clash(clash)}"
  }
}

// Either of the two entries may be the new one.
fn explain_clash(clash: Clash) -> Text {
  match clash {
    :not_woven(rows) => "a weighing after row {rows.with_commas()} needs that row to be woven."
    :too_early(rows, cards_row) => "a weighing's row has to be later than “Weighed after row”, and {rows.with_commas()} isn't later than {cards_row.with_commas()}."
    :too_heavy(batch, left, weight) =>
      "batch {batch + 1} can't weigh {grams(weight)} and have {grams(left)} left at the weighing."
    :changed(weighing, batch, row) => "batch {weighing.batch + 1} can't be on the loom for a weighing after row {weighing.rows.with_commas()} if batch {batch + 1} is changed at row {row_number(row)}."
    :removed(weighed) => "batch {weighed + 1} was weighed, so neither it nor an earlier one can be removed. Clear the weighing first."
    :revived(weighed) => "that would let batch {weighed + 1} tie more knots, though it has ended. It was weighed, so clear the weighing first."
  }
}
