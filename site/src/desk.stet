// The order that's on the desk. It's saved in the browser, and only this file changes it.

import storage
import extra/undo { History }
import widgets/toasts
import ./design/sample { sample_order }
import ./rules/chart { Row, max_rows }
import ./rules/order { Order, Refusal }
import ./rules/outlook { review }
import ./rules/planning
import ./rules/verdict { judge }
import ./rules/yarn { Grams, GramsLeft, PerKnot }
import ./views/messages

const undo_steps = 50

var history = History<Order>.new(undo_steps)

// Undoing past another tab's change would erase it.
live store = storage.slot("order", sample_order(1), on.outside_change: @history.clear())

pub live current = @store.value
pub live outlooks = review(@current)
pub live shortages = outlook.shortages(@outlooks)
pub live warnings = verdict.warnings(@outlooks)
pub live judgment = judge(@outlooks)
pub live is_unreadable = @store.is_unreadable
pub live can_undo = @history.can_undo()
pub live can_redo = @history.can_redo()

pub fn set_woven(rows: Int) {
  dropped = change(it => it.set_woven(rows)) else return
  if dropped.is_empty() { return }
  toasts.show(messages.dropped_changes(dropped, @current), kind: :warning, duration: 15s)
}

pub fn set_cards_row(rows: Int) {
  is_new = rows != @current.cards_row
  if change(it => it.set_cards_row(rows)) is not none and is_new {
    toasts.show(messages.new_cards_row(rows))
  }
}

pub fn set_per_knot(weight: PerKnot) { change(it => it.per_knot = weight) }

pub fn set_own_yarn(color: Int, weight: PerKnot?) { change(it => it.set_own_yarn(color, weight)) }

// Returns false if it's refused.
pub fn weigh(color: Int, rows: Int, batch: Int, grams: GramsLeft) -> Bool {
  change(it => it.weigh(color, rows, batch, grams)) is not none
}

pub fn clear_weighing(color: Int) { change(it => it.clear_weighing(color)) }

pub fn add_batch(color: Int, grams: Grams) { change(it => it.add_batch(color, grams)) }

pub fn remove_batch(color: Int, batch: Int) { change(it => it.remove_batch(color, batch)) }

pub fn set_weight(color: Int, batch: Int, grams: Grams) {
  change(it => it.set_weight(color, batch, grams))
}

pub fn set_change(color: Int, batch: Int, row: Int?) {
  change(it => it.set_change(color, batch, row))
}

pub fn plan_best_rows() {
  planned = change(it => planning.plan_best_rows(edit it)) else return
  toasts.show(
    messages.planned_changes(planned),
    kind: if planned.changes > 0 { :success } else { :info },
  )
  for color in planned.would_warn {
    toasts.show(messages.left_unplanned(color, @current), kind: :warning, duration: 15s)
  }
}

pub fn set_look_back(rows: Int) {
  look_back = Row(rows.clamp(0, max_rows))
  change(it => it.look_back = look_back)
}

// Whether the order differs from how it was opened or generated.
pub fn has_entries() -> Bool { not @current.is_untouched() }

pub fn replace_order(other: Order) { change(it => it = copy other) }

pub fn undo_change() {
  var restored = copy @current
  if @history.undo(edit restored) { @store.set(restored) }
}

pub fn redo_change() {
  var restored = copy @current
  if @history.redo(edit restored) { @store.set(restored) }
}

// Returns none if the change is refused.
fn change<R: Owned>(make_change: pure fn(edit Order) -> R fails Refusal) -> ignorable R? {
  (before, outcome) = @store.change(it => {
    before = copy it
    (before, make_change(edit it))
  }) catch refusal {
    toasts.show(messages.refused(refusal, @current), kind: :error)
    return none
  }

  if before != @current { @history.record(before) }
  outcome
}
