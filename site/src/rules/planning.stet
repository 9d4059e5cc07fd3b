// Planning the first suggestion of every batch at once.

import ./advice { Question, Suggestion, plans_hold, suggest }
import ./chart { Row }
import ./forecast { predict }
import ./forecast_lemmas { later_batches_dont_matter }
import ./order { Order, only_fills_changes }
import ./outlook { Outlook, remnant, review }
import ./seam { color_near, knots_near }
import ./supply { Supply, is_off_the_loom, is_replaced, with_change }
import ./tally { Tally }
import ./verdict { has_a_warning, short_as_measured, warning_for }
import ./weighing { later_changes_dont_matter }

// What one press did. This many changes were planned, and they put these grams aside. `would_warn`
// has the colors that were left because their changes would have given them a warning.
pub data Planned { changes: Int = 0, put_aside: Int = 0, would_warn: List<Int> = [] }

// One color's new changes, and the grams that they put aside.
data NewChanges { count: Int = 0, put_aside: Int = 0 }

// What a press does with one color. One that's short, or has a warning or would get one, is left
// for the desk to settle with the dyer.
type Outcome = for_the_dyer | would_warn | planned(NewChanges)

fn Outcome.added(self) -> NewChanges {
  if self is :planned(added) { added } else { NewChanges {} }
}

pub fn plan_best_rows(edit order: Order) -> Planned {
  spec before = old order
  claim succeeds
  claim only_fills_changes(order, before)
  claim every color in 0..before.wool.size {
    outlook = review(before)[color]
    if is_for_the_dyer(outlook) or would_get_a_warning(outlook, before.look_back) {
      order.wool[color] == before.wool[color]
    } else {
      is_planned(color, order, before)
    }
  }

  claim if succeeds {
    every color, it in review(before) {
      result.would_warn.has(color) == would_get_a_warning(it, before.look_back)
    }
  }

  // The harm would be to leave a color short, or to lose a change that the desk had planned.
  claim every color in 0..before.wool.size {
    does_no_harm(Tally(before.chart.value, color), order.supply(color), before.supply(color))
  }

  // Or to give a color a warning.
  claim if review(before) returns was and review(order) returns now {
    every color, it in now {
      if has_a_warning(it) { has_a_warning(was[color]) }
    }
  }

  // Or to be told of other changes, or other grams, than the cards then show.
  claim if succeeds and review(order) returns now { adds_up(result, now, review(before)) }

  outlooks = review(order)
  var outcomes = List<Outcome>()
  for color, it in outlooks {
    invariant only_fills_changes(order, before) and outcomes.size == color
    invariant every other in 0..before.wool.size {
      if other < color and outcomes[other] is :planned(_) {
        is_planned(other, order, before)
      } else {
        order.wool[other] == before.wool[other]
      }
    }

    invariant every other in 0..before.wool.size {
      does_no_harm(Tally(before.chart.value, other), order.supply(other), before.supply(other))
    }

    invariant every other, outcome in outcomes {
      is_right_for(outcome, outlooks[other], before.look_back)
        and outcome.added().count == new_changes(order.supply(other), before.supply(other))
        and outcome.added().put_aside
          == newly_aside(outlooks[other].tally, order.supply(other), before.supply(other))
    }

    prove order.supply(color) == before.supply(color)
    outcomes.push(plan_or_leave(edit order, color, it))
  }

  prove every color in 0..before.wool.size {
    if review(order) returns now { has_a_warning(now[color]) == has_a_warning(outlooks[color]) }
  } by {
    no_new_warning(color, order, before)
  }

  Planned {
    changes: outcomes.sum(it => it.added().count),
    put_aside: outcomes.sum(it => it.added().put_aside),
    would_warn: outlooks.map(it => it.color).filter(color => outcomes[color] == :would_warn),
  }
}

fn plan_or_leave(edit order: Order, color: Int, outlook: Outlook) -> Outcome {
  proved require 0 <= color < order.wool.size
  proved require outlook.tally == Tally(order.chart.value, color)
  proved require outlook.supply == order.supply(color)
  spec before = old order
  claim succeeds and is_right_for(result, outlook, before.look_back)
  claim only_fills_changes(order, before)
  claim every other, cards in before.wool {
    if other == color and succeeds and result is :planned(_) {
      is_planned(other, order, before)
    } else {
      order.wool[other] == cards
    }
  }

  claim does_no_harm(outlook.tally, order.supply(color), outlook.supply)
  claim succeeds and result.added().count == new_changes(order.supply(color), outlook.supply)
  claim succeeds
    and result.added().put_aside == newly_aside(outlook.tally, order.supply(color), outlook.supply)

  proof nothing_is_new(outlook.tally, outlook.supply)
  if outlook.forecast.shortfall > 0 or warning_for(outlook, outlook.supply) is not none {
    return :for_the_dyer
  }

  // A color keeps all of its new changes or none, and whether they give it a warning is only known
  // once they're all made. So they're made on a copy.
  var trial = order
  added = plan_color(edit trial, color, outlook.tally)
  if warning_for(outlook, trial.supply(color)) is not none { return :would_warn }
  order = trial
  :planned(added)
}

// A change brings the later batches forward, so each one's advice is worked out in its turn.
fn plan_color(edit order: Order, color: Int, tally: Tally) -> NewChanges {
  proved require 0 <= color < order.wool.size and tally == Tally(order.chart.value, color)
  proved require predict(tally, order.supply(color)).shortfall == 0
  spec before = old order
  spec was = before.supply(color)
  claim only_fills_changes(order, before)
  claim every other, cards in before.wool { other == color or order.wool[other] == cards }
  claim is_planned(color, order, before)
  claim does_no_harm(tally, order.supply(color), was)
  claim succeeds and result.count == new_changes(order.supply(color), was)
  claim succeeds and result.put_aside == newly_aside(tally, order.supply(color), was)

  var added = NewChanges {}
  proof nothing_is_new(tally, was)
  for batch in 0..order.wool[color].size {
    invariant only_fills_changes(order, before)
    invariant every other, cards in before.wool { other == color or order.wool[other] == cards }
    invariant order.supply(color) == after_turns(tally, was, before.look_back, batch)
    invariant does_no_harm(tally, order.supply(color), was)
    invariant added.count == new_changes(order.supply(color), was)
    invariant added.put_aside == newly_aside(tally, order.supply(color), was)

    best = best_change(tally, order.supply(color), batch, order.look_back) else continue
    proof one_more_change(tally, order.supply(color), was, batch, best)
    proof still_no_harm(tally, order.supply(color), was, batch, best.row)
    order.set_change(color, batch, best.row)
    added.count += 1
    added.put_aside += best.put_aside
  }

  added
}

// The batch's first suggestion, unless that's visible or the batch already has a row.
fn best_change(tally: Tally, supply: Supply, batch: Int, look_back: Row) -> Suggestion? {
  if supply.batches[batch].change_at is not none { return none }
  first = try suggest(tally, supply, Question { batch, look_back }).first()
  if first.seam.grade() == :visible { none } else { first }
}

spec fn is_right_for(outcome: Outcome, outlook: Outlook, look_back: Row) -> Bool {
  (outcome == :for_the_dyer) == is_for_the_dyer(outlook)
    and (outcome == :would_warn) == would_get_a_warning(outlook, look_back)
}

spec fn is_for_the_dyer(outlook: Outlook) -> Bool {
  outlook.forecast.shortfall > 0 or short_as_measured(outlook) > 0
}

// It has the wool now, but wouldn't at its measured figure once all its batches were planned.
spec fn would_get_a_warning(outlook: Outlook, look_back: Row) -> Bool {
  planned = after_turns(outlook.tally, outlook.supply, look_back, outlook.supply.batches.size)
  not is_for_the_dyer(outlook)
    and outlook.measured?.figure is some(:per_knot(per_knot))
    and predict(outlook.tally, Supply { ..planned, per_knot }).shortfall > 0
}

spec fn is_planned(color: Int, order: Order, before: Order) -> Bool {
  tally = Tally(before.chart.value, color)
  order.supply(color)
    == after_turns(tally, before.supply(color), before.look_back, before.wool[color].size)
}

// What the desk would have, once it had come to each of the first `count` batches in turn. This
// checks `best_change`, so it mustn't call that.
spec fn after_turns(tally: Tally, supply: Supply, look_back: Row, count: Int) -> Supply {
  require supply.woven <= tally.rows() and 0 <= count <= supply.batches.size
  claim result.woven == supply.woven and result.batches.size == supply.batches.size
  claim result.weighed_batch == supply.weighed_batch
  claim every i, it in supply.batches {
    if is_replaced(supply, i) { result.batches[i] == it }
  }

  claim every later in count..supply.batches.size { result.batches[later] == supply.batches[later] }

  if count == 0 { return supply }
  batch = count - 1
  so_far = after_turns(tally, supply, look_back, batch)
  advice = suggest(tally, so_far, Question { batch, look_back })
  if so_far.batches[batch].change_at is none
      and advice.size > 0
      and advice[0].seam.grade() is :hidden | :faint {
    with_change(so_far, batch, advice[0].row)
  } else {
    so_far
  }
}

// The shortfall is as it was, and so is each change that was kept. Each new one is kept too, and is
// in a sparse row that's still to weave.
spec fn does_no_harm(tally: Tally, supply: Supply, was: Supply) -> Bool {
  (now, earlier) = (predict(tally, supply), predict(tally, was))
  now.shortfall == earlier.shortfall and every batch, it in earlier.stretches {
    (if it.ending is :changed(_) { now.stretches[batch].ending == it.ending })
      and if is_new(supply, was, batch) {
        supply.batches[batch].change_at is some(row)
          and now.stretches[batch].ending == :changed(row)
          and row >= was.woven
          and color_near(tally, row) * 10 <= knots_near(tally, row)
      }
  }
}

// It counts the new changes, and what's now left of their batches.
spec fn adds_up(planned: Planned, now: [Outlook], was: [Outlook]) -> Bool {
  require now.size == was.size

  colors = range_list(0, now.size)
  planned.changes == colors.sum(it => new_changes(now[it].supply, was[it].supply))
    and planned.put_aside
      == colors.sum(it => newly_aside(now[it].tally, now[it].supply, was[it].supply))
}

spec fn is_new(supply: Supply, was: Supply, batch: Int) -> Bool {
  supply.batches.get(batch) != was.batches.get(batch)
}

spec fn new_changes(supply: Supply, was: Supply) -> Int {
  range_list(0, was.batches.size).count(batch => is_new(supply, was, batch))
}

spec fn newly_aside(tally: Tally, supply: Supply, was: Supply) -> Int {
  require supply.woven <= tally.rows()

  range_list(0, supply.batches.size).sum(batch => aside_if_new(tally, supply, was, batch))
}

spec fn aside_if_new(tally: Tally, supply: Supply, was: Supply, batch: Int) -> Int {
  if is_new(supply, was, batch) { remnant(supply, predict(tally, supply), batch) } else { 0 }
}

// The new changes come after the weighing, so the measured figure is the one that they were tried
// at.
proof fn no_new_warning(color: Int, order: Order, before: Order) {
  require 0 <= color < before.wool.size and only_fills_changes(order, before)

  spec was = review(before)[color]
  spec now = review(order)[color]

  require order.wool[color] == before.wool[color]
    or (is_planned(color, order, before)
      and not is_for_the_dyer(was)
      and not would_get_a_warning(was, before.look_back))

  claim has_a_warning(now) == has_a_warning(was)

  if before.weighings.get(color) is some(it) {
    later_changes_dont_matter(was.tally, was.cards, now.cards, before.cards_row, it)
  }

  // This is what carries the trial's answer over to the verdict.
  prove now.measured == was.measured
}

proof fn nothing_is_new(tally: Tally, was: Supply) {
  require was.woven <= tally.rows()
  claim new_changes(was, was) == 0 and newly_aside(tally, was, was) == 0
}

// A change leaves the batches before it alone, so they still put aside what their suggestions said.
proof fn one_more_change(tally: Tally, supply: Supply, was: Supply, batch: Int, best: Suggestion) {
  require was.woven == supply.woven <= best.row < tally.rows()
  require 0 <= batch < supply.batches.size == was.batches.size
  require supply.batches[batch].change_at is none
  require every later in batch..was.batches.size { not is_new(supply, was, later) }

  spec changed = with_change(supply, batch, best.row)

  require best.put_aside == remnant(changed, predict(tally, changed), batch)

  claim new_changes(changed, was) == new_changes(supply, was) + 1
  claim newly_aside(tally, changed, was) == newly_aside(tally, supply, was) + best.put_aside

  prove every i in 0..batch { is_off_the_loom(supply, i) == is_off_the_loom(changed, i) }
  prove every i in 0..batch { supply.cut_off(tally, i) == changed.cut_off(tally, i) }
  later_batches_dont_matter(tally, supply, changed, batch)
  prove every i in 0..was.batches.size {
    aside_if_new(tally, changed, was, i)
      == aside_if_new(tally, supply, was, i) + (if i == batch { best.put_aside } else { 0 })
  }
}

proof fn still_no_harm(tally: Tally, supply: Supply, was: Supply, batch: Int, row: Row) {
  require was.woven == supply.woven <= row < tally.rows()
  require 0 <= batch < supply.batches.size == was.batches.size
  require does_no_harm(tally, supply, was) and color_near(tally, row) * 10 <= knots_near(tally, row)

  spec changed = with_change(supply, batch, row)
  spec now = predict(tally, supply)
  spec after = predict(tally, changed)

  require after.shortfall == now.shortfall and after.stretches[batch].ending == :changed(row)
  require plans_hold(now, after)

  claim does_no_harm(tally, changed, was)
}
