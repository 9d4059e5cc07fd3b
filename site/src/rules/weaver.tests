// Generated orders, against a weaver who ties one knot at a time and a desk that tries every row.
// These check that the claims mean what the README says, so they share no arithmetic with the
// rules.
import ./order { Order, Refusal }
import ./outlook { Outlook, Stock, review }
import ./samples { chart_of }
import ./ticket { TicketLine, ahead }
import ./yarn { PerKnot }

const milligrams_per_knot = 700
const width = 5

// Rows without the color are common, since that's where several changes fall on one knot.
table Stripe | reds: Int {
  bare       | 0
  plain      | 0
  dotted     | 1
  solid      | 5
}

type Stripes = List<Stripe> where 4 <= it.size <= 16
type Weight = Int where 1 <= it <= 12
type NearRow = Int where 0 <= it <= 15
data Entry { grams: Weight, change_at: NearRow? }
type Entries = List<Entry> where it.size <= 5

data Job {
  stripes: Stripes,
  entries: Entries,
  cards_row: NearRow,
  woven_since: NearRow,
  look_back: NearRow,
  weighed: Weighed?,
}

data Weighed { rows_back: NearRow, batch: NearRow, grams: NearRow }

fn Job.order(self) -> Order {
  rows = @stripes.map(it => "1".repeat(width - it.reds) + "0".repeat(it.reds))
  var order = Order("Sample", chart_of(rows.join(" ")), 700)
  order.set_woven((@cards_row + @woven_since) % rows.size)
  order.set_cards_row(min(@cards_row, order.woven))
  order.look_back = @look_back
  for batch, entry in @entries {
    order.add_batch(0, entry.grams)
    order.set_change(0, batch, entry.change_at.map(row => row % rows.size))
  }

  // A weighing is of a row since the cards' weights, and of a batch that could be on the loom then.
  if @weighed is some(it) and order.cards_row < order.woven {
    row = order.woven - it.rows_back % (order.woven - order.cards_row)
    cards = order.wool[0]
    first = (cards.find_last_where(card => card.change_at is some(at) and at < row) else -1) + 1
    if first < cards.size {
      batch = first + it.batch % (cards.size - first)
      order.weigh(0, row, batch, it.grams % (cards[batch].grams + 1))
    }
  }

  order
}

fn rounded_up(milligrams: Int) -> Int { (milligrams + 999) / 1000 }

test "a weaver who follows the ticket has the wool that the lane says, in every row" (job: Job) {
  order = job.order()
  outlooks = review(order)
  red = outlooks[0]
  weighing = order.weighings.get(0)
  start_row = weighing?.rows else order.cards_row
  lines = ahead(outlooks, start_row)
  expect ahead(outlooks, order.woven) == lines.filter(line => line.row >= order.woven)

  var milligrams = job.entries.map(it => it.grams * 1000), on_loom = 0, put_aside = 0
  if weighing is some(it) {
    on_loom = it.batch
    milligrams[..on_loom].fill(0)
    milligrams[on_loom] = it.grams * 1000
  } else {
    for batch, it in order.wool[0] {
      if it.change_at is some(row) and row < start_row {
        on_loom = batch + 1
        put_aside += it.grams
      }
    }
  }

  var usable = milligrams.sum() / 1000

  var read = 0, used = 0, missing = 0
  for row, stripe in job.stripes {
    used += stripe.reds * milligrams_per_knot
    expect red.used_after(row) == rounded_up(used)
    if row < start_row {
      expect red.stock_after(row) == :before_start
      continue
    }

    for knot in 0..max(stripe.reds, 1) {
      while on_loom < milligrams.size {
        if lines.get(read) is some(line) and (line.row, line.batch) == (row, on_loom) {
          is_due = if line.is_planned {
            knot == 0
          } else {
            milligrams[on_loom] < milligrams_per_knot
          }

          if not is_due { break }
          expect line.is_last == (line.next == milligrams.size)
          if line.is_planned { put_aside += milligrams[on_loom] / 1000 }
          put_aside += milligrams[on_loom + 1..line.next].sum() / 1000
          (on_loom, read) = (line.next, read + 1)
        } else {
          // A batch only comes off without a line where a later one is known to have been changed.
          is_known = row < order.woven and job.stripes[row..].any(it => it.reds > 0)
          if not (is_known and order.wool[0][on_loom + 1..].any(it => it.change_at == row)) {
            break
          }

          on_loom += 1
        }
      }

      if stripe.reds == 0 { break }
      if on_loom == milligrams.size {
        missing += milligrams_per_knot
      } else {
        milligrams[on_loom] -= milligrams_per_knot
        expect milligrams[on_loom] >= 0
      }
    }

    expected: Stock = match milligrams.get(on_loom) {
      some(left) => :left(on_loom, left / 1000)
      none => :short(rounded_up(missing))
    }

    expect red.stock_after(row) == expected
  }

  expect read == lines.size
  expect (red.put_aside(), red.forecast.shortfall) == (put_aside, rounded_up(missing))
  ran_out = lines.filter(line => not line.is_planned).map(line => line.batch)
  for batch in 0..on_loom {
    if not ran_out.has(batch) { usable -= milligrams[batch] / 1000 }
  }

  expect red.usable() == usable
  for batch, left in milligrams { expect red.left_over(batch) == left / 1000 }
}

test "a weaver who does as each line says ties each knot from the batch that's forecast" (
  job: Job,
) {
  order = job.order()
  outlooks = review(order)
  red = outlooks[0]
  lines = ahead(outlooks, order.woven)
  var on_loom = lines.first()?.batch else return
  var knot = red.tally.before[order.woven]
  for row in order.woven..order.rows() {
    // A row is started just once, and other changes wait for a batch to run out.
    var to_read = lines.filter(line => line.row == row).reversed()
    if to_read.last() is some(line) and not line.is_mid_row {
      expect line.batch == on_loom
      on_loom = line.next
      _ = to_read.pop()
    }

    for _ in 0..job.stripes[row].reds {
      if to_read.last() is some(line) and red.forecast.stretches[on_loom].limit == knot {
        expect line.batch == on_loom and not line.is_planned
        on_loom = line.next
        _ = to_read.pop()
      }

      expect (red.forecast.batch_of(knot) else job.entries.size) == on_loom
      knot += 1
    }

    expect to_read == []
  }
}

test "the suggestions are what the desk would find by planning each row in turn" (job: Job) {
  order = job.order()
  now = review(order)[0]
  for batch, suggestions in now.advice {
    :runs_out(last) = now.forecast.stretches[batch].ending else {
      expect suggestions == []
      continue
    }

    // Each usable row, with the average of the reds in the rows close to it, in sixtieths.
    var usable = List<(Int, Int)>()
    for row in order.woven..=last {
      changed = planned(order, batch, row)
      after = review(changed)[0]
      if last - row > job.look_back or not is_on_ticket(changed, batch, row) { continue }
      if now.forecast.shortfall == 0 and after.forecast.shortfall > 0 { continue }
      if loses_a_plan(now, after) { continue }

      close = job.stripes[max(row - 3, 0)..min(row + 3, job.stripes.size)]
      usable.push((row, close.sum(it => it.reds) * 60 / close.size))
      if suggestions.first_where(it => it.row == row) is some(it) {
        expect (it.put_aside, it.shortfall) == (after.left_over(batch), after.forecast.shortfall)
        expect it.brings_back.map(back => (back.batch, back.row, back.put_aside))
          == new_plans(order, changed)
            .filter(((other, _)) => other != batch)
            .map(((other, at)) => (other, at, after.left_over(other)))
      }
    }

    expect suggestions.all(it => usable.any(((row, _)) => row == it.row))
    best = usable.min_by(((row, reds)) => (reds, -row))
    expect suggestions.first().map(it => Int(it.row)) == best.map(((row, _)) => row)
  }
}

test "a suggestion that's planned is on the ticket at its own row" (job: Job) {
  order = job.order()
  for batch, suggestions in review(order)[0].advice {
    for it in suggestions {
      expect is_on_ticket(planned(order, batch, it.row), batch, it.row)
    }
  }
}

test "weaving on changes no answer, and leaves no ignored change in the new rows" (job: Job) {
  order = job.order()
  now = review(order)[0]
  for rows in order.woven..=order.rows() {
    var later = copy order
    later.set_woven(rows)
    expect review(later)[0].forecast == now.forecast
    for batch, it in order.wool[0] {
      is_kept = now.forecast.stretches[batch].ending is :changed(_)
      is_dropped = it.change_at is some(row) and order.woven <= row < rows and not is_kept
      expect later.wool[0][batch].change_at == (if is_dropped { none } else { it.change_at })
    }
  }
}

test "any batch can be removed, by first removing those that the refusals name" (job: Job) {
  for wanted in 0..job.entries.size {
    var order = job.order(), batch = wanted
    while refusal(edit order, batch) is some(:remove_first(other)) {
      expect other != batch and refusal(edit order, other) is none
      if other < batch { batch -= 1 }
    }
  }
}

test "once a color is weighed, the weights up to that batch make no difference" (
  job: Job,
  correction: Weight,
) {
  order = job.order()
  weighing = order.weighings.get(0) else return
  for batch in 0..=weighing.batch {
    var corrected = copy order
    corrected.set_weight(0, batch, weighing.grams + correction)
    expect review(corrected)[0].forecast == review(order)[0].forecast
  }
}

test "a weighing that finds just what was forecast loses no change, and measures the same yarn" (
  job: Job,
) {
  // At a gram a knot, the scales are exact. The weaver has only been told of the kept changes.
  var order = Job { ..job, cards_row: 0, woven_since: 0, weighed: none }.order()
  order.per_knot = 1000
  red = review(order)[0]
  stretches = red.forecast.stretches
  for batch, it in stretches {
    if it.ending is not :changed(_) { order.set_change(0, batch, none) }
  }

  // Between two rows, a batch may be weighed before or after the changes that start the second.
  for rows in 1..order.rows() {
    for batch, it in stretches {
      tied = red.tally.before[rows] - it.from
      has_come_on = it.comes_on <= rows and tied >= 0 and it.ending != :unused
      if not has_come_on or (it.own_end_row() else rows) < rows { continue }
      var weighed = copy order
      weighed.set_woven(rows)
      weighed.weigh(0, rows, batch, order.wool[0][batch].grams - tied)
      after = review(weighed)[0]
      expect after.forecast.shortfall == red.forecast.shortfall
      expect not loses_a_plan(red, after)
      expect after.measured is some(measured) and measured.grams == measured.knots
      expect ahead(review(weighed), rows).all(line => line.batch >= batch)
      expect after.likely_on_loom() == batch

      expect weighed.set_woven(order.rows()) == []
      expect weighed.wool == order.wool
    }
  }
}

test "one color's weighing and own yarn leave the others as they were" (job: Job, own: PerKnot) {
  var order = job.order()
  order.add_batch(1, 20)
  order.set_own_yarn(0, own)
  with_them = review(order)[1..].list()
  order.clear_weighing(0)
  order.set_own_yarn(0, none)
  expect review(order)[1..] == with_them
}

fn refusal(edit order: Order, batch: Int) -> Refusal? {
  order.remove_batch(0, batch) catch refused { return refused }
  none
}

fn planned(take order: Order, batch: Int, row: Int) -> Order {
  order.set_change(0, batch, row)
  order
}

// Each batch that the ticket puts aside or leaves unused, with its row.
fn plans_on_ticket(order: Order) -> List<(Int, Int)> {
  var plans = List<(Int, Int)>()
  for line in ahead(review(order), order.woven) {
    first = if line.is_planned { line.batch } else { line.batch + 1 }
    for batch in first..line.next { plans.push((batch, line.row)) }
  }

  plans
}

fn is_on_ticket(order: Order, batch: Int, row: Int) -> Bool {
  plans_on_ticket(order).has((batch, row))
}

fn new_plans(order: Order, changed: Order) -> List<(Int, Int)> {
  known = plans_on_ticket(order).map(((batch, _)) => batch)
  plans_on_ticket(changed).filter(((batch, _)) => not known.has(batch))
}

fn loses_a_plan(now: Outlook, after: Outlook) -> Bool {
  for batch, it in now.forecast.stretches {
    if it.ending is :changed(_) and after.forecast.stretches[batch].ending is not :changed(_) {
      return true
    }
  }

  false
}
