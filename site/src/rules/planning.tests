// Generated orders, against a desk that goes through the lanes and presses Plan by hand.
import ./samples { chart_of }
import ./verdict { warnings }

// Where a color is bare or dotted for a few rows together, a change is hidden or faint.
table Stripe | knots: Str {
  red        | "0000000000"
  blue       | "1111111111"
  gold       | "2222222222"
  red_dots   | "0111111111"
  blue_dots  | "1000000000"
}

type Height = Int where 2 <= it <= 8
type Weight = Int where 5 <= it <= 90
type NearRow = Int where 0 <= it <= 40
data Band { stripe: Stripe, height: Height }
data Entry { grams: Weight, change_at: NearRow?, is_typed: Bool }
type Bands = List<Band> where 3 <= it.size <= 8
type Entries = List<Entry> where 1 <= it.size <= 4

// With `spare`, a color ends with a batch that's so much more than it was short of.
data Lane { entries: Entries, spare: Weight?, used: Weight? }
data Job { bands: Bands, red: Lane, blue: Lane, woven: Height, look_back: NearRow }

fn Job.order(self) -> Order {
  rows = @bands.flat_map(it => List.filled(it.height, Text(it.stripe.knots)))
  var order = Order("Sample", chart_of(rows.join(" ")), 700)
  order.set_woven(@woven - 2)
  order.look_back = @look_back
  for color, lane in [@red, @blue] {
    for batch, it in lane.entries {
      order.add_batch(color, it.grams)
      if it.is_typed {
        order.set_change(color, batch, it.change_at.map(row => row % rows.size))
      }
    }

    is_first_on = order.wool[color].all(it => (it.change_at else order.woven) >= order.woven)
    if lane.used is some(used) and order.woven > 0 and is_first_on {
      order.weigh(color, order.woven, 0, max(lane.entries[0].grams - used, 0))
    }

    if lane.spare is some(spare) {
      order.add_batch(color, review(order)[color].forecast.shortfall + spare)
    }
  }

  order
}

// It reads the page afresh after each Plan, and clears a color's new changes if they end in a
// warning. It returns the colors and batches that it planned, and the colors that it cleared.
fn plan_by_hand(edit order: Order) -> (List<(Int, Int)>, List<Int>) {
  at_first = review(order)
  for_the_dyer =
    outlook.shortages(at_first).map(it => it.color) + warnings(at_first).map(it => it.color)
  var pressed = List<(Int, Int)>(), cleared = List<Int>()
  for color in 0..3 {
    if for_the_dyer.has(color) { continue }
    for batch in 0..order.wool[color].size {
      [top, ..] = review(order)[color].advice[batch] else continue
      if top.seam.grade() is :hidden | :faint and order.wool[color][batch].change_at is none {
        order.set_change(color, batch, top.row)
        pressed.push((color, batch))
      }
    }

    if warnings(review(order)).any(it => it.color == color) {
      for (other, batch) in pressed {
        if other == color { order.set_change(color, batch, none) }
      }

      pressed.retain(((other, _)) => other != color)
      cleared.push(color)
    }
  }

  (pressed, cleared)
}

test "planning does what the desk would by hand, and reports what the cards then say" (job: Job) {
  var order = job.order(), by_hand = job.order()
  planned = plan_best_rows(edit order)
  (pressed, would_warn) = plan_by_hand(edit by_hand)
  expect order == by_hand

  cards = review(order)
  put_aside = pressed.sum(((color, batch)) => cards[color].left_over(batch))
  expect planned == Planned { changes: pressed.size, put_aside, would_warn }
  for (color, batch) in pressed {
    expect cards[color].forecast.stretches[batch].ending is :changed(_)
  }
}

test "planning makes no color shorter, and clearing its changes gives back the order" (job: Job) {
  before = job.order()
  var order = copy before
  _ = plan_best_rows(edit order)
  expect outlook.shortages(review(order)) == outlook.shortages(review(before))
  expect warnings(review(order)) == warnings(review(before))
  for color, cards in before.wool {
    for batch, it in cards {
      if it.change_at is none { order.set_change(color, batch, none) }
    }
  }

  expect order == before
}

test "a second press finds nothing to plan" (job: Job) {
  var order = job.order()
  would_warn = plan_best_rows(edit order).would_warn
  expect plan_best_rows(edit order) == Planned { would_warn }
}
