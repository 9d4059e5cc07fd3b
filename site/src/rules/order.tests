import json
import ./samples { chart_of }

fn four_rows() -> Order { Order("Sample", chart_of("0011 1111 0120 2220"), 1000) }

test "the rows woven stay between the cards' row and the end" {
  var order = four_rows()
  expect order.set_woven(5) fails Refusal.no_such_row
  expect order.set_woven(-1) fails Refusal.no_such_row
  order.set_woven(4)
  order.set_cards_row(2)
  expect order.set_woven(1) fails Refusal.cards_row_not_woven
  order.set_woven(2)
  expect order.set_cards_row(3) fails Refusal.cards_row_not_woven
  expect (order.woven, order.cards_row) == (2, 2)
}

test "batches are added, weighed, changed and removed, each in its own color" {
  var order = four_rows()
  for grams in [5, 6, 7] { order.add_batch(1, grams) }
  order.set_weight(1, 2, 9)
  order.set_change(1, 1, 3)
  order.remove_batch(1, 0)
  expect order.set_change(1, 0, 4) fails Refusal.no_such_row
  expect order.wool == [[], [Card { grams: 6, change_at: 3 }, Card { grams: 9 }], []]
}

// Blue has 2, 4, 1 and 0 knots. All but the last row are woven, and one batch was changed at the
// third.
fn changed_at_third_row(weights: [Int], changed: Int) -> Order {
  var order = four_rows()
  {
    order.set_woven(3)
    for grams in weights { order.add_batch(1, grams) }
    order.set_change(1, changed, 2)
  } catch _ {
    panic("the order is valid")
  }

  order
}

test "a changed batch can be removed if no batch that it ended would tie more" {
  // The first batch has run out.
  var order = changed_at_third_row([5, 9, 9], changed: 1)
  order.remove_batch(1, 1)

  // Another change still ends it at that row.
  order = changed_at_third_row([9, 9, 9], changed: 1)
  expect order.remove_batch(1, 1) fails Refusal.remove_first(0)
  order.set_change(1, 2, 2)
  order.remove_batch(1, 1)
  expect order.wool[1] == [Card { grams: 9 }, Card { grams: 9, change_at: 2 }]
}

test "a refusal names a batch that can be removed" {
  // Without the first batch, the second would tie its knots.
  var order = changed_at_third_row([9, 8, 7], changed: 2)
  expect order.remove_batch(1, each(0, 2)) fails Refusal.remove_first(1)
  order.remove_batch(1, 1)
  expect order.remove_batch(1, 1) fails Refusal.remove_first(0)
  for _ in 0..2 { order.remove_batch(1, 0) }
  expect order.wool[1] == []
}

test "a color has only so many batches" {
  var order = four_rows()
  for _ in 0..max_batches { order.add_batch(0, 1) }
  expect order.add_batch(0, 1) fails Refusal.too_many_batches
}

test "a saved order reads back, unless it makes no sense" {
  saved = json.encode(four_rows())
  expect json.try_decode<Order>(saved) == four_rows()
  expect json.try_decode<Order>(saved.replace(`"woven":0`, `"woven":5`)) is none
  expect json.try_decode<Order>(saved.replace("[[],[],[]]", "[[]]")) is none
}

test "an order that was saved without its first entries opens, and counts as worked on" {
  saved = `{"title":"Old","chart":{"dyes":[{"name":"Red","rgb":{"red":200,"green":0,"blue":0}}],"width":1,"rows":["AA==","AA=="]},"wool":[[{"grams":5},{"grams":6,"change_at":1}]],"woven":2,"weighed_at":0,"per_knot":500.00,"look_back":120}`
  order = json.decode<Order>(saved)
  expect not order.is_untouched()
  expect order.forecast(0).stretches.map(it => it.ending)
    == [:ended_by_later_change(1), :changed(1)]
}

test "a change to a batch counts as work on the order, until it's taken back" {
  var order = four_rows()
  order.add_batch(0, 5)
  expect not order.is_untouched()
  order.mark_opened()
  order.set_weight(0, 0, 6)
  expect not order.is_untouched()
  order.set_weight(0, 0, 5)
  expect order.is_untouched()
}

// Blue has three batches of 9 g, and the second had 4 g left after the second of three woven rows.
fn weighed() -> Order {
  var order = four_rows()
  {
    order.set_woven(3)
    for _ in 0..3 { order.add_batch(1, 9) }
    order.weigh(1, 2, 1, 4)
  } catch _ {
    panic("the order is valid")
  }

  order
}

test "a weighing is taken up to each of its limits, and replaces the last" {
  var order = weighed()
  order.set_cards_row(1)
  order.set_change(1, 2, 2)
  expect order.weigh(1, 4, 0, 0) fails Refusal.weighing(1, :not_woven(4))
  expect order.weigh(1, 1, 0, 0) fails Refusal.weighing(1, :too_early(1, 1))
  expect order.weigh(1, 2, 0, 10) fails Refusal.weighing(1, :too_heavy(0, 10, 9))
  expect order.weigh(1, 3, each(0..3), 0) fails Refusal.weighing(1, :changed(_, 2, 2))
  order.weigh(1, 2, 0, 9)
  expect order.weighings.values() == [Weighing { rows: 2, batch: 0, grams: 9 }]
}

test "no other entry can break a weighing" {
  var order = weighed()
  expect order.set_woven(1) fails Refusal.weighing(1, :not_woven(2))
  expect order.set_cards_row(2) fails Refusal.weighing(1, :too_early(2, 2))
  expect order.set_weight(1, 1, 3) fails Refusal.weighing(1, :too_heavy(1, 4, 3))
  expect order.set_change(1, each(1, 2), 1) fails Refusal.weighing(1, :changed(_, _, 1))
  expect order.remove_batch(1, each(0, 1)) fails Refusal.weighing(1, :removed(1))
  expect order == weighed()

  order.set_woven(2)
  order.set_cards_row(1)
  for (batch, grams) in [(0, 1), (1, 4), (2, 1)] { order.set_weight(1, batch, grams) }
  for (batch, row) in [(0, 1), (1, 2)] { order.set_change(1, batch, row) }
  order.remove_batch(1, 2)
}

test "a Remove that would revive the weighed batch doesn't say to remove that" {
  var order = weighed()
  order.weigh(1, 1, 0, 9)
  order.set_change(1, 2, 2)
  expect order.remove_batch(1, 2) fails Refusal.weighing(1, :revived(0))
  order.weigh(1, 1, 0, 0)
  expect order.remove_batch(1, 2) fails Refusal.remove_first(1)
}

test "a saved weighing reads back, unless it doesn't fit its order" {
  saved = json.encode(weighed())
  expect json.try_decode<Order>(saved) == weighed()
  for (right, wrong) in [
    (`"rows":2`, `"rows":4`),
    (`"batch":1`, `"batch":3`),
    (`"grams":4`, `"grams":10`),
  ] {
    expect json.try_decode<Order>(saved.replace(right, wrong)) is none
  }
}

test "an untouched order that was saved before there were weighings is still untouched" {
  entries = `"wool":[[{"grams":5}]],"woven":1,"weighed_at":0,"per_knot":500.00,"look_back":120`
  chart = `{"dyes":[{"name":"Red","rgb":{"red":200,"green":0,"blue":0}}],"width":1,"rows":["AA==","AA=="]}`
  order =
    json.decode<Order>(`{"title":"Old","chart":` + chart + ",{entries},\"at_start\":\{{entries}}}")
  expect order.is_untouched() and order.supply(0).per_knot == 500 and order.weighings.is_empty()
}
