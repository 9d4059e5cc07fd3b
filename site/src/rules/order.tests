import json
import ./samples { chart_of }

fn four_rows() -> Order { Order("Sample", chart_of("0011 1111 0120 2220"), 1000) }

test "the rows woven stay between the weighing and the end" {
  var order = four_rows()
  expect order.set_woven(5) fails Refusal.no_such_row
  expect order.set_woven(-1) fails Refusal.no_such_row
  order.set_woven(4)
  order.set_weighed_at(2)
  expect order.set_woven(1) fails Refusal.woven_before_weighing
  order.set_woven(2)
  expect order.set_weighed_at(3) fails Refusal.woven_before_weighing
  expect (order.woven, order.weighed_at) == (2, 2)
}

test "batches are added, weighed, changed and removed, each in its own color" {
  var order = four_rows()
  for grams in [5, 6, 7] { order.add_batch(1, grams) }
  order.set_weight(1, 2, 9)
  order.set_change(1, 1, 3)
  order.remove_batch(1, 0)
  expect order.set_change(1, 0, 4) fails Refusal.no_such_row
  expect order.wool == [[], [Batch { grams: 6, change_at: 3 }, Batch { grams: 9 }], []]
}

test "a color has only so many batches" {
  var order = four_rows()
  for _ in 0..max_batches { order.add_batch(0, 1) }
  expect order.add_batch(0, 1) fails Refusal.too_many_batches
}

test "a saved order reads back, unless it makes no sense" {
  saved = json.encode(four_rows())
  expect json.try_decode<Order>(saved) == four_rows()
  expect json.try_decode<Order>(saved.replace(`"woven":0`, `"woven":5`)) is none
  expect json.try_decode<Order>(saved.replace("[[],[],[]]", "[[]]")) is none
}
