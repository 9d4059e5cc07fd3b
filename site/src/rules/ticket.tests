import ./order { Order }
import ./outlook { review }
import ./samples { order_of }

// Red has 4, 0, 0, 4 and 4 knots in the five rows, at a gram each.
const five_rows = "0000 1111 1111 0000 0000"

// Each line's row, color and batch.
fn lines(order: Order, woven: Int = 0) -> List<(Int, Int, Int)> {
  ahead(review(order), woven).map(it => (it.row, it.color, it.batch))
}

test "a planned change comes before a batch that runs out along the same row" {
  var order = order_of("0011 0011", red: [3, 9], blue: [9, 9])
  order.set_change(1, 0, 1)
  expect lines(order) == [(1, 1, 0), (1, 0, 0)]
}

test "a batch isn't put aside before the line that brings it on" {
  var order = order_of(five_rows, red: [9, 9, 99])
  order.set_change(0, 0, 3)
  order.set_change(0, 1, 1)
  expect lines(order, woven: each(0..=3)) == [(3, 0, 0)]
  expect lines(order, woven: 4) == []
}

test "a batch that's used up exactly passes over one that's put aside in the same row" {
  var order = order_of(five_rows, red: [4, 9, 99])
  order.set_change(0, 1, 3)
  expect lines(order) == [(3, 0, 0)] and ahead(review(order), 0)[0].next == 2

  // The second batch isn't on the loom until the first runs out.
  order.set_change(0, 1, 1)
  expect lines(order) == [(3, 0, 0)] and ahead(review(order), 0)[0].next == 1
}
