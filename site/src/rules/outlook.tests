import ./samples { order_of }

// Red has 2, 0, 2 and 1 knots in the four rows. Blue has 2, 4, 1 and 0, and gold 0, 0, 1 and 3.
const four_rows = "0011 1111 0120 2220"

test "the colors that are short are listed, with the first to run out first" {
  expect shortages(review(order_of(four_rows, red: [4], blue: [2, 2], gold: [4])))
    == [Shortage { color: 1, grams: 3, row: 1 }, Shortage { color: 0, grams: 1, row: 3 }]
  expect shortages(review(order_of(four_rows, red: [5], blue: [7], gold: [4]))) == []
}

test "the stock runs down through each batch, and then goes short" {
  blue = review(order_of(four_rows, blue: [3, 3]))[1]
  expect [0, 1, 2, 3].map(row => blue.stock_after(row))
    == [:left(0, 1), :left(1, 0), :short(1), :short(1)]
}

test "the wool that's left is rounded down, and what's used or short is rounded up" {
  var order = order_of(four_rows, blue: [2])
  order.per_knot = 400
  blue = review(order)[1]
  expect [0, 1, 2].map(row => blue.stock_after(row)) == [:left(0, 1), :short(1), :short(1)]
  expect [0, 1, 2].map(row => blue.used_after(row)) == [1, 3, 3]
}

test "a planned change brings in the next batch, even in a row that has none of the color" {
  var order = order_of(four_rows, red: [9, 20])
  order.set_change(0, 0, 1)
  red = review(order)[0]
  expect [0, 1, 2].map(row => red.stock_after(row)) == [:left(0, 7), :left(1, 20), :left(1, 18)]
}

test "the stock isn't known for the rows before the start" {
  var order = order_of(four_rows, red: [9])
  order.set_woven(2)
  order.set_cards_row(2)
  red = review(order)[0]
  expect [1, 2].map(row => red.stock_after(row)) == [:before_start, :left(0, 7)]
}

test "the total that's put aside has each changed batch's remnant, and no other" {
  // At 0.7 g a knot, blue's batches tie 2, 1, 3 and 1 knots. The second runs out, and the last
  // finishes.
  var order = order_of(four_rows, blue: [9, 1, 20, 5])
  order.per_knot = 700
  order.set_change(1, 0, 1)
  order.set_change(1, 2, 2)
  blue = review(order)[1]
  expect [0, 1, 2, 3].map(batch => blue.left_over(batch)) == [7, 0, 17, 4]
  expect blue.put_aside() == 24
}
