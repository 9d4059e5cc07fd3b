import ../rules/outlook { review }
import ../rules/samples { order_of }

// Red has 4, 2, 0 and 4 knots, at a gram each.
const four_rows = "0000 0011 1111 0000"

test "the bars change batch part of the way through a row" {
  red = review(order_of(four_rows, red: [5, 2]))[0]
  expect pieces(red) == [
    Piece { source: :batch(0), path: "M0 100V34H1V67H1.50V100" },
    Piece { source: :batch(1), path: "M1.50 100V67H2V100H3V34H3.25V100" },
    Piece { source: :no_wool, path: "M3.25 100V34H4V100" },
  ]
  expect level_line(red) == "M0 8L1 81.60L1.50 100M1.50 63.20L2 81.60L3 81.60L3.25 100"
}

test "the line starts where the forecast does, and stops above the foot at a planned change" {
  var order = order_of(four_rows, red: [4, 4])
  order.set_woven(1)
  order.set_cards_row(1)
  order.set_change(0, 0, 2)
  red = review(order)[0]
  expect pieces(red).map(it => it.source) == [:earlier_wool, :batch(0), :batch(1)]
  expect level_line(red) == "M1 8L2 54M2 8L3 8L4 100"
}

test "a batch that ended before a woven change stops at that row" {
  var order = order_of(four_rows, red: [8, 8, 4])
  order.set_woven(2)
  order.set_change(0, 1, 1)
  red = review(order)[0]
  expect pieces(red).map(it => it.source) == [:batch(0), :batch(2), :no_wool]
  expect level_line(red) == "M0 8L1 54M1 54L2 77L3 77L3.50 100"
}

test "a color with no batches has no line" {
  red = review(order_of(four_rows))[0]
  expect (pieces(red).map(it => it.source), level_line(red)) == ([:no_wool], "")
}

test "a color has no line if its only batch was weighed empty, before rows that don't need it" {
  var order = order_of(four_rows, red: [6])
  order.set_woven(2)
  order.weigh(0, 2, 0, 0)
  red = review(order)[0]
  expect pieces(red).map(it => it.source) == [:earlier_wool, :batch(0), :no_wool]
  expect level_line(red) == ""
}
