// Small charts and orders for the tests to share.
import ./chart { Chart, Dye, Rgb }
import ./order { Order }
import ./supply { Batch, Supply }
import ./tally { Tally }

pub fn three_dyes() -> List<Dye> {
  [
    Dye { name: "Red", rgb: Rgb { red: 200, green: 0, blue: 0 } },
    Dye { name: "Blue", rgb: Rgb { red: 0, green: 0, blue: 200 } },
    Dye { name: "Gold", rgb: Rgb { red: 200, green: 160, blue: 0 } },
  ]
}

// Each word is a row, in which 0 is red, 1 is blue and 2 is gold.
pub fn chart_of(words: Str) -> Chart {
  rows = words.split(' ').list().map(word => word.bytes.map(digit => digit - '0'))
  Chart(three_dyes(), rows) catch _ { panic("the sample isn't a chart") }
}

// An order for such a chart, at a gram a knot, with batches of these weights.
pub fn order_of(words: Str, red: [Int] = [], blue: [Int] = [], gold: [Int] = []) -> Order {
  var order = Order("Sample", chart_of(words), 1000)
  for color, weights in [red, blue, gold] {
    for grams in weights { order.add_batch(color, grams) }
  }

  order
}

// Red's tally, in a chart ten knots wide that has this many red knots in each row.
pub fn tally_of(counts: [Int]) -> Tally {
  words = counts.map(count => "0".repeat(count) + "1".repeat(10 - count))
  Tally(chart_of(words.join(" ")), 0)
}

// At a gram for each knot, a batch's weight is the number of knots that it ties.
pub fn supply_of(weights: [Int]) -> Supply {
  Supply { batches: weights.map(grams => Batch { grams }), per_knot: 1000 }
}
