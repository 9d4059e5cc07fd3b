// A made-up order for a generated runner, with wool that shows what the page is for.

import ../rules/order { Order }
import ../rules/tally { Tally }
import ../rules/yarn
import ./runner

const rows_woven = 212

// Each color's batches, as percentages of what the whole runner takes. Two colors fall short.
const percentages: List<List<Int>> = [[35, 54], [44, 76], [114], [70, 55], [47, 78], [72], [19, 95]]

pub fn sample_order(seed: Int) -> Order {
  var order = Order("Sample runner no. {seed}", runner.generate(seed), 62.5)
  {
    order.set_woven(rows_woven)
    for color, shares in percentages {
      needed = yarn.grams_for(Tally(order.chart.value, color).total(), order.per_knot)
      for share in shares { order.add_batch(color, needed * share / 1000 * 10) }
    }
  } catch _ {
    panic("the sample is a valid order")
  }

  order.mark_opened()
  order
}
