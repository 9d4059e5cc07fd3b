import ../rules/outlook { review }
import ../rules/samples { order_of }

// The pixels in the order of weaving. Red's two batches tie one knot and two, out of four.
fn woven(look: Look) -> List<List<u8>> {
  order = order_of("001 100", red: [1, 2], blue: [9])
  pixels = weave(order.chart.value, review(order), look)
  [0, 2, 4, 1, 3, 5].map(at => pixels[at * 4..at * 4 + 4].list())
}

const red: List<u8> = [200, 0, 0, 255]
const darker_red: List<u8> = [176, 0, 0, 255]
const blue: List<u8> = [0, 0, 200, 255]
const faded_blue: List<u8> = [25, 25, 55, 255]
const clear: List<u8> = [0, 0, 0, 0]

expect woven(Look {}) == [red, darker_red, blue, blue, darker_red, clear]
expect woven(Look { shows_batches: false }) == [red, red, blue, blue, red, clear]
expect woven(Look { only_color: 0 }) == [red, darker_red, faded_blue, faded_blue, darker_red, clear]

test "a change that was made by the cards' row leaves no seam at that row" {
  var order = order_of("0 0 0 0", red: [9, 1])
  order.set_change(0, 0, 1)
  order.set_woven(2)
  order.set_cards_row(2)
  expect weave(order.chart.value, review(order), Look {}) == red + red + red + clear
}

test "a batch that ended before a woven change is drawn as far as that row" {
  var order = order_of("0 0 0 0", red: [9, 9, 1])
  order.set_woven(3)
  order.set_change(0, 1, 2)
  expect weave(order.chart.value, review(order), Look {}) == red + red + darker_red + clear
}

const navy = Rgb { red: 0, green: 0, blue: 100 }

expect shade(navy, 1) == Rgb { red: 10, green: 10, blue: 128 } and shade(navy, 2) == navy
expect faded(navy, navy) == Rgb { red: 210, green: 210, blue: 225 }
