// Setting a color's weighing, and its own yarn per knot.

part of order

// Records that `batch` was on the loom after `rows`, in place of any weighing that the color has.
pub fn Order.weigh(edit self, color: Int, rows: Int, batch: Int, grams: GramsLeft) {
  require 0 <= color < @wool.size and 0 <= batch < @wool[color].size
  claim succeeds
    == (0 <= rows <= old @rows()
      and fits(Weighing { rows, batch, grams }, old @wool[color], old @cards_row, old @woven))
  claim if fails {
    identical(self, old self)
  } else {
    differs_only_in_weighing_of(color, self, old self)
  }

  claim if succeeds { @weighings.get(color) == Weighing { rows, batch, grams } }

  if rows > @woven { fail Refusal.weighing(color, :not_woven(rows)) }
  if rows <= @cards_row { fail Refusal.weighing(color, :too_early(rows, @cards_row)) }
  weight = @wool[color][batch].grams
  if grams > weight {
    fail Refusal.weighing(color, :too_heavy(batch, grams, weight))
  }

  weighing = Weighing { rows, batch, grams }
  for later in batch..@wool[color].size {
    if @wool[color][later].change_at is some(row) and row < rows {
      fail Refusal.weighing(color, :changed(weighing, later, row))
    }
  }

  @weighings[color] = weighing
}

pub fn Order.clear_weighing(edit self, color: Int) {
  claim not @weighings.has(color) and differs_only_in_weighing_of(color, self, old self)

  _ = @weighings.swap_remove(color)
}

// With none, the color follows the order's yarn per knot again.
pub fn Order.set_own_yarn(edit self, color: Int, per_knot: PerKnot?) {
  claim @own_yarn.get(color) == per_knot and identical(@weighings, old @weighings)
  claim differs_only_in_weighing_or_yarn_of(color, self, old self)

  if per_knot is some(own) { @own_yarn[color] = own } else { _ = @own_yarn.swap_remove(color) }
}

// Nothing has changed but one color's weighing.
spec fn differs_only_in_weighing_of(color: Int, order: Order, before: Order) -> Bool {
  differs_only_in_weighing_or_yarn_of(color, order, before)
    and identical(order.own_yarn, before.own_yarn)
}

// Nothing has changed but one color's weighing and its own yarn.
pub spec fn differs_only_in_weighing_or_yarn_of(color: Int, order: Order, before: Order) -> Bool {
  identical(order, Order { ..before, weighings: order.weighings, own_yarn: order.own_yarn })
    and every other: Int {
      if other != color {
        order.weighings.get(other) == before.weighings.get(other)
          and order.own_yarn.get(other) == before.own_yarn.get(other)
      }
    }
}
