// Adding, removing and editing a color's batches.

part of order

pub fn Order.add_batch(edit self, color: Int, grams: Grams) {
  claim fails == (old @wool[color].size >= max_batches)
  claim if fails {
    identical(self, old self)
  } else {
    differs_only_in_cards_of(color, self, old self)
  }

  claim if succeeds { @wool[color] == old @wool[color] + [Card { grams }] }
  claim if succeeds {
    adds_a_batch((old self).supply(color), @supply(color), grams)
  }

  if @wool[color].size >= max_batches { fail Refusal.too_many_batches }
  @wool[color].push(Card { grams })
}

// It's refused if a batch that has ended would tie more knots, or if the weighing rests on it.
pub fn Order.remove_batch(edit self, color: Int, batch: Int) {
  require 0 <= color < @wool.size and 0 <= batch < @wool[color].size
  spec tally = Tally(old @chart.value, color)
  spec supply = (old self).supply(color)
  claim succeeds
    == (not is_weighed_from(old self, color, batch)
      and revives_none(predict(tally, supply), predict(tally, without(supply, batch)), batch))
  claim if fails {
    identical(self, old self)
  } else {
    differs_only_in_cards_of(color, self, old self)
  }

  claim if succeeds { @wool[color] == (old @wool[color]).without(batch) }

  // The harm would be to count again on a batch that has ended.
  claim if succeeds {
    revives_none((old self).forecast(color), @forecast(color), batch)
  }

  weighed = @weighings.get(color)?.batch
  if weighed is some(it) and batch <= it { fail Refusal.weighing(color, :removed(it)) }
  if in_the_way(Tally(@chart.value, color), @supply(color), batch) is some(ended) {
    if weighed == ended { fail Refusal.weighing(color, :revived(ended)) }
    fail Refusal.remove_first(ended)
  }

  _ = @wool[color].remove(batch)
  prove @supply(color).batches == supply.batches.without(batch)
}

pub fn Order.set_weight(edit self, color: Int, batch: Int, grams: Grams) {
  spec before = old @wool[color]
  claim fails
    == ((old @weighings).get(color) is some(it) and it.batch == batch and grams < it.grams)
  claim if fails {
    identical(self, old self)
  } else {
    differs_only_in_cards_of(color, self, old self)
  }

  claim if succeeds {
    @wool[color] == before[..batch] + [Card { ..before[batch], grams }] + before[batch + 1..]
  }

  // The harm would be for a guess about the wool that's gone to overrule the scales.
  claim if is_weighed_from(old self, color, batch) {
    @supply(color) == (old self).supply(color) and @forecast(color) == (old self).forecast(color)
  }

  if @weighings.get(color) is some(it) and it.batch == batch and grams < it.grams {
    fail Refusal.weighing(color, :too_heavy(batch, it.grams, grams))
  }

  @wool[color][batch].grams = grams
}

// A row that's already woven is allowed, so that the desk can record a change that has been made.
pub fn Order.set_change(edit self, color: Int, batch: Int, row: Int?) {
  spec before = old @wool[color]
  spec first_row = match (old @weighings).get(color) {
    some(it) if batch >= it.batch => Int(it.rows)
    else => 0
  }

  claim fails == (row is some(at) and not (first_row <= at < old @rows()))
  claim if fails {
    identical(self, old self)
  } else {
    differs_only_in_cards_of(color, self, old self)
  }

  claim if succeeds {
    card = Card { ..before[batch], change_at: row.map(at => Row(at)) }
    @wool[color] == before[..batch] + [card] + before[batch + 1..]
  }

  // Planning a suggestion does just what the advice supposed that it would.
  claim if succeeds and row is some(at) {
    @supply(color) == with_change((old self).supply(color), batch, at)
  }

  if row is some(at) and not (0 <= at < @rows()) { fail Refusal.no_such_row }
  if row is some(at) and @weighings.get(color) is some(it) and batch >= it.batch and at < it.rows {
    fail Refusal.weighing(color, :changed(it, batch, at))
  }

  @wool[color][batch].change_at = row.map(at => Row(at))
}

// Whether this batch, or a later one, is the one that its color's weighing is of.
spec fn is_weighed_from(order: Order, color: Int, batch: Int) -> Bool {
  order.weighings.get(color) is some(it) and batch <= it.batch
}

// Nothing has changed but one color's batches.
spec fn differs_only_in_cards_of(color: Int, order: Order, before: Order) -> Bool {
  (order.title, order.chart, order.per_knot) == (before.title, before.chart, before.per_knot)
    and (order.woven, order.cards_row, order.look_back)
      == (before.woven, before.cards_row, before.look_back)
    and identical(order.own_yarn, before.own_yarn)
    and identical(order.weighings, before.weighings)
    and order.as_opened == before.as_opened
    and every other, batches in before.wool { other == color or order.wool[other] == batches }
}

// Nothing has changed but change fields that were empty.
pub spec fn only_fills_changes(order: Order, before: Order) -> Bool {
  identical(order, Order { ..before, wool: order.wool }) and every color, cards in before.wool {
    order.wool[color].size == cards.size and every batch, it in cards {
      order.wool[color][batch].grams == it.grams
        and (it.change_at is none or order.wool[color][batch].change_at == it.change_at)
    }
  }
}
