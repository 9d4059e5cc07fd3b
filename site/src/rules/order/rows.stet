// Setting the rows woven, and the row of the cards' weights.

part of order

// A change that was still being ignored when its row was woven.
pub data Dropped { color: Int, batch: Int, row: Int }

// An ignored change was never on the ticket, so it's dropped once its row is woven. Otherwise it
// would be taken as made.
pub fn Order.set_woven(edit self, rows: Int) -> ignorable List<Dropped> {
  claim succeeds
    == (old @cards_row <= rows <= old @rows() and every _, it in old @weighings { it.rows <= rows })
  claim if fails {
    identical(self, old self)
  } else {
    identical(self, Order { ..old self, woven: rows, wool: @wool })
  }

  claim if succeeds { lists_the_dropped(result, old self, rows) }
  claim if succeeds {
    every color, batches in old @wool {
      @wool[color].size == batches.size and every batch, it in batches {
        @wool[color][batch]
          == if is_dropped((old self).supply(color), (old self).forecast(color), batch, rows) {
            Card { grams: it.grams }
          } else {
            it
          }
      }
    }
  }

  // The harm would be for the answer to change just because the weaver has followed the ticket.
  claim if succeeds and rows >= old @woven {
    every color in 0..@wool.size { @forecast(color) == (old self).forecast(color) }
  }

  // Or to lose the change that brought on a batch that was weighed.
  claim every color, it in old @weighings {
    every batch, card in (old @wool)[color][..it.batch] {
      if card.change_at is some(row) and row <= it.rows { @wool[color][batch] == card }
    }
  }

  if not (0 <= rows <= @rows()) { fail Refusal.no_such_row }
  for color in 0..@wool.size {
    if @weighings.get(color) is some(it) and rows < it.rows {
      fail Refusal.weighing(color, :not_woven(it.rows))
    }
  }

  if rows < @cards_row { fail Refusal.cards_row_not_woven }
  dropped = @ignored_until(rows)
  for at, it in dropped {
    invariant every color, batches in old @wool {
      every batch, entry in batches {
        is_cleared = any done in dropped[..at] { done.color == color and done.batch == batch }
        @wool[color][batch].change_at == if is_cleared { none } else { entry.change_at }
      }
    }

    @wool[it.color][it.batch].change_at = none
  }

  @woven = rows

  // Without this, the proof takes a long search.
  prove every color in 0..@wool.size {
    if rows >= old @woven {
      is_woven_on(Tally(@chart.value, color), (old self).supply(color), @supply(color))
    }
  }

  prove every color in 0..@wool.size {
    if rows >= old @woven { @forecast(color) == (old self).forecast(color) }
  } by {
    weaving_on_changes_nothing(Tally(@chart.value, color), (old self).supply(color), @supply(color))
  }

  dropped
}

// The ignored changes in the rows from the next to weave until `rows`.
fn Order.ignored_until(self, rows: Int) -> List<Dropped> {
  claim lists_the_dropped(result, self, rows)

  var found = List<Dropped>()
  for color, batches in @wool {
    // A forecast counts the whole chart, so only a color with a change in those rows gets one.
    if not batches.any(it => it.change_at is some(row) and @woven <= row < rows) { continue }
    stretches = @forecast(color).stretches
    for batch, it in batches {
      row = it.change_at else continue
      if @woven <= row < rows and stretches[batch].ending is not :changed(_) {
        found.push(Dropped { color, batch, row })
      }
    }
  }

  found
}

pub fn Order.set_cards_row(edit self, rows: Int) {
  claim succeeds == (0 <= rows <= old @woven and every _, it in old @weighings { rows < it.rows })
  claim identical(self, Order { ..old self, cards_row: if fails { old @cards_row } else { rows } })

  if not (0 <= rows <= @rows()) { fail Refusal.no_such_row }
  for color in 0..@wool.size {
    if @weighings.get(color) is some(it) and rows >= it.rows {
      fail Refusal.weighing(color, :too_early(it.rows, rows))
    }
  }

  if rows > @woven { fail Refusal.cards_row_not_woven }
  @cards_row = rows
}

spec fn lists_the_dropped(listed: [Dropped], order: Order, rows: Int) -> Bool {
  (every it in listed {
    0 <= it.color < order.wool.size
      and 0 <= it.batch < order.wool[it.color].size
      and order.wool[it.color][it.batch].change_at == it.row
      and is_dropped(order.supply(it.color), order.forecast(it.color), it.batch, rows)
  })
    and every color, batches in order.wool {
      every batch in 0..batches.size {
        if is_dropped(order.supply(color), order.forecast(color), batch, rows) {
          any it in listed { it.color == color and it.batch == batch }
        }
      }
    }
}
