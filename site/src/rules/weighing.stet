// Weighing one color's batch at the loom, and what that says about the yarn that a knot takes.

import json { Json }
import ./chart { Row }
import ./supply { Batch, is_made_by_weighing }
import ./tally { Tally }
import ./yarn { Grams, GramsLeft, PerKnot }

// With less than this used, the scales' whole grams are too coarse to go by.
pub const least_used = 20

// A batch as the desk entered it. It keeps this weight, whatever the scales show later.
pub data Card { grams: Grams, change_at: Row? = none }
pub Card is Json

// `batch` was on the loom once `rows` were woven, with these grams left.
pub data Weighing { rows: Row, batch: Int, grams: GramsLeft }
pub Weighing is Json

// What has to stay true of a weighing, where the cards' weights are from after `cards_row` rows.
pub spec fn fits(weighing: Weighing, cards: [Card], cards_row: Int, woven: Int) -> Bool {
  cards_row < weighing.rows <= woven
    and 0 <= weighing.batch < cards.size
    and weighing.grams <= cards[weighing.batch].grams
    and every later in weighing.batch..cards.size {
      if cards[later].change_at is some(row) { row >= weighing.rows }
    }
}

// Why a weighing and another entry can't both stand.
pub type Clash =
  | not_woven(rows: Int)
  | too_early(rows: Int, cards_row: Int)
  | too_heavy(batch: Int, left: Int, weight: Int)
  | changed(weighing: Weighing, batch: Int, row: Int)
  | removed(weighed: Int)
  | revived(weighed: Int)

// The batches that a color's forecast starts with. Those before the weighed one weren't weighed, so
// they have no wool to count.
pub fn batches_of(cards: [Card], weighing: Weighing?) -> List<Batch> {
  require weighing is none or (weighing is some(it) and 0 <= it.batch < cards.size)
  claim never panics
  claim result.size == cards.size
  claim every i, card in cards {
    result[i].change_at == card.change_at
      and result[i].grams == match weighing {
        some(it) if i < it.batch => 0
        some(it) if i == it.batch => Int(it.grams)
        else => Int(card.grams)
      }
  }

  var batches = cards.map(card => Batch { grams: card.grams, change_at: card.change_at })
  if weighing is some(it) {
    for earlier in 0..it.batch { batches[earlier].grams = 0 }
    batches[it.batch].grams = it.grams
  }

  batches
}

// These grams were used for these knots.
pub data Measure { grams: Int, knots: Int, figure: Figure }

pub type Figure = per_knot(PerKnot) | too_little_used | no_knots | out_of_range

pub fn measure(tally: Tally, cards: [Card], cards_row: Row, weighing: Weighing) -> Measure {
  proved require fits(weighing, cards, cards_row, tally.rows())
  spec grams = result.grams
  spec knots = result.knots
  spec earlier = cards[..weighing.batch]
  claim grams >= 0 and knots >= 0

  // It's all the wool and the knots since the cards' weights, unless a batch was put aside.
  claim if (every card in earlier { not is_changed_by(card, weighing.rows) }) {
    grams == cards[..=weighing.batch].sum(it => it.grams) - weighing.grams
      and knots == tally.between(cards_row, weighing.rows)
  }

  // Then it's just those since the last such batch.
  claim every last, card in earlier {
    if card.change_at is some(row)
        and is_changed_by(card, weighing.rows)
        and (every later in last + 1..earlier.size {
          not is_changed_by(cards[later], weighing.rows)
        }) {
      grams == cards[last + 1..=weighing.batch].sum(it => it.grams) - weighing.grams
        and knots == tally.between(max(row, cards_row), weighing.rows)
    }
  }

  // The figure is rounded up to 0.01 mg, and is only missing for the reason that's given.
  claim match result.figure {
    :per_knot(it) => grams >= 20 and (it.units - 1) * knots < grams * 100_000 <= it.units * knots
    :too_little_used => grams < 20
    :no_knots => knots == 0
    :out_of_range => knots > 0 and (grams * 100_000 <= 9 * knots or grams > knots)
  }

  (first, from) = counted_from(cards, cards_row, weighing)
  used = cards[first..=weighing.batch].sum(it => it.grams) - weighing.grams
  tied = tally.between(from, weighing.rows)
  Measure { grams: used, knots: tied, figure: figure_for(used, tied) }
}

// A change of the weighed batch's, or of a later one's, makes no difference to what was measured.
pub proof fn later_changes_dont_matter(
  tally: Tally,
  one: [Card],
  other: [Card],
  cards_row: Row,
  weighing: Weighing,
) {
  require fits(weighing, one, cards_row, tally.rows())
  require fits(weighing, other, cards_row, tally.rows())
  require every i in 0..=weighing.batch { one[i].grams == other[i].grams }
  require every i in 0..weighing.batch { one[i].change_at == other[i].change_at }
  claim measure(tally, one, cards_row, weighing) == measure(tally, other, cards_row, weighing)
}

// An earlier batch's change has been made if it's in one of the weighing's `rows`, or in the very
// next, which is row `rows` when they're counted from 0. This checks `is_made_by_weighing`, so it
// mustn't call that.
spec fn is_changed_by(card: Card, rows: Int) -> Bool { card.change_at is some(row) and row <= rows }

// The first batch and the first row to count. Nobody knows how much an early change put aside, so
// the count starts again there.
fn counted_from(cards: [Card], cards_row: Row, weighing: Weighing) -> (Int, Row) {
  for batch in reverse 0..weighing.batch {
    if cards[batch].change_at is some(row) and is_made_by_weighing(row, weighing.rows) {
      return (batch + 1, max(row, cards_row))
    }
  }

  (0, cards_row)
}

fn figure_for(grams: Int, knots: Int) -> Figure {
  if knots == 0 { return :no_knots }
  if grams < least_used { return :too_little_used }
  :per_knot(PerKnot.of(yarn.per_knot_from(grams, knots)) else return :out_of_range)
}
