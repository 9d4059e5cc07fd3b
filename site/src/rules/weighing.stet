// Weighing one color's batch at the loom.

import json { Json }
import ./forecast { Batch, Row }
import ./yarn { Grams, GramsLeft }

// A batch as the desk entered it. It keeps this weight, whatever the scales show later.
pub data Card { grams: Grams, change_at: Row? = none }
pub Card is Json

// `batch` was on the loom once `rows` were woven, with these grams left.
pub data Weighing { rows: Row, batch: Int, grams: GramsLeft }
pub Weighing is Json

// What has to stay true of a weighing, where the cards' weights are from after `weighed_at` rows.
pub spec fn fits(weighing: Weighing, cards: [Card], weighed_at: Int, woven: Int) -> Bool {
  weighed_at < weighing.rows <= woven
    and 0 <= weighing.batch < cards.size
    and weighing.grams <= cards[weighing.batch].grams
    and every later in weighing.batch..cards.size {
      if cards[later].change_at is some(row) { row + 1 > weighing.rows }
    }
}

// Why a weighing and another entry can't both stand.
pub type Clash =
  | not_woven(rows: Int)
  | too_early(rows: Int, weighed_at: Int)
  | too_heavy(batch: Int, left: Int, weight: Int)
  | changed(weighing: Weighing, batch: Int, row: Int)
  | removed(weighed: Int)
  | revived(weighed: Int)

// The batches that a color's forecast starts with. Those before the weighed one weren't weighed, so
// they have no wool to count.
pub fn batches_of(cards: [Card], weighing: Weighing?) -> List<Batch> {
  claim result.size == cards.size
  claim every i, card in cards {
    result[i].change_at == card.change_at
      and result[i].grams == match weighing {
        some(it) if i < it.batch => 0
        some(it) if i == it.batch => Int(it.grams)
        else => Int(card.grams)
      }
  }

  var batches = cards.map(card => Batch { grams: card.grams, change_at: card.change_at })
  if weighing is some(it) {
    for earlier in 0..it.batch { batches[earlier].grams = 0 }
    batches[it.batch].grams = it.grams
  }

  batches
}
