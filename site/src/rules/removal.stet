// Whether a batch can be removed without letting one that has ended tie more knots.

import ./forecast { Forecast, predict }
import ./supply { Supply, is_replaced }
import ./tally { Tally }

// An ended batch that has to be removed before this one is, and that can be unless it's the weighed
// one.
pub fn in_the_way(tally: Tally, supply: Supply, batch: Int) -> Int? {
  require supply.woven <= tally.rows() and 0 <= batch < supply.batches.size
  require not supply.is_before_weighed(batch) and supply.weighed_batch != batch
  spec now = predict(tally, supply)
  claim (result is none) == revives_none(now, predict(tally, without(supply, batch)), batch)

  // The harm would be to be told to remove a batch that's in use, or to be refused that too.
  claim if result is some(first) {
    0 <= first < supply.batches.size
      and not is_replaced(supply, first)
      and now.stretches[first].ending is :ended_before_start | :ended_by_later_change(_)
      and (supply.weighed_batch == first
        or revives_none(now, predict(tally, without(supply, first)), first))
  }

  // Removing an ended batch only gives knots to those after it, so this comes to an end.
  var found = try revived_by(tally, supply, batch)
  while supply.weighed_batch != found and revived_by(tally, supply, found) is some(later) {
    found = later
  }

  found
}

// The first ended batch that would tie more knots without this one.
fn revived_by(tally: Tally, supply: Supply, removed: Int) -> Int? {
  now = predict(tally, supply)
  for i, stretch in predict(tally, without(supply, removed)).stretches {
    batch = if i < removed { i } else { i + 1 }
    before = now.stretches[batch]
    if before.has_ended() and stretch.knots() > before.knots() { return batch }
  }

  none
}

pub fn without(take supply: Supply, batch: Int) -> Supply {
  claim result == Supply { ..old supply, batches: result.batches }
  claim result.batches == (old supply.batches).without(batch)

  _ = supply.batches.remove(batch)
  supply
}

// No batch that had ended ties more knots `after` the one at `removed` has gone.
pub spec fn revives_none(now: Forecast, after: Forecast, removed: Int) -> Bool {
  every i, stretch in after.stretches {
    before = now.stretches[if i < removed { i } else { i + 1 }]
    if before.ending is :ended_before_start | :ended_by_later_change(_) {
      stretch.to - stretch.from <= before.to - before.from
    }
  }
}
