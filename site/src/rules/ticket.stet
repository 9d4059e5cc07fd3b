// The changes of batch that are still ahead of the weaver.

import ./forecast { Stretch, is_done_by, is_off_the_loom, reach_before }
import ./outlook { Outlook }
import ./tally { Tally }

part proofs/ticket

// `batch` ends in `row`, and `is_mid_row` if some of the row's knots of its color come first. If
// it's the color's last, there's no wool to go on with.
pub data Handover {
  row: Int,
  color: Int,
  batch: Int,
  is_planned: Bool,
  is_mid_row: Bool,
  is_last: Bool,
}

pub fn ahead(outlooks: [Outlook], woven: Int) -> List<Handover> {
  require every color, outlook in outlooks { outlook.color == color }

  // It has every change that's still to come, and no other.
  claim every outlook in outlooks { has_every_change(result, outlook, woven) }
  claim every it in result {
    it.row >= woven and 0 <= it.color < outlooks.size and is_true_of(it, outlooks[it.color])
  }

  // The lines are in the order that the weaver meets them.
  claim every i in 1..result.size {
    (before, it) = (result[i - 1], result[i])
    before.row < it.row or (before.row == it.row and (it.is_mid_row or not before.is_mid_row))
  }

  // The harm would be to be told of a batch twice, or to go on with one that has been put aside.
  claim every later in 0..result.size {
    every earlier in 0..later {
      if result[earlier].color == result[later].color {
        result[earlier].batch < result[later].batch
      }
    }
  }

  claim every it in result {
    supply = outlooks[it.color].supply
    if supply.weighed_at <= woven { not is_off_the_loom(supply, it.batch) }
  }

  var found = List<Handover>()
  for color, outlook in outlooks {
    invariant every it in found { it.color < color }
    invariant every later in 0..found.size {
      every earlier in 0..later {
        if found[earlier].color == found[later].color { precedes(found[earlier], found[later]) }
      }
    }

    // The colors that are done keep their lines.
    invariant every done in outlooks[..color] { has_every_change(found, done, woven) }

    lines = ahead_for(outlook, woven)
    found.extend(lines)
    proof more_lines(lines, found, outlook, woven)
  }

  spec unsorted = found
  found.sort_by(it => (it.row, it.is_mid_row))
  prove every outlook in outlooks { has_every_change(found, outlook, woven) } by {
    more_lines(unsorted, found, outlook, woven)
  }

  found
}

// Each batch that gives way in a row that's still to be woven has a line for that row. So each one
// that runs out or is changed in such a row has a line.
spec fn has_every_change(lines: [Handover], outlook: Outlook, woven: Int) -> Bool {
  stretches = outlook.forecast.stretches
  every batch, stretch in stretches {
    (every row in woven..outlook.tally.rows() {
      if gives_way_in(stretches, batch, row) {
        any it in lines {
          it.color == outlook.color and it.batch == batch and it.row == row
        }
      }
    })
      and if stretch.ending is :runs_out(own_row) | :changed(own_row) and own_row >= woven {
        any it in lines { it.color == outlook.color and it.batch == batch }
      }
  }
}

// A batch gives way in the first row by which it and all those before it have come to their ends.
spec fn gives_way_in(stretches: [Stretch], batch: Int, row: Int) -> Bool {
  stretches[batch].ending is :runs_out(_) | :changed(_)
    and (every i in 0..=batch { is_done_by(stretches[i], row) })
    and (any i in 0..=batch { not is_done_by(stretches[i], row - 1) })
}

// What a line has to mean. Its row is the one in which the batch's knots stop, and a planned change
// comes before any of that row's knots.
spec fn is_true_of(it: Handover, outlook: Outlook) -> Bool {
  stretches = outlook.forecast.stretches
  it.color == outlook.color
    and 0 <= it.batch < stretches.size
    and 0 <= it.row < outlook.tally.rows()
    and gives_way_in(stretches, it.batch, it.row)
    and (is_off_the_loom(outlook.supply, it.batch)
      or stops_in(stretches[it.batch], outlook.tally, it.row))
    and it.is_planned == (stretches[it.batch].ending is :changed(_))
    and it.is_mid_row == (stretches[it.batch].to > outlook.tally.before[it.row])
    and it.is_last == (it.batch == outlook.supply.batches.size - 1)
}

spec fn stops_in(stretch: Stretch, tally: Tally, row: Int) -> Bool {
  if stretch.ending is :changed(_) {
    stretch.to == tally.before[row]
  } else {
    tally.before[row] <= stretch.to < tally.before[row + 1]
  }
}

fn ahead_for(outlook: Outlook, woven: Int) -> List<Handover> {
  claim every it in result { it.row >= woven and is_true_of(it, outlook) }
  claim every it in result {
    if is_off_the_loom(outlook.supply, it.batch) { it.row < outlook.supply.weighed_at }
  }

  claim has_every_change(result, outlook, woven)
  claim every later in 0..result.size {
    every earlier in 0..later { precedes(result[earlier], result[later]) }
  }

  stretches = outlook.forecast.stretches
  var found = List<Handover>(), row = 0
  for batch, stretch in stretches {
    // `row` is where the batch before this one gave way.
    invariant is_latest_end(outlook, batch, row)
    invariant every it in found {
      it.row >= woven
        and is_true_of(it, outlook)
        and it.batch < batch
        and it.row <= row
        and stretches[it.batch].to <= reach_before(outlook.forecast, batch)
        and if is_off_the_loom(outlook.supply, it.batch) { it.row < outlook.supply.weighed_at }
    }

    // Each batch so far that's still to give way has its line.
    invariant every earlier in 0..batch {
      every at in woven..outlook.tally.rows() {
        if gives_way_in(stretches, earlier, at) {
          any it in found { it.batch == earlier and it.row == at }
        }
      }
    }

    // So has each one whose own row is still to be woven.
    invariant every earlier in 0..batch {
      if stretches[earlier].ending is :runs_out(own) | :changed(own) and own >= woven {
        any it in found { it.batch == earlier }
      }
    }

    proof next_batch(outlook, batch, row)
    own_row = stretch.handover() else continue

    // Where a color has no knots, a change can be planned for a batch that isn't on the loom yet.
    // It waits for the line that brings that batch on.
    row = max(row, own_row)
    if row < woven { continue }
    found.push(Handover {
      row,
      color: outlook.color,
      batch,
      is_planned: stretch.ending is :changed(_),
      is_mid_row: stretch.to > outlook.tally.before[row],
      is_last: batch + 1 == stretches.size,
    })
  }

  found
}
