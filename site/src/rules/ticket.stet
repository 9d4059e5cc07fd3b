// The changes of batch that are still ahead of the weaver.

import ./outlook { Outlook }
import ./stretch { Stretch, is_done_by }
import ./supply { is_off_the_loom }
import ./tally { Tally }

// `batch` ends in `row`, and `is_mid_row` if some of the row's knots of its color come first. The
// weaver goes on with the batch `next`, unless this `is_last` and the color has no such batch. Any
// batches between the two are put aside whole in the same row.
pub data TicketLine {
  row: Int,
  color: Int,
  batch: Int,
  next: Int,
  is_planned: Bool,
  is_mid_row: Bool,
  is_last: Bool,
}

pub fn ahead(outlooks: [Outlook], woven: Int) -> List<TicketLine> {
  require every color, outlook in outlooks { outlook.color == color }
  require every outlook in outlooks { outlook.supply.start_row <= woven }

  // It has every change that's still to come, and no other.
  claim every outlook in outlooks { has_every_change(result, outlook, woven) }
  claim every it in result {
    it.row >= woven and 0 <= it.color < outlooks.size and is_true_of(it, outlooks[it.color])
  }

  // The lines are in the order that the weaver meets them.
  claim every i in 1..result.size {
    (before, it) = (result[i - 1], result[i])
    before.row < it.row or (before.row == it.row and (it.is_mid_row or not before.is_mid_row))
  }

  // The harm would be to be told of a batch twice, or to go on with one that has been put aside.
  claim every later in 0..result.size {
    every earlier in 0..later {
      if result[earlier].color == result[later].color {
        result[earlier].batch < result[earlier].next <= result[later].batch
      }
    }
  }

  claim every it in result { not is_off_the_loom(outlooks[it.color].supply, it.batch) }

  // Or to do as a line says, and tie a knot from another batch than the forecast has.
  claim every it in result { brings_on_the_right_batch(it, outlooks[it.color]) }

  var found = List<TicketLine>()
  for color, outlook in outlooks {
    invariant every it in found { it.color < color }

    // A color's lines are in order already, so the stable sort keeps them so.
    invariant every later in 0..found.size {
      every earlier in 0..later {
        if found[earlier].color == found[later].color { precedes(found[earlier], found[later]) }
      }
    }

    // The colors that are done keep their lines.
    invariant every done in outlooks[..color] { has_every_change(found, done, woven) }

    lines = ahead_for(outlook, woven)
    found.extend(lines)
  }

  found.sort_by(it => (it.row, it.is_mid_row))
  found
}

// Each batch that runs out or is changed in a row that's still to be woven has a line for that row,
// unless it was off the loom by the start.
spec fn has_every_change(lines: [TicketLine], outlook: Outlook, woven: Int) -> Bool {
  every batch, stretch in outlook.forecast.stretches {
    if stretch.ending is :runs_out(row) | :changed(row)
        and row >= woven
        and not is_off_the_loom(outlook.supply, batch) {
      any it in lines {
        it.color == outlook.color and it.batch <= batch < it.next and it.row == row
      }
    }
  }
}

// What a line has to mean. Its row is the one in which the batch's knots stop, by when the earlier
// batches have ended. A planned change comes before any of that row's knots. The batches that it
// passes over are changed in that row, and tie nothing.
spec fn is_true_of(it: TicketLine, outlook: Outlook) -> Bool {
  stretches = outlook.forecast.stretches
  it.color == outlook.color
    and 0 <= it.batch < stretches.size
    and 0 <= it.row < outlook.tally.rows()
    and (stretches[it.batch].ending is :runs_out(row) | :changed(row) and row == it.row)
    and (every earlier in 0..it.batch { is_done_by(stretches[earlier], it.row) })
    and stops_in(stretches[it.batch], outlook.tally, it.row)
    and it.is_planned == (stretches[it.batch].ending is :changed(_))
    and it.is_mid_row == (stretches[it.batch].to > outlook.tally.before[it.row])
    and it.batch < it.next <= stretches.size
    and (every unused in it.batch + 1..it.next {
      stretches[unused].ending == :changed(it.row) and stretches[unused].knots() == 0
    })
    and it.is_last == (it.next == outlook.supply.batches.size)
}

// The batch that a line names takes over at that very knot, and isn't put aside in the same row.
spec fn brings_on_the_right_batch(it: TicketLine, outlook: Outlook) -> Bool {
  stretches = outlook.forecast.stretches
  0 <= it.batch < it.next <= stretches.size
    and if it.is_last {
      it.next == stretches.size and outlook.forecast.reach == stretches[it.batch].to
    } else {
      it.next < stretches.size
        and stretches[it.next].from == stretches[it.batch].to
        and stretches[it.next].ending != :changed(it.row)
    }
}

spec fn stops_in(stretch: Stretch, tally: Tally, row: Int) -> Bool {
  if stretch.ending is :changed(_) {
    stretch.to == tally.before[row]
  } else {
    tally.before[row] <= stretch.to < tally.before[row + 1]
  }
}

// The order of two lines for one color.
spec fn precedes(a: TicketLine, b: TicketLine) -> Bool {
  a.batch < a.next <= b.batch
    and (a.row < b.row or (a.row == b.row and (b.is_mid_row or not a.is_mid_row)))
}

fn ahead_for(outlook: Outlook, woven: Int) -> List<TicketLine> {
  require outlook.supply.start_row <= woven
  claim every it in result { it.row >= woven and is_true_of(it, outlook) }
  claim every it in result { not is_off_the_loom(outlook.supply, it.batch) }
  claim every it in result { brings_on_the_right_batch(it, outlook) }
  claim has_every_change(result, outlook, woven)
  claim every later in 0..result.size {
    every earlier in 0..later { precedes(result[earlier], result[later]) }
  }

  stretches = outlook.forecast.stretches
  first_in_use = outlook.supply.first_in_use()
  var found = List<TicketLine>(), next = first_in_use
  for batch, stretch in stretches {
    invariant first_in_use <= next <= stretches.size
    invariant every it in found {
      first_in_use <= it.batch < batch and it.next <= next and is_true_of(it, outlook)
    }

    // Each batch so far that's still to give way has its line.
    invariant every earlier in first_in_use..max(batch, next) {
      if stretches[earlier].own_end_row() is some(own) and own >= woven {
        any it in found { it.batch <= earlier < it.next and it.row == own }
      }
    }

    row = stretch.own_end_row() else continue
    if row < woven or batch < next { continue }
    next = next_after(stretches, batch, row)
    found.push(TicketLine {
      row,
      color: outlook.color,
      batch,
      next,
      is_planned: stretch.ending is :changed(_),
      is_mid_row: stretch.to > outlook.tally.before[row],
      is_last: next == stretches.size,
    })
  }

  found
}

// The first later batch that isn't put aside in this row. It's past the end if there's none.
fn next_after(stretches: [Stretch], batch: Int, row: Int) -> Int {
  var next = batch + 1
  while next < stretches.size and stretches[next].ending == :changed(row) { next += 1 }
  next
}
