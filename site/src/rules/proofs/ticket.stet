// What the loops in ticket.stet keep true.

part of ticket

// The order of two lines for one color.
spec fn precedes(a: Handover, b: Handover) -> Bool {
  a.batch < b.batch and (a.row < b.row or (a.row == b.row and (b.is_mid_row or not a.is_mid_row)))
}

// `row` is the latest in which any of the first `count` batches ends, or 0 if none does.
spec fn is_latest_end(outlook: Outlook, count: Int, row: Int) -> Bool {
  stretches = outlook.forecast.stretches
  reach = reach_before(outlook.forecast, count)
  has_finished =
    count > 0 and not is_off_the_loom(outlook.supply, count - 1) and reach == outlook.tally.total()
  0 <= row < outlook.tally.rows()
    and outlook.tally.before[row] <= reach
    and (has_finished or every i in 0..count { is_done_by(stretches[i], row) })
    and (row == 0 or any i in 0..count { not is_done_by(stretches[i], row - 1) })
    and (if count < stretches.size and is_off_the_loom(outlook.supply, count) {
      row < outlook.supply.weighed_at
    })
}

// One step of the loop in `ahead_for`.
proof fn next_batch(outlook: Outlook, batch: Int, row: Int) {
  require 0 <= batch < outlook.forecast.stretches.size and is_latest_end(outlook, batch, row)

  spec stretches = outlook.forecast.stretches
  claim if stretches[batch].handover() is none { is_latest_end(outlook, batch + 1, row) }
  claim if stretches[batch].handover() is some(own_row) {
    due = max(row, own_row)
    is_latest_end(outlook, batch + 1, due)
      and gives_way_in(stretches, batch, due)
      and (every other: Int {
        if gives_way_in(stretches, batch, other) { other == due }
      })
      and if is_off_the_loom(outlook.supply, batch) {
        due < outlook.supply.weighed_at
      } else {
        stops_in(stretches[batch], outlook.tally, due)
      }
  }
}

proof fn more_lines(few: [Handover], many: [Handover], outlook: Outlook, woven: Int) {
  require has_every_change(few, outlook, woven) and every it in few { many.has(it) }
  claim has_every_change(many, outlook, woven)
}
