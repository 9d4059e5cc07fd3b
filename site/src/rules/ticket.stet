// The changes of batch that are still ahead of the weaver.

import ./outlook { Outlook }

// `batch` ends in `row`. If it's the color's last, there's no wool to go on with.
pub data Handover { row: Int, color: Int, batch: Int, is_planned: Bool, is_last: Bool }

pub fn ahead(outlooks: [Outlook], woven: Int) -> List<Handover> {
  var found = List<Handover>()
  for outlook in outlooks {
    stretches = outlook.forecast.stretches
    for batch, stretch in stretches {
      row = stretch.handover() else continue
      if row < woven { continue }
      is_planned = stretch.ending is :changed(_)
      found.push(Handover {
        row,
        color: outlook.color,
        batch,
        is_planned,
        is_last: batch + 1 == stretches.size,
      })
    }
  }

  // A planned change comes before its row's first knot.
  found.sort_by(it => (it.row, not it.is_planned))
  found
}
