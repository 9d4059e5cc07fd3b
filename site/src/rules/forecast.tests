import ./chart { Row }
import ./samples { supply_of, tally_of }
import ./yarn { Grams }

fn endings(forecast: Forecast) -> List<Ending> { forecast.stretches.map(it => it.ending) }

test "each batch ends in the row where its wool does" {
  forecast = predict(tally_of([4, 4, 0, 4, 4]), supply_of([5, 4, 20, 3]))
  expect endings(forecast) == [:runs_out(1), :runs_out(3), :finishes, :unused]
  expect forecast.stretches.map(it => it.knots()) == [5, 4, 7, 0]
  expect [4, 5, 15, 16].map(knot => forecast.batch_of(knot)) == [some(0), some(1), some(2), none]
  expect forecast.shortfall == 0
}

test "just enough wool finishes the carpet, and a gram less doesn't" {
  tally = tally_of([4, 4, 0])
  expect predict(tally, supply_of([8])).dry_row(tally) is none
  short = predict(tally, supply_of([7]))
  expect (short.shortfall, short.dry_row(tally)) == (1, some(1))
}

test "a color with no wool is short of all that it needs, which may be nothing" {
  expect predict(tally_of([0, 4, 3]), supply_of([])).shortfall == 7
  expect predict(tally_of([0, 0]), supply_of([])).shortfall == 0
}

test "scraps too short for a knot don't add up across batches" {
  supply = Supply { ..supply_of([1, 1]), per_knot: 600 }
  expect predict(tally_of([3]), supply).shortfall == 1
}

test "wool that was weighed part of the way isn't charged for the rows before" {
  supply = Supply { ..supply_of([5]), start_row: 2, woven: 2 }
  forecast = predict(tally_of([9, 9, 4, 4]), supply)
  expect (endings(forecast), forecast.shortfall) == ([:runs_out(3)], 3)
}

test "an early change puts the rest of its batch aside" {
  var supply = supply_of([7, 9])
  supply.batches[0].change_at = 1
  forecast = predict(tally_of([4, 4, 4, 4]), supply)
  expect (endings(forecast), forecast.shortfall) == ([:changed(1), :runs_out(3)], 3)
}

test "a change that the batch can't reach is ignored" {
  var supply = supply_of([5, 5, 9])
  supply.batches[1].change_at = each(0, 3, 4, 900)
  expect endings(predict(tally_of([4, 4, 4, 4]), supply)) == [:runs_out(1), :runs_out(2), :finishes]
}

test "a change before the start has been made, though no knots of its color are left" {
  supply = Supply {
    batches: [Batch { grams: 3 }, Batch { grams: 5, change_at: 1 }],
    per_knot: 1000,
    start_row: 2,
    woven: 2,
  }

  forecast = predict(tally_of([4, 4, 0]), supply)
  expect (endings(forecast), forecast.shortfall) == ([:ended_before_start, :changed(1)], 0)
}

test "a batch ends at the earliest woven change that follows it, unless it has given way" {
  tally = tally_of([4, 0, 4, 4, 4])
  cases: List<(Grams, Row?, Row, Ending)> = [
    (9, none, 2, :ended_by_later_change(2)),
    (9, some(1), 2, :changed(1)),
    (9, some(2), 2, :changed(2)),
    (9, some(3), 2, :ended_by_later_change(2)),
    (3, none, 2, :runs_out(0)),
    (4, none, 2, :runs_out(2)),
    (4, none, 1, :ended_by_later_change(1)),
  ]
  for (grams, own, later, ending) in cases {
    batches: List<Batch> = [
      Batch { grams, change_at: own },
      Batch { grams: 9, change_at: 3 },
      Batch { grams: 9, change_at: later },
    ]

    forecast = predict(tally, Supply { batches, per_knot: 1000, woven: 4 })
    expect endings(forecast) == [ending, :ended_by_later_change(later), :changed(later)]
    expect forecast.shortfall == 12
  }
}

type Count = Int where 0 <= it <= 10
type Weight = Int where 1 <= it <= 12

// The rows are few, so that changes often fall on either side of the start.
type Counts = List<Count> where 1 <= it.size <= 8
type NearRow = Int where 0 <= it <= 8
data Entry { grams: Weight, change_at: NearRow? }

data Weighed { batch: NearRow, grams: Count }

fn batches_of(entries: [Entry]) -> List<Batch> {
  entries.map(it => Batch { grams: it.grams, change_at: it.change_at.map(row => Row(row)) })
}

test "matches weaving one knot at a time" (
  first: Count,
  rest: List<Count>,
  entries: List<Entry>,
  start: NearRow,
  woven_since: NearRow,
  weighed: Weighed?,
) {
  counts = [Int(first)] + rest.map(count => Int(count))
  start_row = Row(min(start, counts.size))
  woven = Row(min(start + woven_since, counts.size))

  // How each batch came off the loom. The one in use is the first that hasn't.
  var done = List<Ending>()
  for i, entry in entries {
    if entry.change_at is some(row) and row + 1 <= start_row {
      while done.size < i { done.push(:ended_before_start) }
      done.push(:changed(row))
    }
  }

  // If one batch was weighed by itself, those before it are off the loom too. A change of theirs
  // at the very next row has been made.
  var batches = batches_of(entries), weighed_batch: Int? = none
  if weighed is some(it) and done.size < entries.size {
    batch = done.size + it.batch % (entries.size - done.size)
    while done.size < batch { done.push(:ended_before_start) }
    for earlier in 0..batch {
      if entries[earlier].change_at == start_row { done[earlier] = :changed(start_row) }
    }

    (batches[batch].grams, weighed_batch) = (it.grams, some(batch))
  }

  var milligrams = batches.map(it => it.grams * 1000), untied = 0
  for row in start_row..counts.size {
    // A change is made before the row's first knot, if the color has any left to tie.
    for knot in 0..max(counts[row], 1) {
      can_change = knot == 0 and counts[row..].sum() > 0
      while entries.get(done.size) is some(entry) {
        if can_change and entry.change_at == row {
          done.push(:changed(row))
        } else if counts[row] > 0 and milligrams[done.size] < 700 {
          done.push(:runs_out(row))
        } else if can_change
            and row < woven
            and entries[done.size..].any(it => it.change_at == row) {
          done.push(:ended_by_later_change(row))
        } else {
          break
        }
      }

      if counts[row] == 0 { break }
      if done.size < entries.size { milligrams[done.size] -= 700 } else { untied += 1 }
    }
  }

  supply = Supply { batches, per_knot: 700, start_row, woven, weighed_batch }
  forecast = predict(tally_of(counts), supply)
  expect endings(forecast).filter(it => it is not :finishes | :unused) == done
  expect forecast.shortfall == (untied * 700 + 999) / 1000
}

test "weighing what's left leaves the answer the same" (counts: Counts, entries: List<Entry>) {
  tally = tally_of(counts.map(count => Int(count)))
  batches = batches_of(entries)
  before = predict(tally, Supply { batches, per_knot: 1000 })
  for start_row in 0..=tally.rows() {
    tied = tally.before[start_row]
    if tied > before.reach { break }

    // A batch that's used up is removed, unless it was changed. Just the changes that were kept
    // are recorded.
    var left = List<Batch>()
    for i, stretch in before.stretches {
      grams = batches[i].grams - (tied.clamp(stretch.from, stretch.to) - stretch.from)
      change_at = if stretch.ending is :changed(row) { some(Row(row)) } else { none }
      if grams > 0 or change_at is not none { left.push(Batch { grams: max(grams, 1), change_at }) }
    }

    after = predict(tally, Supply { batches: left, per_knot: 1000, start_row, woven: start_row })

    expect (after.shortfall, after.dry_row(tally)) == (before.shortfall, before.dry_row(tally))
  }
}
