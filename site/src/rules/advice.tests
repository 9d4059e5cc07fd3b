import ./samples { supply_of, tally_of }
import ./seam { Grade }

fn dense(rows: Int) -> List<Int> { List.filled(rows, 10) }
fn empty(rows: Int) -> List<Int> { List.filled(rows, 0) }

// Red is absent from rows 10..18, and has one knot a row in 30..36. It has 466 knots, and a batch
// of 300 runs out in row 43.
fn striped() -> Tally {
  tally_of(dense(10) + empty(8) + dense(12) + List.filled(6, 1) + dense(24))
}

fn rows_for(supply: Supply, woven: Int = 0, look_back: Int = 100, batch: Int = 0) -> List<Int> {
  suggest(striped(), Supply { ..supply, woven }, Question { batch, look_back })
    .map(it => Int(it.row))
}

test "the sparsest row comes first, and then one that wastes less" {
  found = suggest(striped(), supply_of([300, 900]), Question { batch: 0, look_back: 100 })
  expect found == [
    Suggestion {
      row: 15,
      seam: Seam { of_color: 0, knots: 60 },
      spare_knots: 200,
      put_aside: 200,
      shortfall: 0,
      brings_back: [],
    },
    Suggestion {
      row: 33,
      seam: Seam { of_color: 6, knots: 60 },
      spare_knots: 77,
      put_aside: 77,
      shortfall: 0,
      brings_back: [],
    },
  ]
  expect found.map(it => it.seam.grade()) == [:hidden, :faint]
}

test "there are at most three suggestions, each the sparsest that's far enough after the last" {
  // The gaps have 0, 1, 2, 3 and 4 knots, and their middles are 8, 12, 12 and 12 rows apart.
  gaps = [(2, 0), (2, 1), (6, 2), (6, 3), (6, 4)]
  tally = tally_of(gaps.flat_map(((lead, knots)) => dense(lead) + [knots] + empty(5)) + dense(9))
  found = suggest(tally, supply_of([300, 900]), Question { batch: 0, look_back: 100 })
  expect found.map(it => Int(it.row)) == [5, 25, 37]
}

test "the next row to weave can be suggested, but not the last one woven" {
  expect rows_for(supply_of([300, 900]), woven: 33) == [33]
  expect rows_for(supply_of([300, 900]), woven: 34) == [34]
  expect rows_for(supply_of([300, 900]), woven: 43) == [43]
  expect rows_for(supply_of([300, 900]), woven: 44) == []
}

test "the search goes back no further than it's asked to" {
  expect rows_for(supply_of([300, 900]), look_back: 28) == [15, 33]
  expect rows_for(supply_of([300, 900]), look_back: 10) == [33]
  expect rows_for(supply_of([300, 900]), look_back: 0) == [43]
}

test "a change is only suggested if there's the wool to spare for it" {
  expect rows_for(supply_of([300, 366])) == [15, 33]
  expect rows_for(supply_of([300, 243])) == [33]
  expect rows_for(supply_of([300, 166])) == []
}

test "a color that's short anyway is told what each change adds" {
  found = suggest(striped(), supply_of([300]), Question { batch: 0, look_back: 100 })
  expect found.map(it => it.shortfall) == [366, 243]
}

test "a later batch puts aside what's left of its own wool, rounded down" {
  // The batches tie 142 and 157 knots. By row 33 the second has tied 81, which take 56.7 g.
  supply = Supply { ..supply_of([100, 110]), per_knot: 700 }
  found = suggest(striped(), supply, Question { batch: 1, look_back: 100 })
  expect found.map(it => (Int(it.row), it.put_aside, it.shortfall)) == [(33, 53, 171)]
}

test "a change that's planned for a later batch stays within its reach" {
  expect rows_for(with_change(supply_of([300, 150, 900]), 1, 50)) == [33]
}

test "each batch keeps its own planned change, though another has one at the same row" {
  planned = with_change(supply_of([300, 150, 200, 900]), 1, 50)
  expect rows_for(with_change(planned, 2, 50)) == [33]
}

test "a suggestion lists every ignored change that it brings back, but not the one it replaces" {
  var supply = supply_of([300, 50, 40])
  for batch, row in [59, 33, 38] { supply = with_change(supply, batch, row) }
  found = suggest(striped(), supply, Question { batch: 0, look_back: 10 })
  expect found.map(it => it.brings_back) == [
    [Revival { batch: 1, row: 33, put_aside: 50 }, Revival { batch: 2, row: 38, put_aside: 17 }],
  ]
}

test "a batch isn't changed before it has begun" {
  expect rows_for(supply_of([150, 150, 900]), batch: 1) == [33]
}

test "a batch that finishes, or has its change planned, needs no advice" {
  expect rows_for(supply_of([466])) == []
  expect rows_for(with_change(supply_of([300, 900]), 0, 20)) == []
}

test "a row isn't sparser just because the carpet ends close to it" {
  // Row 7 has 6 of 60 knots close to it, and the last row has 5 of 40.
  tally = tally_of(dense(4) + List.filled(6, 1) + dense(4) + [1, 1, 1, 2])
  found = suggest(tally, supply_of([90, 900]), Question { batch: 0, look_back: 100 })
  expect found.map(it => (Int(it.row), it.seam.grade())) == [(7, Grade.faint)]
}

test "a color that's dense throughout isn't changed in the first row, to waste its whole batch" {
  question = Question { batch: 0, look_back: 100 }
  found = suggest(tally_of(dense(20)), supply_of([105, 900]), question)
  expect found.map(it => Int(it.row)) == [10]
}

test "only the rows that exist are close to a change at either end" {
  expect Seam.at(striped(), 1) == Seam { of_color: 40, knots: 40 }
  expect Seam.at(striped(), 59) == Seam { of_color: 40, knots: 40 }
  expect Seam { of_color: 7, knots: 60 }.grade() == :visible
}
