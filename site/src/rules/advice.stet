// Suggesting an earlier row at which to change batch, so that the change shows less.

import ./chart { Row }
import ./forecast { Forecast, predict }
import ./forecast_lemmas { later_batches_dont_matter }
import ./seam { Seam, color_near, knots_near }
import ./stretch { Stretch, none_ends_after }
import ./supply { Supply, is_off_the_loom, with_change }
import ./tally { Tally }
import ./yarn

const most_suggestions = 3

// Rows that are closer together than this are much the same suggestion.
const least_rows_apart = 12

// Where to change `batch`. The search goes back `look_back` rows from where the batch runs out.
pub data Question { batch: Int, look_back: Row }

// The next batch would start `row`. That puts aside the wool for `spare_knots`, which weighs
// `put_aside` grams, and leaves the color with this `shortfall`.
pub data Suggestion {
  row: Row,
  seam: Seam,
  spare_knots: Int,
  put_aside: Int,
  shortfall: Int,
  brings_back: List<Revival>,
}

// Another batch's change, which is ignored now, would be kept and would put these grams aside.
pub data Revival { key batch: Int, row: Int, put_aside: Int }

// The first suggestion shows least. Any others are sparse too, and each puts less wool aside than
// the one before.
pub fn suggest(tally: Tally, supply: Supply, question: Question) -> List<Suggestion> {
  require supply.woven <= tally.rows()
  require 0 <= question.batch < supply.batches.size
  spec now = predict(tally, supply)
  spec stretch = now.stretches[question.batch]

  // A change is never in a row that's woven, or after the row where the batch runs out.
  claim every it in result { it.row >= supply.woven }
  claim every it in result { stretch.ending is :runs_out(last) and it.row <= last }

  // The harm would be to be told to change a batch while an earlier one is still on the loom.
  claim every it in result { none_ends_after(now.stretches[..question.batch], it.row) }

  // The harm would be to follow one, and have the batch give out first or the carpet go unfinished.
  claim every it in result { tally.before[it.row] <= stretch.limit }
  claim every it in result {
    if now.shortfall == 0 {
      predict(tally, with_change(supply, question.batch, it.row)).shortfall == 0
    }
  }

  // Each could be used. No row that could be used has a smaller share of the color close to it than
  // the first does, and no later one has the same share.
  claim every it in result { is_usable(tally, supply, question, it.row) }
  claim every row in 0..tally.rows() {
    if is_usable(tally, supply, question, row) {
      result.size > 0 and beats(result[0], row, color_near(tally, row), knots_near(tally, row))
    }
  }

  // The harm would be to be told that no row is sparse enough, when there's one that is.
  claim every row in 0..tally.rows() {
    if is_usable(tally, supply, question, row) and is_sparse(tally, row) {
      result.size > 0 and result[0].seam.grade() != :visible
    }
  }

  claim every it in result {
    it.seam.of_color == color_near(tally, it.row) and it.seam.knots == knots_near(tally, it.row)
  }

  claim every it in result { is_priced(it, tally, supply, question.batch) }

  // The harm would be to plan one, and find that it costs something other than it said.
  claim every it in result { comes_true(it, tally, supply, question.batch) }

  // Up to two others are sparse too. Each is 12 rows or more after the one before, and puts less
  // wool aside.
  claim result.size <= 3
  claim every i in 1..result.size {
    result[i].seam.grade() != :visible
      and result[i].row >= result[i - 1].row + 12
      and result[i].spare_knots < result[i - 1].spare_knots
  }

  picked = shortlist(candidates(tally, supply, question))

  // A row that beats a sparse one is sparse too.
  prove every row in 0..tally.rows() {
    if is_usable(tally, supply, question, row) and is_sparse(tally, row) {
      picked.size > 0 and picked[0].seam.of_color * 10 <= picked[0].seam.knots
    }
  } by {
    stays_sparse(picked[0].seam, Seam.at(tally, row))
  }

  picked
}

// Why a batch can't be changed at a sparse row: there's none, or a change at the latest of them
// would leave the color short, or would undo a change that's planned.
pub type Obstacle = no_sparse_row | too_little_wool(row: Row, shortfall: Int) | later_plan(row: Row)

pub fn obstacle(tally: Tally, supply: Supply, question: Question) -> Obstacle? {
  require supply.woven <= tally.rows()
  require 0 <= question.batch < supply.batches.size
  spec now = predict(tally, supply)

  // The harm would be to put up with a stripe, when more wool or another plan would hide it.
  claim (result == some(:no_sparse_row))
    == (now.stretches[question.batch].ending is :runs_out(_) and every row in 0..tally.rows() {
      not (is_within_reach(tally, supply, question, row) and is_sparse(tally, row))
    })

  // Or to be given a reason that isn't so.
  claim if result is some(:too_little_wool(row, _) | :later_plan(row)) {
    is_within_reach(tally, supply, question, row) and is_sparse(tally, row)
  }

  claim if result is some(:too_little_wool(row, shortfall)) {
    now.shortfall == 0 < shortfall
      and shortfall == predict(tally, with_change(supply, question.batch, row)).shortfall
  }

  claim if result is some(:later_plan(row)) {
    not plans_hold(now, predict(tally, with_change(supply, question.batch, row)))
  }

  // A batch that runs out has either a sparse row to use, or a reason.
  claim if result is none and now.stretches[question.batch].ending is :runs_out(_) {
    any row in 0..tally.rows() {
      is_usable(tally, supply, question, row) and is_sparse(tally, row)
    }
  }

  forecast = predict(tally, supply)
  stretch = forecast.stretches[question.batch]
  :runs_out(last) = stretch.ending else return none
  for row in reverse question.first_row(supply, stretch, last)..=last {
    if tally.before[row] < stretch.from or Seam.at(tally, row).grade() == :visible { continue }
    after = predict(tally, with_change(supply, question.batch, row))
    if not keeps_plans(forecast, after) { return :later_plan(row) }
    if forecast.shortfall == 0 < after.shortfall { return :too_little_wool(row, after.shortfall) }
    return none
  }

  :no_sparse_row
}

// Whether the batch could be changed at this row, however much that would show. This checks
// `candidates` and `is_harmless`, so it mustn't call them.
spec fn is_usable(tally: Tally, supply: Supply, question: Question, row: Row) -> Bool {
  now = predict(tally, supply)
  after = predict(tally, with_change(supply, question.batch, row))
  makes_it_short = now.shortfall == 0 and after.shortfall > 0
  is_within_reach(tally, supply, question, row) and not makes_it_short and plans_hold(now, after)
}

// The row isn't woven, is within the look-back, and is one that the batch is on the loom for.
spec fn is_within_reach(tally: Tally, supply: Supply, question: Question, row: Int) -> Bool {
  now = predict(tally, supply)
  stretch = now.stretches[question.batch]
  stretch.ending is :runs_out(last)
    and supply.woven <= row <= last
    and last - row <= question.look_back
    and none_ends_after(now.stretches[..question.batch], row)
    and stretch.from <= tally.before[row]
}

pub spec fn plans_hold(now: Forecast, after: Forecast) -> Bool {
  every i, it in now.stretches {
    if it.ending is :changed(_) { after.stretches[i].ending == it.ending }
  }
}

spec fn is_sparse(tally: Tally, row: Int) -> Bool {
  color_near(tally, row) * 10 <= knots_near(tally, row)
}

// It puts aside what's left of the batch once that has tied its knots of the rows before. Its
// shortfall is the color's, with the change made.
spec fn is_priced(it: Suggestion, tally: Tally, supply: Supply, batch: Int) -> Bool {
  stretch = predict(tally, supply).stretches[batch]
  grams = supply.batches[batch].grams
  it.spare_knots == stretch.limit - tally.before[it.row]
    and it.put_aside
      == yarn.on_the_scales(grams, tally.before[it.row] - stretch.from, supply.per_knot)
    and 0 <= it.put_aside <= grams
    and it.shortfall == predict(tally, with_change(supply, batch, it.row)).shortfall
}

// Once it's planned, the batch is changed at its row, both of its figures are the forecast's, and
// it has brought back just the changes that it said it would.
spec fn comes_true(it: Suggestion, tally: Tally, supply: Supply, batch: Int) -> Bool {
  after = predict(tally, with_change(supply, batch, it.row))
  Stretch { from, to, ending, .. } = after.stretches[batch]
  ending == :changed(it.row)
    and it.put_aside == yarn.on_the_scales(supply.batches[batch].grams, to - from, supply.per_knot)
    and it.shortfall == after.shortfall
    and lists_revivals(it.brings_back, supply, predict(tally, supply), after, batch)
}

// Just the other batches that are changed `after` the plan, and aren't `now`, are listed in order.
spec fn lists_revivals(
  listed: [Revival],
  supply: Supply,
  now: Forecast,
  after: Forecast,
  batch: Int,
) -> Bool {
  (every other, stretch in after.stretches {
    if other != batch
        and stretch.ending is :changed(_)
        and now.stretches[other].ending is not :changed(_) {
      any it in listed { it.batch == other }
    }
  })
    and (every i in 1..listed.size { listed[i - 1].batch < listed[i].batch })
    and every it in listed {
      0 <= it.batch < after.stretches.size
        and it.batch != batch
        and now.stretches[it.batch].ending is not :changed(_)
        and after.stretches[it.batch].ending == :changed(it.row)
        and it.put_aside == yarn.on_the_scales(
          supply.batches[it.batch].grams,
          after.stretches[it.batch].to - after.stretches[it.batch].from,
          supply.per_knot,
        )
    }
}

// Whether `first` is at least as good as a row that has `of_color` among the `knots` close to it.
spec fn beats(first: Suggestion, row: Int, of_color: Int, knots: Int) -> Bool {
  (mine, theirs) = (first.seam.of_color * knots, of_color * first.seam.knots)
  mine < theirs or (mine == theirs and first.row >= row)
}

proof fn stays_sparse(best: Seam, other: Seam) {
  require best.knots > 0 and other.knots > 0 and other.of_color * 10 <= other.knots
  require best.of_color * other.knots <= other.of_color * best.knots
  claim best.of_color * 10 <= best.knots
}

// A change in a row that's still to be woven leaves its batch where it began, and is kept if the
// batch is on the loom by then.
proof fn change_is_kept(tally: Tally, supply: Supply, batch: Int, row: Row) {
  require supply.woven <= row < tally.rows() and 0 <= batch < supply.batches.size

  spec now = predict(tally, supply).stretches[batch]
  spec after = predict(tally, with_change(supply, batch, row)).stretches[batch]

  require now.ending is :runs_out(last) and row <= last

  claim after.from == now.from
  claim (after.ending is :changed(_)) == (now.comes_on <= row and now.from <= tally.before[row])

  changed = with_change(supply, batch, row)
  prove not is_off_the_loom(supply, batch)
  prove every i in 0..=batch { is_off_the_loom(supply, i) == is_off_the_loom(changed, i) }
  prove every i in 0..=batch { supply.cut_off(tally, i) == changed.cut_off(tally, i) }
  later_batches_dont_matter(tally, supply, changed, batch)
  prove after.from == now.from and after.comes_on == now.comes_on
  prove after.limit == now.limit
}

fn candidates(tally: Tally, supply: Supply, question: Question) -> List<Suggestion> {
  proved require supply.woven <= tally.rows()
  proved require 0 <= question.batch < supply.batches.size
  claim every it in result {
    it.row < tally.rows()
      and is_usable(tally, supply, question, it.row)
      and it.seam == Seam.at(tally, it.row)
      and is_priced(it, tally, supply, question.batch)
      and comes_true(it, tally, supply, question.batch)
  }

  claim every row in 0..tally.rows() {
    if is_usable(tally, supply, question, row) {
      any it in result { it.row == row }
    }
  }

  now = predict(tally, supply)
  stretch = now.stretches[question.batch]
  :runs_out(last) = stretch.ending else return []
  grams = supply.batches[question.batch].grams

  var found = List<Suggestion>()
  for row in question.first_row(supply, stretch, last)..=last {
    // No usable row has been passed over.
    invariant every earlier in 0..row {
      if is_usable(tally, supply, question, earlier) {
        any it in found { it.row == earlier }
      }
    }

    after = predict(tally, with_change(supply, question.batch, row))
    proof change_is_kept(tally, supply, question.batch, row)
    prove is_harmless(now, after, question.batch) == is_usable(tally, supply, question, row)
    if not is_harmless(now, after, question.batch) { continue }
    tied = tally.before[row]
    suggestion = Suggestion {
      row,
      seam: Seam.at(tally, row),
      spare_knots: stretch.limit - tied,
      put_aside: yarn.grams_left(grams, tied - stretch.from, supply.per_knot),
      shortfall: after.shortfall,
      brings_back: revivals(supply, now, after, question.batch),
    }

    // Without these, the proof takes a long search.
    prove is_priced(suggestion, tally, supply, question.batch)
    prove comes_true(suggestion, tally, supply, question.batch)
    found.push(suggestion)
  }

  found
}

// The ignored changes that come back once `batch` is changed early.
fn revivals(supply: Supply, now: Forecast, after: Forecast, batch: Int) -> List<Revival> {
  proved require now.stretches.size == after.stretches.size == supply.batches.size
  claim lists_revivals(result, supply, now, after, batch)

  var found = List<Revival>()
  for other, stretch in after.stretches {
    :changed(row) = stretch.ending else continue
    if other == batch or now.stretches[other].ending is :changed(_) { continue }
    put_aside = yarn.grams_left(supply.batches[other].grams, stretch.knots(), supply.per_knot)
    found.push(Revival { batch: other, row, put_aside })
  }

  found
}

// Where the search begins, for a batch that runs out in the row `last`.
fn Question.first_row(self, supply: Supply, stretch: Stretch, last: Int) -> Int {
  max(max(supply.woven, last - @look_back), stretch.comes_on)
}

// Wool that's put aside brings every later batch forward. That mustn't leave the color short, or
// put a change that's already planned out of its batch's reach. A color that's short anyway has to
// be dyed again, so there a change only adds to the order.
fn is_harmless(now: Forecast, after: Forecast, batch: Int) -> Bool {
  after.stretches[batch].ending is :changed(_)
    and (now.shortfall > 0 or after.shortfall == 0)
    and keeps_plans(now, after)
}

fn keeps_plans(now: Forecast, after: Forecast) -> Bool {
  for i, it in now.stretches {
    if it.ending is :changed(_) and after.stretches[i].ending != it.ending { return false }
  }

  true
}

fn shortlist(candidates: [Suggestion]) -> List<Suggestion> {
  proved require every it in candidates { it.seam.knots > 0 }
  claim result.size <= most_suggestions and every it in result { candidates.has(it) }
  claim every i in 1..result.size { is_alternative(result[i], result[i - 1]) }

  claim every it in candidates {
    result.size > 0 and beats(result[0], it.row, it.seam.of_color, it.seam.knots)
  }

  var last = sparsest(candidates) else return []
  var picked: List<Suggestion> = [last]
  while picked.size < most_suggestions {
    last = sparsest(candidates.filter(it => is_alternative(it, last))) else break
    picked.push(last)
  }

  picked
}

fn is_alternative(later: Suggestion, earlier: Suggestion) -> Bool {
  later.seam.grade() != :visible
    and later.row >= earlier.row + least_rows_apart
    and later.spare_knots < earlier.spare_knots
}

// Of rows that are equally sparse, the latest wastes least.
fn sparsest(candidates: [Suggestion]) -> Suggestion? {
  proved require every it in candidates { it.seam.knots > 0 }
  claim (result is none) == candidates.is_empty()
  claim if result is some(best) {
    candidates.has(best)
      and every it in candidates { beats(best, it.row, it.seam.of_color, it.seam.knots) }
  }

  var best = try candidates.first()
  for it in candidates {
    if best.seam.is_sparser_than(it.seam) { continue }
    if it.seam.is_sparser_than(best.seam) or it.row > best.row { best = it }
  }

  best
}
