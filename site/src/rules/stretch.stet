// The knots that one batch ties, and how it comes to its end.
//
// A color's knots are numbered in the order that they're tied. Each batch ties a stretch of those
// numbers, and the next one takes over from there.

// A batch runs out in the first row that it can't finish. It has `ended` if a later batch was
// changed before the start or was weighed, and it wasn't changed by then itself. It
// has `ended_before` a woven row since the start if a later batch was changed there, and it
// hadn't given way by then.
pub type Ending =
  | runs_out(row: Int)
  | changed(row: Int)
  | ended
  | ended_before(row: Int)
  | finishes
  | unused

// The batch ties the knots `from..to`, and has the wool to go on until `limit`. One that was off
// the loom by the start has no wool to go on with, whatever it weighs. `comes_on` is the first
// row since the start by which the batches before it have given way.
pub data Stretch { comes_on: Int, from: Int, to: Int, limit: Int, ending: Ending }

pub fn Stretch.knots(self) -> Int { @to - @from }

// The row in which the batch runs out or is changed, if it does either.
pub fn Stretch.handover(self) -> Int? {
  if @ending is :runs_out(row) | :changed(row) { row } else { none }
}

// The row that brings the next batch on.
pub fn Stretch.hands_on(self) -> Int {
  if @ending is :runs_out(row) | :changed(row) | :ended_before(row) {
    max(@comes_on, row)
  } else {
    @comes_on
  }
}

// Whether the batch's own ending comes in this row or an earlier one.
pub spec fn is_done_by(stretch: Stretch, row: Int) -> Bool {
  match stretch.ending {
    :runs_out(last) | :changed(last) | :ended_before(last) => last <= row
    :ended => true
    :finishes | :unused => false
  }
}

// None of these batches comes to its end in a later row than this.
pub spec fn have_given_way(stretches: [Stretch], row: Int) -> Bool {
  every it in stretches {
    if it.ending is :runs_out(end) | :changed(end) | :ended_before(end) { end <= row }
  }
}
