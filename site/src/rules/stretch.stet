// The knots that one batch ties, and how it comes to its end.
//
// A color's knots are numbered in the order that they're tied. Each batch ties a stretch of those
// numbers, and the next one takes over from there.

pub type Ending =
  // This is the first row that the batch can't finish.
  | runs_out(row: Int)
  // Its own change puts it aside just before this row.
  | changed(row: Int)
  // A later batch was weighed, or was changed before the start, and this one hadn't been changed.
  | ended_before_start
  // A later batch was changed at this woven row, and this one hadn't given way by then.
  | ended_by_later_change(row: Int)
  | finishes
  | unused

// The batch ties the knots `from..to`, and has the wool to go on until `limit`. One that was off
// the loom by the start has no wool to go on with, whatever it weighs. `comes_on` is the first
// row since the start by which the batches before it have given way.
pub data Stretch { comes_on: Int, from: Int, to: Int, limit: Int, ending: Ending }

pub fn Stretch.knots(self) -> Int { @to - @from }

// Whether it's only known from a later batch that this one has left the loom.
pub fn Stretch.has_ended(self) -> Bool {
  @ending is :ended_before_start | :ended_by_later_change(_)
}

// The row in which the batch gives way to the next, for whatever reason, if that's known.
fn Stretch.end_row(self) -> Int? {
  match @ending {
    :runs_out(row) | :changed(row) | :ended_by_later_change(row) => row
    :ended_before_start | :finishes | :unused => none
  }
}

// That row, if the batch runs out or has a change of its own there.
pub fn Stretch.own_end_row(self) -> Int? {
  if @has_ended() { none } else { @end_row() }
}

// Whether the batch has left the loom by the end of this row.
pub fn Stretch.gives_way_by(self, row: Int) -> Bool {
  claim result == is_done_by(self, row)

  @ending == :ended_before_start or (@end_row() is some(last) and last <= row)
}

// The `comes_on` of the next batch.
pub fn Stretch.next_comes_on(self) -> Int { max(@comes_on, @end_row() else @comes_on) }

// Whether the batch's ending comes in this row or an earlier one. This checks `gives_way_by`, so it
// mustn't call that.
pub spec fn is_done_by(stretch: Stretch, row: Int) -> Bool {
  match stretch.ending {
    :runs_out(last) | :changed(last) | :ended_by_later_change(last) => last <= row
    :ended_before_start => true
    :finishes | :unused => false
  }
}

// None of these batches gives way in a later row than this, though some may never give way.
pub spec fn none_ends_after(stretches: [Stretch], row: Int) -> Bool {
  every it in stretches {
    if it.ending is :runs_out(end) | :changed(end) | :ended_by_later_change(end) { end <= row }
  }
}
