// Where to change a batch: the rows that are suggested, and the row that has been settled on.

import ../desk
import ../looking
import ../rules/advice { Obstacle, Suggestion }
import ../rules/outlook { Outlook }
import ../rules/seam { Seam, close_rows }
import ./words { grams, row_number }

pub view Suggestions(outlook: Outlook, batch: Int) {
  stretch = outlook.forecast.stretches.get(batch) else return
  :runs_out(last_row) = stretch.ending else return

  if last_row < desk.current.woven { return }

  suggestions = outlook.advice[batch]

  <p class="as-is muted"><SeamGrade seam={Seam.at(outlook.tally, last_row)}/></p>
  if outlook.tally.before[last_row] < stretch.from {
    <p class="muted">"It begins in that row too, so there's no earlier one to change at."</p>
  } else if outlook.obstacles[batch] is some(obstacle) {
    <p class="obstacle muted">{explain(obstacle)}</p>
  }
  if not suggestions.is_empty() {
    <h4>
      if outlook.obstacles[batch] is some(:too_little_wool(_, _) | :later_plan(_)) {
        "Of the other rows, it would show least at"
      } else {
        "Where a change would show least"
      }
    </h4>
    <ul>
      for it in suggestions key it.row {
        <Choice color={outlook.color} batch={batch} suggestion={it}/>
      }
    </ul>
  }
}

fn explain(obstacle: Obstacle) -> Text {
  (row, harm) = match obstacle {
    :no_sparse_row => return "No row within reach is sparse enough."
    :too_little_wool(row, shortfall) => (row, "leave this color {grams(shortfall)} short")
    :later_plan(row) => (row, Text("put a later batch's planned change out of reach"))
  }

  "Row {row_number(row)} is sparse enough, but a change there would {harm}."
}

view Choice(color: Int, batch: Int, suggestion: Suggestion) {
  row = suggestion.row

  <li class="suggestion">
    <button class="link" on.click={looking.go_to(row)}>"Row {row_number(row)}"</button>
    <p class="muted"><SeamGrade seam={suggestion.seam}/></p>
    <p class="cost">
      "Puts {grams(suggestion.put_aside)} aside"
      if suggestion.shortfall > 0 { ", so {grams(suggestion.shortfall)} short" }
    </p>
    <button
      class="small use"
      aria-label="Plan the change at row {row_number(row)}"
      on.click={plan(color, batch, row)}
    >
      "Plan"
    </button>
    for it in suggestion.brings_back {
      <p class="brings-back">
        "Brings back batch {it.batch + 1}'s change at row {row_number(it.row)}, which puts {grams(it.put_aside)} more aside."
      </p>
    }
  </li>
}

// The button goes away once it's pressed, so the focus needs somewhere to be.
fn plan(color: Int, batch: Int, row: Int) {
  desk.set_change(color, batch, row)
  looking.go_to(row)
  Window.focus("wool")
}

view SeamGrade(seam: Seam) {
  grade = seam.grade()

  <span
    class="badge"
    class.success={grade == :hidden}
    class.primary={grade == :faint}
    class.warning={grade == :visible}
  >
    {grade.label}
  </span>
  <span data-tip="Of the {seam.knots.with_commas()} knots within {close_rows} rows, {seam.of_color.with_commas()} are this color.">
    " {(seam.of_color * 100).ceil_div(seam.knots)}% of nearby knots"
  </span>
}

// The row can also be typed, to overrule the advice or to record a change that has been made.
pub view ChangeField(outlook: Outlook, batch: Int) {
  stretch = outlook.forecast.stretches.get(batch) else return
  planned = outlook.supply.batches[batch].change_at

  if stretch.ending is :changed(row) {
    <p class="as-planned muted"><SeamGrade seam={Seam.at(outlook.tally, row)}/></p>
  }
  <div class="change">
    <label>
      "Change at row"
      <input
        inputmode="numeric"
        aria-label="Change at row, for batch {batch + 1}"
        value={planned.map(row => Int(row) + 1)}
        on.change={desk.set_change(outlook.color, batch, value.map(number => max(number, 0) - 1))}
      />
    </label>
    if planned is not none {
      <button
        class="small ghost"
        aria-label="Clear the change for batch {batch + 1}"
        on.click={desk.set_change(outlook.color, batch, none)}
      >
        "Clear"
      </button>
    }
  </div>
  if planned is some(row) and stretch.ending is not :changed(_) {
    <p class="ignored">
      "This batch can't be changed at row {row_number(row)}, so that's ignored."
    </p>
    if row < stretch.comes_on and stretch.ending is :runs_out(_) | :finishes {
      <p class="muted">"It doesn't come on until row {row_number(stretch.comes_on)}."</p>
    }
  }
}
