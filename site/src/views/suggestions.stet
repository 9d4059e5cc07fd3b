// The rows that are suggested for a batch's change.

import ../desk
import ../looking
import ../rules/advice { Obstacle, Suggestion }
import ../rules/outlook { Outlook }
import ../rules/seam { Seam }
import ./seam_grade { SeamGrade }
import ./words { grams, row_number }

pub view Suggestions(outlook: Outlook, batch: Int) {
  stretch = outlook.forecast.stretches.get(batch) else return
  :runs_out(last_row) = stretch.ending else return

  if last_row < desk.current.woven { return }

  suggestions = outlook.advice[batch]

  <p class="as-is muted"><SeamGrade seam={Seam.at(outlook.tally, last_row)}/></p>
  if outlook.tally.before[last_row] < stretch.from {
    <p class="muted">"It begins in that row too, so there's no earlier one to change at."</p>
  } else if outlook.obstacles[batch] is some(obstacle) {
    <p class="obstacle muted">{explain(obstacle)}</p>
  }
  if not suggestions.is_empty() {
    <h4>
      if outlook.obstacles[batch] is some(:too_little_wool(_, _) | :later_plan(_)) {
        "Of the other rows, it would show least at"
      } else {
        "Where a change would show least"
      }
    </h4>
    <ul>
      for it in suggestions key it.row {
        <Choice color={outlook.color} batch={batch} suggestion={it}/>
      }
    </ul>
  }
}

fn explain(obstacle: Obstacle) -> Text {
  (row, harm) = match obstacle {
    :no_sparse_row => return "No row within reach is sparse enough."
    :too_little_wool(row, shortfall) => (row, "leave this color {grams(shortfall)} short")
    :later_plan(row) => (row, Text("put a later batch's planned change out of reach"))
  }

  "Row {row_number(row)} is sparse enough, but a change there would {harm}."
}

view Choice(color: Int, batch: Int, suggestion: Suggestion) {
  row = suggestion.row

  <li class="suggestion">
    <button class="link" on.click={looking.go_to(row)}>"Row {row_number(row)}"</button>
    <p class="muted"><SeamGrade seam={suggestion.seam}/></p>
    <p class="cost">
      "Puts {grams(suggestion.put_aside)} aside"
      if suggestion.shortfall > 0 { ", so {grams(suggestion.shortfall)} short" }
    </p>
    <button
      class="small use"
      aria-label="Plan the change at row {row_number(row)}"
      on.click={plan(color, batch, row)}
    >
      "Plan"
    </button>
    for it in suggestion.brings_back {
      <p class="brings-back">
        "Brings back batch {it.batch + 1}'s change at row {row_number(it.row)}, which puts {grams(it.put_aside)} more aside."
      </p>
    }
  </li>
}

// The button goes away once it's pressed, so the focus needs somewhere to be.
fn plan(color: Int, batch: Int, row: Int) {
  desk.set_change(color, batch, row)
  looking.go_to(row)
  Window.focus("wool")
}
