// Every card's field for the row at which its batch is changed. A row can be typed to overrule the
// suggestions, or to record a change that has been made.

import ../desk
import ../rules/outlook { Outlook }
import ../rules/seam { Seam }
import ./seam_grade { SeamGrade }
import ./words { row_number, typed_row }

pub view ChangeField(outlook: Outlook, batch: Int) {
  stretch = outlook.forecast.stretches.get(batch) else return
  planned = outlook.supply.batches[batch].change_at

  if stretch.ending is :changed(row) {
    <p class="as-planned muted"><SeamGrade seam={Seam.at(outlook.tally, row)}/></p>
  }
  <div class="change">
    <label>
      "Change at row"
      <input
        inputmode="numeric"
        aria-label="Change at row, for batch {batch + 1}"
        value={planned.map(row => Int(row) + 1)}
        on.change={desk.set_change(outlook.color, batch, value.map(typed_row))}
      />
    </label>
    if planned is not none {
      <button
        class="small ghost"
        aria-label="Clear the change for batch {batch + 1}"
        on.click={desk.set_change(outlook.color, batch, none)}
      >
        "Clear"
      </button>
    }
  </div>
  if planned is some(row) and stretch.ending is not :changed(_) {
    <p class="ignored">
      "This batch can't be changed at row {row_number(row)}, so that's ignored."
    </p>
    if row < stretch.comes_on and stretch.ending is :runs_out(_) | :finishes {
      <p class="muted">"It doesn't come on until row {row_number(stretch.comes_on)}."</p>
    }
  }
}
