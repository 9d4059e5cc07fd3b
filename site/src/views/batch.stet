// One dye batch, with its weight and where it ends.

import icons { Icon }
import ../desk
import ../rules/outlook { Outlook }
import ./change_field { ChangeField }
import ./suggestions { Suggestions }
import ./words { grams, row_number }

pub view BatchCard(outlook: Outlook, batch: Int) {
  entry = outlook.cards.get(batch) else return
  number = batch + 1

  <li>
    <header>
      <h3>"Batch {number}"</h3>
      <span class="input">
        <input
          inputmode="numeric"
          aria-label="Batch {number}, in grams"
          value={entry.grams}
          on.change={desk.set_weight(outlook.color, batch, value)}
        />
        <span>"g"</span>
      </span>
      // The next batch moves up into this card. A new key makes its button a new one, so the page
      // drops the second half of a double click.
      <button
        key={outlook.supply.batches.size}
        class="icon ghost"
        aria-label="Remove batch {number}"
        on.click={desk.remove_batch(outlook.color, batch)}
      >
        <Icon name={icons.trash_2}/>
      </button>
    </header>
    <p class="ending">{describe_ending(outlook, batch, desk.current.woven)}</p>
    <Suggestions outlook={outlook} batch={batch}/>
    <ChangeField outlook={outlook} batch={batch}/>
  </li>
}

fn describe_ending(outlook: Outlook, batch: Int, woven: Int) -> Text {
  stretch = outlook.forecast.stretches[batch]
  left = grams(outlook.left_over(batch))
  match stretch.ending {
    :runs_out(row) if row < woven => "Ran out in row {row_number(row)}, which is already woven."
    :runs_out(row) => "Runs out in row {row_number(row)}."
    :changed(row) if outlook.supply.is_before_weighed(batch) =>
      "Changed at row {row_number(row)}, before the weighing."
    :changed(row) if row < woven => "Changed at row {row_number(row)}, with {left} put aside."
    :changed(row) => "To be changed at row {row_number(row)}, with {left} put aside."
    :ended_before_start => "Ended before the weighing."
    :ended_by_later_change(row) => "Ended before the change at row {row_number(row)}."
    :finishes => "Reaches the end with {left} to spare."
    :unused => "Isn't needed."
  }
}
