// The controls that go through the chart row by row.

import icons { Icon }
import ../desk
import ../looking
import ./words { counted, typed_row }

pub view RowReader() {
  live is_woven = looking.row < desk.current.woven

  <div class="reader">
    <label>
      "Row"
      <input
        type="number"
        min="1"
        max={desk.current.rows()}
        value={looking.row + 1}
        on.change={looking.go_to(typed_row(value))}
      />
    </label>
    <p class="muted">{progress(looking.row, desk.current.woven)}</p>
    <div class="steps">
      <button
        class="icon"
        aria-label="Previous row"
        disabled={looking.row == 0}
        on.click={looking.go_to(looking.row - 1)}
      >
        <Icon name={icons.chevron_left}/>
      </button>
      <button
        class="icon"
        aria-label={if looking.is_playing { "Pause" } else { "Play through the rows" }}
        on.click={looking.toggle_playing()}
      >
        <Icon name={if looking.is_playing { icons.pause } else { icons.play }}/>
      </button>
      <button
        class="icon"
        aria-label="Next row"
        disabled={looking.row == looking.last_row}
        on.click={looking.go_to(looking.row + 1)}
      >
        <Icon name={icons.chevron_right}/>
      </button>
    </div>
    <button class="small" disabled={@is_woven} on.click={desk.set_woven(looking.row + 1)}>
      "Mark woven to here"
    </button>
  </div>
}

fn progress(row: Int, woven: Int) -> Text {
  if row < woven { return "Already woven" }
  if row == woven {
    "Next to weave"
  } else {
    "{counted(row - woven, "row", "rows")} to weave first"
  }
}
