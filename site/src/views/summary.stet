// The answer that the desk came for, and the figures that it rests on.

import icons { Icon }
import ../desk
import ../looking
import ../rules/outlook { Shortage }
import ./swatch { Swatch }
import ./words { counted, grams, row_number, warning }

pub view Summary() {
  <div class="summary">
    <Verdict/>
    <OrderFields/>
  </div>
}

view Verdict() {
  <section
    class="verdict"
    class.is-short={desk.judgment == :wont_finish}
    class.may-not-finish={desk.judgment == :may_not_finish}
    aria-label="Verdict"
  >
    <h2 aria-live="polite">
      <Icon
        name={if desk.judgment == :will_finish { icons.circle_check } else { icons.triangle_alert }}
      />
      match desk.judgment {
        :will_finish => "The wool will finish this carpet"
        :may_not_finish => "The wool may not finish this carpet"
        :wont_finish => "{counted(desk.shortages.size, "color", "colors")} won't reach the end"
      }
    </h2>
    if desk.judgment == :will_finish {
      <p class="muted">
        "Every color has enough for all {counted(desk.current.rows(), "row", "rows")}."
      </p>
    }
    if not desk.shortages.is_empty() {
      <ul class="shortages">
        for shortage in desk.shortages { <ShortageItem shortage={shortage}/> }
      </ul>
    }
    for it in desk.warnings {
      dye = desk.outlooks.get(it.color)?.dye else continue
      <p class="color-warning">{warning(dye.name, it)}</p>
    }
  </section>
}

view ShortageItem(shortage: Shortage) {
  dye = desk.outlooks.get(shortage.color)?.dye else return

  <li>
    <button class="plain sheet" on.click={show(shortage)}>
      <Swatch rgb={dye.rgb}/>
      " {dye.name} "
      <strong>"{grams(shortage.grams)} short"</strong>
      <span class="muted">" from row {row_number(shortage.row)}"</span>
    </button>
  </li>
}

fn show(shortage: Shortage) {
  looking.choose(shortage.color)
  looking.go_to(shortage.row)
}

view OrderFields() {
  <section class="fields" aria-label="Order">
    <label>
      "Rows woven"
      <input
        type="number"
        min="0"
        max={desk.current.rows()}
        value={Int(desk.current.woven)}
        on.change={desk.set_woven(value)}
      />
    </label>
    <label>
      "Yarn per knot, mg"
      <input
        inputmode="decimal"
        value={desk.current.per_knot}
        on.change={desk.set_per_knot(value)}
      />
    </label>
    <label>
      "Weighed after row"
      <input
        type="number"
        min="0"
        data-tip="How many rows had been woven when the batches were weighed. Leave it at 0 for their weights as dyed."
        value={Int(desk.current.cards_row)}
        on.change={desk.set_cards_row(value)}
      />
    </label>
    <label>
      "Look back, rows"
      <input
        type="number"
        min="0"
        data-tip="How far before the end of a batch to look for a place to change it."
        value={Int(desk.current.look_back)}
        on.change={desk.set_look_back(value)}
      />
    </label>
  </section>
}
