// The panel for the chosen color: its batches, and what it's short of.

import icons { Icon }
import ../desk
import ../looking
import ../rules/outlook { Outlook }
import ../rules/yarn { Grams }
import ./batch { BatchCard }
import ./scales { Scales }
import ./swatch { Swatch }
import ./words { counted, grams, row_number }

pub view WoolPanel() {
  outlook = desk.outlooks[looking.color]

  <aside id="wool" class="sheet" aria-label="Batches" tabindex="-1">
    <header>
      <h2><Swatch rgb={outlook.dye.rgb}/>{outlook.dye.name}</h2>
      <p class="muted balance">{balance(outlook)}</p>
    </header>
    <Batches key={outlook.color} outlook={outlook}/>
    <Scales key={outlook.color} outlook={outlook}/>
  </aside>
}

fn balance(outlook: Outlook) -> Text {
  knots = outlook.tally.total() - outlook.forecast.start
  since = if outlook.supply.start_row > 0 {
    " after row {outlook.supply.start_row.with_commas()}"
  } else {
    ""
  }

  usable = outlook.usable()
  rest = outlook.supply.batches.sum(batch => batch.grams) - usable
  besides = if rest > 0 { ", besides {grams(rest)} that won't be used" } else { "" }
  "Needs {grams(outlook.grams_for(knots))} for {counted(knots, "knot", "knots")}{since}, and has {grams(usable)}{besides}."
}

view Batches(outlook: Outlook) {
  <ol>
    for batch in 0..outlook.supply.batches.size { <BatchCard outlook={outlook} batch={batch}/> }
  </ol>
  if outlook.forecast.dry_row(outlook.tally) is some(row) {
    <Shortfall outlook={outlook} row={row}/>
  }
  <NewBatch color={outlook.color}/>
}

view Shortfall(outlook: Outlook, row: Int) {
  missing = outlook.forecast.shortfall

  <div class="shortfall">
    <p>
      <strong>"{grams(missing)} short. "</strong>
      "There's no wool for {counted(outlook.tally.total() - outlook.forecast.reach, "knot", "knots")}, from row {row_number(row)}."
    </p>
    if outlook.put_aside() > 0 {
      <p>"That doesn't count on the {grams(outlook.put_aside())} that early changes put aside."</p>
    }
    if row < desk.current.woven {
      <p>"That row is already woven, so a batch may be missing here, or a weight may be wrong."</p>
    }
    <button class="small" on.click={desk.add_batch(outlook.color, missing)}>
      "Add a batch of {grams(missing)}"
    </button>
  </div>
}

view NewBatch(color: Int) {
  var weight: Grams? = none

  fn add() {
    desk.add_batch(color, @weight else return)
    @weight = none
  }

  <form on.submit={add()}>
    <span class="input">
      <input
        inputmode="numeric"
        aria-label="New batch, in grams"
        placeholder="New batch"
        required
        value={edit @weight}
      />
      <span>"g"</span>
    </span>
    <button><Icon name={icons.plus}/>"Add"</button>
  </form>
}
