// The part of a color's panel that's about what a knot takes.

import ../desk
import ../rules/outlook { Outlook }
import ../rules/weighing { Measure, least_used }
import ../rules/yarn { GramsLeft }
import ./words { counted, figure, grams }

pub view Scales(outlook: Outlook) {
  var times_recorded = 0

  // A new key starts the form afresh. The answer may be out of sight, until it has the focus.
  fn show_answer() {
    @times_recorded += 1
    Window.focus("recorded")
  }

  <section class="scales">
    if outlook.likely_on_loom() is some(likely) {
      <h3>"Weigh the batch on the loom"</h3>
      <WeighingForm
        key={(outlook.cards.size, @times_recorded)}
        outlook={outlook}
        likely={likely}
        on.record={show_answer()}
      />
    }
    if outlook.supply.weighed_batch is some(batch) { <Recorded outlook={outlook} batch={batch}/> }
    <label class="own-yarn">
      "This color's yarn per knot, mg"
      <input
        inputmode="decimal"
        placeholder={figure(desk.current.per_knot)}
        data-tip="Leave it blank to follow the order's."
        value={desk.current.own_yarn.get(outlook.color)}
        on.change={desk.set_own_yarn(outlook.color, value)}
      />
    </label>
  </section>
}

// The row and the batch follow the order until they're set by hand.
view WeighingForm(outlook: Outlook, likely: Int, on.record) {
  var typed_rows: Int? = none
  var picked_batch: Int? = none
  var left: GramsLeft? = none
  live rows = @typed_rows else Int(outlook.supply.woven)
  live batch = @picked_batch else likely

  fn record() {
    if desk.weigh(outlook.color, @rows, @batch, @left else return) { on.record() }
  }

  <form on.submit={record()}>
    <label>
      "After row"
      <input inputmode="numeric" required value={@rows} on.change={@typed_rows = value}/>
    </label>
    <label>
      "Batch"
      <select value={@batch} on.change={@picked_batch = value}>
        for it in 0..outlook.cards.size { <option value={it}>"{it + 1}"</option> }
      </select>
    </label>
    <label>"Grams left" <input inputmode="numeric" required value={edit @left}/></label>
    <button>"Record"</button>
  </form>
}

view Recorded(outlook: Outlook, batch: Int) {
  left = outlook.supply.batches.get(batch)?.grams else return

  // The button goes away once it's pressed, so the focus needs somewhere to be.
  fn clear() {
    desk.clear_weighing(outlook.color)
    Window.focus("wool")
  }

  <div id="recorded" class="recorded" tabindex="-1">
    <p class="weighing">
      "Batch {batch + 1} had {grams(left)} left after row {outlook.supply.start_row.with_commas()}."
    </p>
    <button class="small ghost" aria-label="Clear the weighing" on.click={clear()}>"Clear"</button>
    if outlook.measured is some(measured) {
      <p class="measured">{describe(measured)}</p>
      if measured.figure is :per_knot(weight) {
        <button class="small use" on.click={desk.set_own_yarn(outlook.color, weight)}>
          "Use {figure(weight)} mg for this color"
        </button>
      }
    }
  </div>
}

fn describe(measured: Measure) -> Text {
  used = "Used {grams(measured.grams)} for {counted(measured.knots, "knot", "knots")}"
  match measured.figure {
    :per_knot(weight) => "{used}, which is {figure(weight)} mg a knot."
    :too_little_used => "{used}. There's no figure until {grams(least_used)} have been used."
    :no_knots => "{used}. There's no figure without any knots."
    :out_of_range => "{used}. There's no figure, since it would be outside 0.1 to 1,000 mg a knot."
  }
}
