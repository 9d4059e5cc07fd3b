// The dialog that takes a chart, from a file or from pasted text.

import browser
import uploads { DropZone, FileButton }
import widgets/dialog { Dialog }
import ../charts
import ../files/chart_text

const example = """
  R #a32a26 Madder red
  . #ecdebe Ivory

  RRRRRRR
  RR...RR
  R..R..R
  """

pub view Opener(on.close) {
  var pasted = ""
  var problem: Text? = none

  action open_file(files: List<File>) {
    restart if running

    file = files.first() else return
    chart = await charts.read_file(file) catch unreadable {
      @problem = unreadable.reason
      return
    }

    if await charts.open(Files.name(file), chart) { await on.close() }
  }

  action open_pasted() {
    skip if running

    chart = chart_text.read(@pasted) catch unreadable {
      @problem = unreadable.reason
      return
    }

    if await charts.open("Pasted chart", chart) { await on.close() }
  }

  <Dialog aria-label="Open a chart" on.close={on.close()}>
    <h2>"Open a chart"</h2>
    <DropZone class="empty" on.files={open_file(value)}>
      <FileButton multiple={false} on.files={open_file(value)}>"Choose a file"</FileButton>
      <p>
        "Or drop one here. It can be a PNG, GIF or BMP with a pixel for each knot, or text or CSV that's laid out as below."
      </p>
    </DropZone>
    <form on.submit={open_pasted()}>
      <label>
        "Or paste one"
        <textarea
          rows="6"
          wrap="off"
          spellcheck="false"
          placeholder={example}
          value={edit @pasted}
        ></textarea>
        <small>
          "Give each color a symbol, and then write a line for each row, in the order of weaving."
        </small>
      </label>
      if @problem is some(reason) { <p class="alert danger" role="alert">{reason}</p> }
      <footer>
        <button type="button" on.click={on.close()}>"Cancel"</button>
        <button class="primary" disabled={@pasted.is_blank()}>"Open"</button>
      </footer>
    </form>
  </Dialog>
}
