import widgets/dialog { Dialog }
import widgets/shortcuts
import ../commands
import ../rules/seam { close_rows, sparse_ratio }

pub view Help(on.close) {
  <Dialog aria-label="Help" on.close={on.close()}>
    <h2 tabindex="-1" autofocus>"Reading the page"</h2>
    <p>
      "The carpet lies on its side, with its first row at the left. Drag it to move it, turn the wheel over it to scroll row by row, and pinch, double-click or hold Ctrl with the wheel to zoom."
    </p>
    <p>
      "Each color's batches are used in order. No two batches take the dye quite alike, so a change can leave a stripe, which weavers call abrash. The picture exaggerates it."
    </p>
    <p>
      "A change is "
      <b>"hidden"</b>
      " if the color has no knots within {close_rows} rows of it, and "
      <b>"faint"</b>
      " if it has no more than one knot in {sparse_ratio} there. Changing early puts the rest of the batch aside, and that wool isn't counted on again."
    </p>
    <p>
      <b>"Plan the best rows"</b>
      ", on the ticket, plans each batch's first suggestion in every color, and one Undo takes them all back. It leaves a color that's short, has a warning or would get one, a batch with no hidden or faint suggestion, and a batch that already has a row."
    </p>
    <shortcuts.Sheet commands={commands.all}/>
    <footer><button on.click={on.close()}>"Close"</button></footer>
  </Dialog>
}
