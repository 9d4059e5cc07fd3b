import icons { Icon }
import widgets/menus { Menu, MenuItem }
import ../charts
import ../commands
import ../desk
import ./opener { Opener }
import ./words { counted }

pub view Masthead() {
  chart = desk.current.chart

  <header>
    <hgroup>
      <h1>"Where the Wool Runs Out"</h1>
      <p class="muted">
        "{desk.current.title} · {counted(chart.rows.size, "row", "rows")} of {counted(chart.width, "knot", "knots")}"
      </p>
    </hgroup>
    <div class="row">
      <button
        class="icon ghost"
        aria-label="Undo"
        data-tip="Undo"
        disabled={not desk.can_undo}
        on.click={desk.undo_change()}
      >
        <Icon name={icons.undo_2}/>
      </button>
      <button
        class="icon ghost"
        aria-label="Redo"
        data-tip="Redo"
        disabled={not desk.can_redo}
        on.click={desk.redo_change()}
      >
        <Icon name={icons.redo_2}/>
      </button>
      <button class="ghost" on.click={commands.run(:help)}>
        <Icon name={icons.circle_question_mark}/>"Help"
      </button>
      <ChartMenu/>
    </div>
  </header>
}

view ChartMenu() {
  var is_opening = false

  <Menu class="primary">
    view label() { "Chart" <Icon name={icons.chevron_down}/> }
    <MenuItem on.click={@is_opening = true}>"Open a chart…"</MenuItem>
    <MenuItem on.click={charts.generate()}>"Generate another runner"</MenuItem>
    <MenuItem on.click={charts.download()}>"Download this chart"</MenuItem>
  </Menu>
  if @is_opening { <Opener on.close={@is_opening = false}/> }
}
