import ../desk
import ./words { counted }

pub view Masthead() {
  chart = desk.current.chart

  <header>
    <hgroup>
      <h1>"Where the Wool Runs Out"</h1>
      <p class="muted">
        "{desk.current.title} · {counted(chart.rows.size, "row", "rows")} of {counted(chart.width, "knot", "knots")}"
      </p>
    </hgroup>
  </header>
}
