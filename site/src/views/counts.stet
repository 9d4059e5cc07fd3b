// The table of knots by color between two rows.

import fields
import extra/data_table { column }
import ../counting
import ../desk
import ../rules/count { grams_in, knots_in }
import ./swatch { Swatch }
import ./words { counted, grams, row_number, typed_row }

data Line { color: Int, name: Text, knots: Int, grams: Int }
Line is fields.Fields

pub view Counts() {
  live lines = desk.outlooks.map(outlook => {
    knots = knots_in(outlook, counting.rows)
    Line { color: outlook.color, name: outlook.dye.name, knots, grams: outlook.grams_for(knots) }
  })

  live columns = [
    column("name", "Color"),
    column("knots", "Knots", numeric: true),
    column("grams", "Wool", numeric: true),
  ]

  // A page of the table has 25 rows, which is more than a chart has colors.
  live table = data_table.table(@lines, line => "{line.color}", @columns)

  <section class="sheet counts">
    <h2>"Count the knots"</h2>
    <RangeFields/>
    <data_table.Table table={@table} label="Knots by color" cards={false}>
      view cell(line, field) {
        match field {
          "name" => {
            if desk.outlooks.get(line.color) is some(outlook) { <Swatch rgb={outlook.dye.rgb}/> }
            " {line.name}"
          }
          "knots" => "{line.knots.with_commas()}"
          else => "{grams(line.grams)}"
        }
      }
    </data_table.Table>
    <p class="total">{total(@lines.sum(line => line.knots))}</p>
  </section>
}

fn total(knots: Int) -> Text {
  rows = counting.rows
  weight = grams(grams_in(desk.outlooks, rows))
  (first, last) = (row_number(rows.first), row_number(rows.last))
  subject = if rows.size() == 1 { "Row {first} has" } else { "Rows {first} to {last} have" }
  "{subject} {counted(knots, "knot", "knots")}, which take {weight}."
}

view RangeFields() {
  (from, to) = counting.ends
  last = desk.current.rows() - 1

  <div class="range">
    <label>
      "From row"
      <input
        type="number"
        min="1"
        value={min(from, last) + 1}
        on.change={counting.pick(typed_row(value), to)}
      />
    </label>
    <label>
      "To row"
      <input
        type="number"
        min="1"
        value={min(to, last) + 1}
        on.change={counting.pick(from, typed_row(value))}
      />
    </label>
    <button class="ghost" on.click={counting.pick(0, last)}>"Whole carpet"</button>
    <button class="ghost" disabled={not counting.is_picked} on.click={counting.clear()}>
      "Reset"
    </button>
  </div>
  <p class="muted">"Both rows are counted. You can also drag along a lane."</p>
}
