// The list to hand to the weaver.

import icons { Icon }
import widgets/toasts
import ../desk
import ../rules/ticket { TicketLine, ahead }
import ./swatch { Swatch }
import ./words { counted, grams, row_number, warning }

live ticket_lines = ahead(desk.outlooks, desk.current.woven)

pub view Ticket() {
  <section class="sheet ticket">
    <header>
      <h2>"Ticket for the loom"</h2>
      <div class="row">
        <button class="ghost" on.click={desk.plan_best_rows()}>
          <Icon name={icons.list_checks}/>"Plan the best rows"
        </button>
        <button class="ghost" on.click={copy_ticket()}>
          <Icon name={icons.clipboard_copy}/>"Copy"
        </button>
      </div>
    </header>
    if @ticket_lines.is_empty() { <p class="muted">"No change of batch lies ahead."</p> }
    <ol>
      for it in @ticket_lines key (it.color, it.batch) {
        dye = desk.outlooks.get(it.color)?.dye else continue
        <li class.is-last={it.is_last}>
          <b>"Row {row_number(it.row)}"</b>
          <Swatch rgb={dye.rgb}/>
          <span>"{dye.name}: {instruction(it)}"</span>
        </li>
      }
    </ol>
  </section>
}

fn instruction(it: TicketLine) -> Text {
  (this, next) = (it.batch + 1, it.next + 1)
  change = match (it.is_planned, it.is_last) {
    (true, false) => "put batch {this} aside, and start this row with batch {next}."
    (true, true) => "put batch {this} aside, and start this row with wool that's still to be dyed."
    (false, false) => "batch {this} runs out. Go on with batch {next}."
    (false, true) => "batch {this} runs out, and there's no more."
  }

  (first, last) = (this + 1, next - 1)
  match next - first {
    0 => change
    1 => "{change} Leave batch {first} unused."
    2 => "{change} Leave batches {first} and {last} unused."
    else => "{change} Leave batches {first} to {last} unused."
  }
}

action copy_ticket() {
  skip if running

  var lines: List<Text> = [
    "{desk.current.title}, with {counted(desk.current.woven, "row", "rows")} woven",
  ]
  for it in @ticket_lines {
    lines.push("Row {row_number(it.row)}. {desk.outlooks[it.color].dye.name}: {instruction(it)}")
  }

  for it in desk.shortages {
    lines.push("To dye: {grams(it.grams)} of {desk.outlooks[it.color].dye.name}.")
  }

  for it in desk.warnings { lines.push(warning(desk.outlooks[it.color].dye.name, it)) }

  if await Clipboard.write(lines.join("\n")) {
    toasts.show("The ticket is copied.", kind: :success)
  } else {
    toasts.show("This browser wouldn't copy the ticket.", kind: :error)
  }
}
