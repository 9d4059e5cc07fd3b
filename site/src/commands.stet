// The keyboard's shortcuts.

import widgets/shortcuts { Command, Listener }
import ./desk
import ./looking

pub type Action = step(Int) | step_across(Int) | next_color | zoom(F64) | undo | redo | help

pub const all: List<Command<Action>> = [
  Command { id: :step(1), label: "Next row", keys: "right" },
  Command { id: :step(-1), label: "Previous row", keys: "left" },
  Command { id: :step(10), label: "Ten rows on", keys: "shift+right" },
  Command { id: :step(-10), label: "Ten rows back", keys: "shift+left" },
  Command { id: :step_across(1), label: "Next knot in the row", keys: "shift+down" },
  Command { id: :step_across(-1), label: "Previous knot in the row", keys: "shift+up" },
  Command { id: :next_color, label: "Next color", keys: "c" },
  Command { id: :zoom(2.0), label: "Zoom in", keys: "plus" },
  Command { id: :zoom(0.5), label: "Zoom out", keys: "-" },
  Command { id: :zoom(0.0), label: "Show the whole carpet", keys: "0" },
  Command { id: :undo, label: "Undo", keys: "mod+z" },
  Command { id: :redo, label: "Redo", keys: "mod+shift+z" },
  Command { id: :help, label: "Help", keys: "?" },
]

// Most keyboards need Shift for the plus sign, which the listener takes as another shortcut.
const heard = all + [Command { id: Action.zoom(2.0), label: "Zoom in", keys: "shift+plus" }]

var listener = Listener()
pub var shows_help = false

pub fn press(event: KeyEvent) {
  if @listener.press(event, heard) is some(action) { run(action) }
}

pub fn run(action: Action) {
  match action {
    :step(rows) => looking.go_to(looking.row + rows)
    :step_across(knots) => looking.step_across(knots)
    :next_color => looking.choose((looking.color + 1) % desk.outlooks.size)
    :zoom(scale) => looking.zoom_by(scale)
    :undo => desk.undo_change()
    :redo => desk.redo_change()
    :help => @shows_help = true
  }
}

pub fn close_help() { @shows_help = false }
