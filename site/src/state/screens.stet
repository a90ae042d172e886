// Which screen is showing, and what the keyboard does there.
import widgets/shortcuts { Command }

import ./bookmark
import ./editing
import ./hand
import ./player
import ./selection
import ./studio

pub table Screen | label: Str {
  draw           | "Draw"
  wind           | "Wind by hand"
}

pub var screen = Screen.draw

pub fn open(next: Screen) {
  selection.select(none)
  @screen = next
}

pub type Action = undo | redo | delete | escape | play | next_step | previous_step

pub const drawing_commands: List<Command<Action>> = [
  Command { id: :undo, label: "Undo", keys: "mod+z" },
  Command { id: :redo, label: "Redo", keys: "mod+shift+z" },
  Command { id: :delete, label: "Delete the selected curve", keys: "backspace" },
  Command { id: :escape, label: "Drop a stroke, or the selection", keys: "escape" },
  Command { id: :play, label: "Play or pause the preview", keys: "p" },
]

// Delete does what Backspace does. A command has only one key, so this is a second command, which
// the help leaves out so as not to list the same thing twice.
const unlisted_commands: List<Command<Action>> = [
  Command { id: :delete, label: "Delete", keys: "delete" },
]

pub const winding_commands: List<Command<Action>> = [
  Command { id: :next_step, label: "Next step, when winding", keys: "n" },
  Command { id: :previous_step, label: "Back a step, when winding", keys: "b" },
]

var listener = shortcuts.Listener()

pub fn press(key: KeyEvent) {
  commands = match @screen {
    :draw => drawing_commands + unlisted_commands
    :wind => winding_commands
  }

  pressed = @listener.press(key, commands) else return
  if key.repeat and not (pressed is :undo | :redo) { return }
  match pressed {
    :undo => if hand.gesture is none { studio.undo() } else { hand.let_go() }
    :redo => studio.redo()
    :delete => if editing.selected is some(motif) { editing.delete(motif) }
    :escape => if hand.gesture is none { selection.select(none) } else { hand.let_go() }
    :play => if hand.gesture is none { player.toggle(studio.plan.steps().size) }
    :next_step => bookmark.advance()
    :previous_step => bookmark.retreat()
  }
}

// A field keeps Undo's keys for its own text. Once that has taken effect, they're the design's
// again.
pub fn press_in_settled_field(key: KeyEvent) {
  if (key.ctrl or key.meta) and key.key is "z" | "Z" {
    press(KeyEvent { ..key, in_text_field: false })
  }
}
