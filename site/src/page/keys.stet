// The keyboard's shortcuts.
import browser
import widgets/shortcuts { Command }
import ./cutting_table
import ./rhythm_strip
import ./workshop

type Shortcut = undo | redo | remove | draw | move | reshape | cancel

const commands: List<Command<Shortcut>> = [
  Command { id: :undo, label: "Undo", keys: "mod+z" },
  Command { id: :redo, label: "Redo", keys: "mod+shift+z" },
  Command { id: :remove, label: "Remove the part", keys: "delete" },
  Command { id: :remove, label: "Remove the part", keys: "backspace" },
  Command { id: :draw, label: "Draw", keys: "d" },
  Command { id: :move, label: "Move", keys: "m" },
  Command { id: :reshape, label: "Reshape", keys: "r" },
  Command { id: :cancel, label: "Cancel", keys: "escape" },
]

var listener = shortcuts.Listener()

pub fn press(event: KeyEvent) {
  shortcut = @listener.press(event, commands) else return
  if shortcut is :undo | :redo | :remove and is_menu_or_question_open() { return }
  match shortcut {
    :undo => workshop.undo_step()
    :redo => workshop.redo_step()
    :remove => workshop.remove_selected()
    :draw => cutting_table.take_up(:draw)
    :move => cutting_table.take_up(:move)
    :reshape => cutting_table.take_up(:reshape)
    :cancel => if not cutting_table.is_altering { workshop.select(none) }
  }

  // Whatever a stroke was meant for may have just changed under it.
  cutting_table.drop_stroke()
  rhythm_strip.drop_stroke()
}

// The widgets keep this to themselves, and the focus needn't be in the one that's open.
fn is_menu_or_question_open() -> Bool {
  document.query_selector("[role=menu], dialog[open]") is not none
}
