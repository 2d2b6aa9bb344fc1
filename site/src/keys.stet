// Keyboard shortcuts, for a clerk with a pile of delivery notes.
import widgets/shortcuts { Command }
import ./desk
import ./desk/changes
import ./desk/open_form

pub type Shortcut =
  | arrival
  | withdrawal
  | service
  | previous_month
  | next_month
  | undo
  | redo
  | help

pub const commands: List<Command<Shortcut>> = [
  Command { id: Shortcut.arrival, label: "Add an arrival", keys: "a" },
  Command { id: Shortcut.withdrawal, label: "Add a withdrawal", keys: "w" },
  Command { id: Shortcut.service, label: "Add a service", keys: "s" },
  Command { id: Shortcut.previous_month, label: "Previous month", keys: "[" },
  Command { id: Shortcut.next_month, label: "Next month", keys: "]" },
  Command { id: Shortcut.undo, label: "Undo", keys: "mod+z" },
  Command { id: Shortcut.redo, label: "Redo", keys: "mod+shift+z" },
  Command { id: Shortcut.help, label: "Show these keys", keys: "?" },
]

var listener = shortcuts.Listener()

pub fn press(key: KeyEvent) {
  match @listener.press(key, commands) else return {
    :arrival => open_form.show(:new_arrival)
    :withdrawal => open_form.show(:new_withdrawal)
    :service => open_form.show(:new_service)
    :previous_month => desk.turn_month(-1)
    :next_month => desk.turn_month(1)
    :undo => changes.undo_change()
    :redo => changes.redo_change()
    :help => open_form.show(:keys)
  }
}
