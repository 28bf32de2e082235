// The keyboard's shortcuts. A key never leaves a dialog, so each dialog has to listen for itself.
import widgets/shortcuts { Command }
import ./job

pub type Shortcut = undo | redo | close_card

// A dialog keeps Escape, to close by.
pub const in_a_dialog: List<Command<Shortcut>> = [
  Command { id: :undo, label: "Undo", keys: "mod+z" },
  Command { id: :redo, label: "Redo", keys: "mod+shift+z" },
]

pub const on_the_page: List<Command<Shortcut>> = in_a_dialog
  + [Command { id: Shortcut.close_card, label: "Close the cover's card", keys: "escape" }]

pub fn run(shortcut: Shortcut) {
  match shortcut {
    :undo => job.undo_report()
    :redo => job.redo_report()
    :close_card => job.choose(none)
  }
}
