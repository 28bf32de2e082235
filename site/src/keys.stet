// The keyboard's shortcuts. A key never leaves a dialog, so each dialog has to listen for itself.
import browser
import widgets/shortcuts { Command }
import ./job

pub type Shortcut = undo | redo | close_card

// A dialog keeps Escape, to close by, and so only has these.
pub const undo_and_redo: List<Command<Shortcut>> = [
  Command { id: :undo, label: "Undo", keys: "mod+z" },
  Command { id: :redo, label: "Redo", keys: "mod+shift+z" },
]

pub const on_the_page: List<Command<Shortcut>> = undo_and_redo
  + [Command { id: Shortcut.close_card, label: "Close the cover's card", keys: "escape" }]

pub fn run(shortcut: Shortcut) {
  match shortcut {
    :undo => job.undo_report()
    :redo => job.redo_report()
    :close_card => job.choose(none)
  }
}

// The browser's own Undo has one history of typing for the whole page. So once it's done with the
// field that has the cursor, it would go on to another.
pub fn keep_undo_in_its_field(change: TextEvent) {
  if not change.input_type.starts_with("history") { return }
  field = browser.event_of(change.handle)?.target_element
  if field != document.active_element { change.prevent_default() }
}
