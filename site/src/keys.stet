// The keyboard's shortcuts, with a handler for each of the places that they're heard in.
import browser
import widgets/shortcuts { Command }
import ./job

type Shortcut = undo | redo | close_card

const undo_and_redo: List<Command<Shortcut>> = [
  Command { id: :undo, label: "Undo", keys: "mod+z" },
  Command { id: :redo, label: "Redo", keys: "mod+shift+z" },
]

const all_shortcuts: List<Command<Shortcut>> = undo_and_redo
  + [Command { id: Shortcut.close_card, label: "Close the cover's card", keys: "escape" }]

var listener = shortcuts.Listener()

pub fn press_on_the_page(key: KeyEvent) { press(key, all_shortcuts) }

// A key never leaves a dialog, so each has to listen for itself. It keeps Escape, to close by.
pub fn press_in_a_dialog(key: KeyEvent) { press(key, undo_and_redo) }

// The page leaves Undo and Redo to a text field. This is for one whose typing is over.
pub fn press_in_a_finished_field(key: KeyEvent) {
  press(KeyEvent { ..key, in_text_field: false }, undo_and_redo)
}

fn press(key: KeyEvent, commands: [Command<Shortcut>]) {
  shortcut = @listener.press(key, commands) else return
  match shortcut {
    :undo => job.undo_report()
    :redo => job.redo_report()
    :close_card => job.choose(none)
  }
}

// The browser's own Undo has one history of typing for the whole page. So once it's done with the
// field that has the cursor, it would go on to another.
pub fn keep_undo_in_its_field(change: TextEvent) {
  if not change.input_type.starts_with("history") { return }
  field = browser.event_of(change.handle)?.target_element
  if field != document.active_element { change.prevent_default() }
}
