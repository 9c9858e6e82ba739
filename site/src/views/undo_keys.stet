// What the keys for Undo and Redo do, on the page and in a figure's field.
import browser
import widgets/shortcuts
import ../rules/typing { Typing }
import ../state/desk

type Command = undo | redo

const commands = [
  shortcuts.Command { id: Command.undo, label: "Undo", keys: "mod+z" },
  shortcuts.Command { id: Command.redo, label: "Redo", keys: "mod+shift+z" },
]

// Browsers redo typing on Ctrl+Y too. A field refuses the browser's redo, so it does that job
// itself. These keys are never the page's Redo.
const browser_redo_keys = "mod+y"

var listener = shortcuts.Listener()

pub fn press_on_page(key: KeyEvent) {
  match @listener.press(key, commands) else return {
    :undo => desk.undo()
    :redo => desk.redo()
  }
}

// The page's listener leaves these keys to a field, whose own typing comes first. Returns the
// typing as the keys leave it.
pub fn press_in_field(key: KeyEvent, take typing: Typing) -> Typing {
  keys = shortcuts.keys_of(key) else return typing
  match commands.first_where(it => it.keys == keys)?.id {
    some(:undo) => if not typing.undo() { desk.undo() }
    some(:redo) => if not typing.redo() { desk.redo() }
    none if keys == browser_redo_keys and typing is :taken_back(_) => _ = typing.redo()
    none => return typing
  }

  key.prevent_default()
  typing
}

// The browser has one undo list for the whole page, and its edits outlast their taking effect. So
// it's never let loose on a figure, whether from a dialog, a menu or another field. At most, it
// takes back the field's typing.
pub fn refuse_browser_undo(handle: EventHandle, edit typing: Typing) {
  change = browser.event_of(handle)?.as<browser.InputEvent>() else return
  if change.input_type.starts_with("history") { change.prevent_default() }
  if change.input_type == "historyUndo" and typing is :typed(_) { _ = typing.undo() }
}
