// The field in which one figure is typed, with its original and the reason for any refusal.
import browser
import page
import widgets/shortcuts
import ../rules/figures { Figure, originals }
import ../rules/nation { calendar_year }
import ../rules/typed_figure { reason, value_text }
import ../state/desk
import ../state/refusals

pub fn label_of(figure: Figure) -> Text {
  match figure {
    :reserve => "Opening reserve"
    :year(year, item) => "{item.label}, {calendar_year(year)}"
    :ministry(ministry, item) => "{item.label}, {ministry.title}"
    :project(project, item) => "{item.label}, {project.title}"
  }
}

pub view FigureField(figure: Figure) {
  var notes_id: HtmlName = "notes-{page.uuid()}"

  // What's in the field, until it takes effect or is refused.
  var entry: Text? = none

  // The entry that Ctrl+Z has just taken back, for Redo's keys.
  var taken_back: Text? = none
  live current = desk.plan.figures().get(figure)
  live is_changed = @current != originals.get(figure)

  fn enter() {
    @taken_back = none
    typed = replace(edit @entry, none) else return
    match typed_figure.read(figure, typed) {
      :accepted(value) => desk.set_figure(figure, value)
      :refused(why) => refusals.add(figure, why)
    }
  }

  fn note_typing(text: Str) {
    (@entry, @taken_back) = (text, none)
    refusals.forget(figure)
  }

  fn undo() {
    @taken_back = @entry.take()
    if @taken_back is none { desk.undo() }
  }

  fn redo() {
    if @entry is none { @entry = @taken_back.take() }
    if @entry is none { desk.redo() }
  }

  // The page's shortcuts leave these keys to a field.
  fn press(key: KeyEvent) {
    if key.key == "Enter" { return enter() }
    match shortcuts.keys_of(key) else return {
      "mod+z" => undo()
      "mod+shift+z" => redo()
      "mod+y" if @taken_back is not none => redo()
      else => return
    }

    key.prevent_default()
  }

  // The browser has one undo list for the whole page, and its edits outlast their taking effect. So
  // it's never let loose on a figure, whether from a dialog, a menu or another field.
  fn refuse_browser_undo(handle: EventHandle) {
    change = browser.event_of(handle)?.as<browser.InputEvent>() else return
    if change.input_type.starts_with("history") { change.prevent_default() }
    if change.input_type == "historyUndo" and @entry is not none { undo() }
  }

  <div class="figure-field" class.changed={@is_changed}>
    <input
      aria-label={label_of(figure)}
      aria-describedby={@notes_id}
      autocomplete="off"
      // A phone's keypad for decimals may have no minus sign.
      inputmode={if figure == :reserve { "text" } else { "decimal" }}
      value={@entry else value_text(figure, @current)}
      on.beforeinput={refuse_browser_undo(event.handle)}
      on.input={note_typing(value)}
      on.change={enter()}
      on.blur={enter()}
      on.keydown={press(event)}
    />
    <div class="notes" id={@notes_id}>
      if @is_changed {
        <small class="original">"Original: {value_text(figure, originals.get(figure))}"</small>
      }
      if refusals.of(figure) is some(why) {
        <small class="refusal danger" role="alert">"Not changed. {reason(figure, why)}"</small>
      }
    </div>
  </div>
}
