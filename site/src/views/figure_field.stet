// The field in which one figure is typed, with its original and the reason for any refusal.
import page
import ../rules/figures { Figure, originals }
import ../rules/typed_figure { reason, value_text }
import ../rules/typing { Typing }
import ../state/desk
import ../state/refusals
import ./undo_keys { press_in_field, refuse_browser_undo }

pub view FigureField(figure: Figure) {
  var notes_id: HtmlName = "notes-{page.uuid()}"
  var typing = Typing.idle
  live current = desk.plan.figures().get(figure)
  live is_changed = @current != originals.get(figure)

  fn enter() {
    typed = @typing.finish() else return
    match typed_figure.read(figure, typed) {
      :accepted(value) => desk.set_figure(figure, value)
      :refused(why) => refusals.add(figure, why)
    }
  }

  fn note_typing(text: Str) {
    @typing = :typed(text)
    refusals.forget(figure)
  }

  fn press(key: KeyEvent) {
    if key.key == "Enter" { enter() } else { @typing = press_in_field(key, @typing) }
  }

  <div class="figure-field" class.changed={@is_changed}>
    <input
      aria-label={figure.label()}
      aria-describedby={@notes_id}
      autocomplete="off"
      // A phone's keypad for decimals may have no minus sign.
      inputmode={if figure == :reserve { "text" } else { "decimal" }}
      value={@typing.text() else value_text(@current)}
      on.beforeinput={refuse_browser_undo(event.handle, edit @typing)}
      on.input={note_typing(value)}
      on.change={enter()}
      on.blur={enter()}
      on.keydown={press(event)}
    />
    <div class="notes" id={@notes_id}>
      if @is_changed {
        <small class="original">"Original: {value_text(originals.get(figure))}"</small>
      }
      if refusals.of(figure) is some(why) {
        <small class="refusal danger" role="alert">"Not changed. {reason(figure, why)}"</small>
      }
    </div>
  </div>
}
