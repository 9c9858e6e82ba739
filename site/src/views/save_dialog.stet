import unicode
import widgets/dialog
import widgets/toasts
import ../rules/shelf { Budget }
import ../state/draft
import ../state/saved
import ./damage_notices { storage_refusal }

pub view SaveDialog(on.close) {
  var typed = ""
  var was_refused = false
  live name: Text = unicode.trim(@typed)

  fn save() {
    if @name.is_empty() { return }
    @was_refused = not saved.save(Budget { name: @name, plan: draft.plan })
    if @was_refused { return }
    toasts.show("Saved “{@name}”. It's under Stress test.", kind: :success)
    on.close()
  }

  <dialog.Dialog aria-label="Save this budget" on.close={on.close()}>
    <h2>"Save this budget"</h2>
    <form on.submit={save()}>
      <label>
        "Name"
        <input autofocus maxlength="40" autocomplete="off" value={edit @typed}/>
      </label>
      if saved.has(@name) {
        <p class="warning" role="status">"A saved budget has this name, and will be replaced."</p>
      }
      if @was_refused {
        <p class="danger" role="alert">"This budget wasn't saved. {storage_refusal}"</p>
      }
      <footer>
        <button type="button" on.click={on.close()}>"Cancel"</button>
        <button class="primary" disabled={@name.is_empty()}>
          if saved.has(@name) { "Replace" } else { "Save" }
        </button>
      </footer>
    </form>
  </dialog.Dialog>
}
