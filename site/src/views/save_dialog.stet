import unicode
import widgets/dialog
import widgets/toasts
import ../rules/budget_names { desk_name, is_desk_name }
import ../rules/shelf { Budget }
import ../state/desk
import ../state/saved
import ./damage_notices { storage_refusal }
import ./refusal_notice { RefusalNotice }

pub fn may_replace(budget: Budget) -> Bool {
  claim if result { dialog.confirm returned true }

  await dialog.confirm(
    "Replace “{budget.name}”?",
    detail: "The budget that's saved under that name will be lost for good.",
    accept: "Replace",
    is_destructive: true,
  )
}

pub view SaveDialog(on.close) {
  var typed = ""
  var problem: Text? = none
  live name: Text = unicode.trim(@typed)

  action save() {
    skip if running

    if @name.is_empty() or is_desk_name(@name) { return }
    budget = Budget { name: @name, plan: desk.plan }
    replacing = saved.named(budget.name)
    if replacing is some(other) and not await may_replace(other) { return }
    match saved.save(budget, replacing) {
      :done => {
        toasts.show("Saved “{budget.name}”. It's under Stress test.", kind: :success)
        await on.close()
      }
      :outdated => {
        name_held = replacing?.name else budget.name
        @problem = "“{name_held}” has changed in another tab, so nothing was replaced."
      }
      :refused => @problem = "This budget wasn't saved. {storage_refusal}"
    }
  }

  <dialog.Dialog aria-label="Save this budget" on.close={on.close()}>
    <h2>"Save this budget"</h2>
    <RefusalNotice/>
    <form on.submit={save()}>
      <label>
        "Name"
        <input
          autofocus
          maxlength="40"
          autocomplete="off"
          value={edit @typed}
          // The browser's undo would reach the name from the question that's over it.
          on.beforeinput={if save.running { event.prevent_default() }}
        />
      </label>
      if is_desk_name(@name) {
        <p class="warning" role="status">
          "“{desk_name}” is the stress test's name for the plan you're working on. Choose another."
        </p>
      } else if saved.has(@name) {
        <p class="warning" role="status">"A saved budget has this name, and will be replaced."</p>
      }
      if @problem is some(problem) { <p class="danger" role="alert">{problem}</p> }
      <footer>
        <button type="button" on.click={on.close()}>"Cancel"</button>
        <button class="primary" disabled={@name.is_empty() or is_desk_name(@name)}>
          if saved.has(@name) and not is_desk_name(@name) { "Replace" } else { "Save" }
        </button>
      </footer>
    </form>
  </dialog.Dialog>
}
