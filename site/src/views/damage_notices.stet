// Tells the officer when something can't be stored in the browser, or can't be read back.
import json { RawJson }
import widgets/dialog
import widgets/toasts
import ../rules/stored_text { name_in }
import ../state/desk
import ../state/saved

pub const storage_refusal = "The browser's storage is full or turned off."

pub fn report_failed_deletion() {
  toasts.show("Nothing was deleted. {storage_refusal}", kind: :error)
}

pub view DeskNotice() {
  if desk.has_failed {
    <p class="alert danger damage unkept" role="alert">
      "Your latest changes will be lost when you leave this page. {storage_refusal}"
    </p>
  }
  if desk.is_unreadable {
    <p class="alert warning damage" role="alert">
      "The plan that was on your desk can't be read, so the ministers' draft is there instead."
    </p>
  }
}

fn describe(entry: RawJson) -> Text {
  match name_in(entry) {
    some(name) => "A budget saved as “{name}” can't be read, so it isn't tested here."
    none => "Some of what was saved can't be read, so budgets may be missing here."
  }
}

action delete_unreadable(entries: List<RawJson>) {
  skip if running

  if await dialog.confirm("Delete what can't be read?", accept: "Delete", is_destructive: true) {
    if saved.delete_unreadable(entries) == :refused { report_failed_deletion() }
  }
}

pub view ShelfNotice() {
  if not saved.unreadable.is_empty() {
    <div class="alert warning damage">
      <div role="alert">
        for i, entry in saved.unreadable key i { <p>{describe(entry)}</p> }
      </div>
      <button class="link" on.click={delete_unreadable(saved.unreadable)}>
        "Delete what can't be read"
      </button>
    </div>
  }
}
