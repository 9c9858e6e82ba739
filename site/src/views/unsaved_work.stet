import widgets/dialog
import ../state/draft

// Asks the officer first, unless nothing would be lost.
pub fn may_replace_desk() -> Bool {
  if not draft.is_only_copy() { return true }
  await dialog.confirm(
    "Discard the plan on your desk?",
    detail: "It isn't one of your saved budgets. To keep it, cancel and press Save budget.",
    accept: "Discard",
    is_destructive: true,
  )
}
