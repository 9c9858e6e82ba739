import widgets/dialog
import widgets/toasts
import ../state/draft
import ../state/saved

// Asks the officer first, unless nothing would be lost. A yes covers only the plan it was for.
pub fn may_replace_desk() -> Bool {
  // A tab that's been frozen may not have heard what the others have stored.
  draft.read_again()
  saved.read_again()
  if not draft.is_only_copy() { return true }
  asked_about = draft.plan
  is_agreed = await dialog.confirm(
    "Discard the plan on your desk?",
    detail: "It isn't one of your saved budgets. To keep it, cancel and press Save budget.",
    accept: "Discard",
    is_destructive: true,
  )

  if not is_agreed { return false }
  draft.read_again()
  if draft.plan == asked_about { return true }
  toasts.show(
    "The plan on your desk has changed meanwhile, so nothing was discarded.",
    kind: :warning,
  )
  false
}
