import widgets/dialog
import widgets/toasts
import ../rules/replacement { Replacement }
import ../state/desk
import ../state/saved

// Asks the officer first, unless nothing would be lost. A yes covers only the plan it was for.
pub fn may_replace_desk(replacement: Replacement) -> Bool {
  // A tab that's been frozen may not have heard what the others have stored.
  desk.read_again()
  saved.read_again()
  if not desk.would_lose_only_copy(replacement) { return true }
  asked_about = desk.plan
  (question, why) = if replacement == :original_figures {
    ("Discard the figures that you've changed?", "The plan that has them isn't a saved budget.")
  } else {
    ("Discard the plan on your desk?", "It isn't one of your saved budgets.")
  }

  is_agreed = await dialog.confirm(
    question,
    detail: "{why} To keep it, cancel and press Save budget.",
    accept: "Discard",
    is_destructive: true,
  )

  if not is_agreed { return false }
  desk.read_again()
  if desk.plan == asked_about { return true }
  toasts.show(
    "The plan on your desk has changed meanwhile, so nothing was discarded.",
    kind: :warning,
  )
  false
}
