// What the clerk is asked before a change that could do harm.
import widgets/dialog
import widgets/toasts
import ../rules/books { Books }
import ../words/refusals { explain_loss }
import ./store

// A yes counts only if the books are still the ones that were asked about.
pub fn confirm(question: Str, detail: Str, accept: Str) -> Bool {
  asked_at = store.change_count
  if not await dialog.confirm(question, detail: detail, accept: accept) { return false }
  if store.change_count != asked_at {
    toasts.show("The books changed while you were asked, so nothing was done.", kind: :warning)
  }

  store.change_count == asked_at
}

// Replacing the books goes around the rule that only reopening takes an invoice back, so it asks.
pub fn may_replace_books(replacement: Books) -> Bool {
  (lost, lost_notes) =
    (store.books.invoices_lost_in(replacement), store.books.notes_lost_in(replacement))
  if store.is_sample or (lost.is_empty() and lost_notes.is_empty()) { return true }
  await confirm("Take back what's been issued?", explain_loss(lost, lost_notes), "Go ahead")
}
