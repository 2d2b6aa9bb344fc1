// Another tab gets there first, and this one may not have heard, as when it was frozen.
import test_tabs { BrowserTab, css, open_tab }
import ../clerk { add_late_service, issue_notes, saved_text }

with test_tabs

// The sample, with a note that waits and a change to undo.
fn with_a_correction(browser: Str) -> BrowserTab {
  tab = open_tab("/", browser: browser)
  add_late_service(tab, "1", "10")
  tab.click("Movements")
  tab
}

table Change | button: Str        | refusal: Str {
  entry      | "Save withdrawal"  | "This entry has been changed or removed in another tab."
  goods      | "Save"             | "These goods have changed since the form was opened. Cancel, and open it again."
  notes      | "Issue"            | "What this form was opened for has changed since, so it can't be saved. Cancel, and open it again."
  undo       | "Undo last change" | "Another tab has saved the books since, so nothing was undone. Reload to see what it saved."
}

fn begin(change: Change, tab: BrowserTab) {
  match change {
    :entry => {
      tab.click("Edit Medjool dates withdrawal of 27 Feb 2027")
      tab.type("Cartons", "71")
    }
    :goods => {
      tab.click("Rename goods")
      tab.type("Goods", "Medjool dates")
      tab.type("New name", "Dates")
    }
    :notes => {
      tab.click("Issue the notes")
      tab.type("Reason", "Missed job")
    }
    :undo => {}
  }
}

test "a change is refused, and says why, even if this tab missed the save that overtook it" {
  set_time_limit(2m)
  other = with_a_correction("another")
  other.click("Remove Medjool dates withdrawal of 27 Feb 2027")
  add_late_service(other, "1", "10")
  change = each(Change.all)
  if change == :notes and each(false, true) { issue_notes(other, "Late") }

  tab = with_a_correction("this")
  begin(change, tab)
  tab.store(:unsent, "books", saved_text(other), is_heard: false)
  tab.click(change.button)
  expect tab.is_visible(change.refusal) and saved_text(tab) == saved_text(other)
}

test "the form of an entry that has gone first says what's wrong with its own fields" {
  (first, second) = (open_tab("/"), open_tab("/"))
  for tab in [first, second] { tab.click("Movements") }
  first.click("Edit Relabeling in Arabic service of 11 Feb 2027")
  second.click("Remove Relabeling in Arabic service of 11 Feb 2027")
  expect first.texts(css("dialog .alert")) == [Change.entry.refusal]

  first.type("Date", "1999-02-11")
  expect first.texts(css("dialog .alert")) == ["Enter a date from 2000 to 2099."]
  first.type("Date", "2027-02-11")
  first.type("Service", " ")
  first.click("Save service")
  expect first.texts(css("dialog .alert")) == ["Something above is still blank, or needs mending."]
}
