import json
import test_tabs { BrowserTab, css, open_tab }
import time { Date }
import ../clerk {
  add_late_service, choose, issue_notes, reopen_month, restore, saved_books, saved_text,
  start_empty_books,
}
import ../rules/invoice { Invoice }
import ../sample { sample_books }

with test_tabs

test "a yes to reopening one trader's month doesn't reopen another's" {
  tab = open_tab("/")
  tab.click("Issue invoice")
  choose(tab, "Traders", "Zanzibar Spice Company")
  tab.click("Issue invoice")
  tab.click("Reopen")

  // Another tab restores a backup from before the second trader came.
  tab.store(:unsent, "books", saved_text(tab).cut_text(`,{"name":"Zanzibar`).0 + "]}")
  tab.click("Reopen the month")
  expect tab.texts(css("h1")) == ["Al Noor General Trading"]
  expect tab.texts(css(".stamp")) == ["Issued 1 Mar 2027"]
}

// Every way there is to lose an invoice that has been issued.
table Retreat  | yes: Str {
  reopen       | "Reopen the month"
  undo_button  | "Go ahead"
  undo_key     | "Go ahead"
  undo_notice  | "Go ahead"
  redo         | "Go ahead"
  older_backup | "Go ahead"
  other_backup | "Go ahead"
  fresh_start  | "Go ahead"
}

fn attempt(retreat: Retreat, tab: BrowserTab) {
  match retreat {
    :reopen => tab.click("Reopen")
    :undo_button => tab.click("Undo last change")
    :undo_key => tab.press("ctrl+z")
    :undo_notice => tab.click("Undo")
    :redo => {
      reopen_month(tab)
      tab.click("Undo last change")
      tab.click("Redo")
    }
    :older_backup => restore(tab, json.encode(sample_books(Date { year: 2027, month: 3, day: 1 })))
    :other_backup => restore(tab, saved_text(tab).replace(`"cartons":132`, `"cartons":32`))
    :fresh_start => start_empty_books(tab, "Muscat Marine")
  }
}

fn sent_invoices(tab: BrowserTab) -> List<Invoice> {
  saved_books(tab).accounts
    .flat_map(account => account.issued.map(it => account.invoice_as_issued(it.month)))
}

test "an issued invoice is taken back only once the clerk has said yes" {
  tab = open_tab("/")
  tab.click("Issue invoice")
  sent = sent_invoices(tab)
  retreat = each(Retreat.all)
  attempt(retreat, tab)
  expect sent_invoices(tab) == sent

  is_agreed = each(false, true)
  if is_agreed { tab.click(retreat.yes) } else { tab.press("escape") }
  expect (sent_invoices(tab) != sent) == is_agreed
}

// Every way there is to lose or change a note that has been issued.
type NoteRetreat = undo | redo | older_backup | other_reason | other_entry | fresh_start

test "an issued note is taken back or changed only once the clerk has said yes" {
  set_time_limit(2m)
  tab = open_tab("/")
  add_late_service(tab, "1", "10")
  older = saved_text(tab)
  issue_notes(tab, "Missed job")
  sent = saved_text(tab)
  match each(NoteRetreat.all) {
    :undo => attempt(:undo_button, tab)
    :redo => {
      restore(tab, older)
      for button in ["Go ahead", "Undo last change", "Redo"] { tab.click(button) }
    }
    :older_backup => restore(tab, older)
    :other_reason => restore(tab, sent.replace("Missed job", "Late"))
    :other_entry => restore(tab, sent.replace("Fumigation", "Sweeping"))
    :fresh_start => attempt(:fresh_start, tab)
  }

  expect saved_text(tab) == sent
  expect tab.has_text(css("body"), "takes back Al Noor General Trading's note 2027-01-001-N1.")
  is_agreed = each(false, true)
  if is_agreed { tab.click("Go ahead") } else { tab.press("escape") }
  expect (saved_text(tab) != sent) == is_agreed
}

test "a correction is undone and redone without a question, since nothing issued changes" {
  tab = open_tab("/")
  add_late_service(tab, "1", "10")
  issue_notes(tab, "Missed job")
  tab.click("Movements")
  tab.click("Remove Ceylon tea withdrawal of 6 Jan 2027")
  tab.click("Remove as a correction")
  for button in ["Undo last change", "Redo"] {
    tab.click(button)
    expect tab.count(css("dialog")) == 0 and tab.is_visible("Issue the notes") == (button == "Redo")
  }
}
