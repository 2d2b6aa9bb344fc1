// A reopened month that ends up empty, whose invoice is replaced by one for 0.00.
import csv
import test_tabs { BrowserTab, css, open_tab }
import ../clerk {
  backup_of, correct, issue_notes, listed, open_invoice, reopen_month, reprint, restore,
  top_of_sheet, with_january_issued, with_two_months_issued,
}

with test_tabs

// January was issued and reopened, and its only lot has moved to February, which is showing.
fn with_january_emptied() -> BrowserTab {
  tab = with_january_issued()
  expect top_of_sheet(tab) == ["January 2027 · No. 2027-01-001", "Issued 1 Mar 2027", "AED 834.75"]
  reopen_month(tab)
  tab.click("Movements")
  tab.click("Edit Tea arrival of 1 Jan 2027")
  tab.type("Date", "2027-02-01")
  tab.click("Save arrival")
  tab.click("Invoice")
  tab
}

const january_for_nothing: List<Text> = [
  "January 2027 · No. 2027-01-001-R1",
  "Replaces No. 2027-01-001",
  "Issued 1 Mar 2027",
  "AED 0.00",
]

test "a reopened month with nothing to bill is issued for 0.00, before the next" {
  tab = with_january_emptied()
  expect top_of_sheet(tab) == ["February 2027 · No. 2027-02-001", "Draft", "AED 787.50"]
  expect not tab.is_visible("Issue invoice")
  expect tab.is_visible("Issue January 2027 before this one.")

  tab.reload()
  tab.click("Issue invoice")
  expect top_of_sheet(tab) == january_for_nothing
  expect tab.texts(css(".totals dd")) == ["0.00", "0.00", "AED 0.00"]
  sent = reprint(tab)
  expect csv.rows(sent.csv, ',').size == 1 and sent.csv_name == "invoice-2027-01-001-R1.csv"

  tab.click("Next month")
  tab.click("Issue invoice")
  expect top_of_sheet(tab) == ["February 2027 · No. 2027-02-001", "Issued 1 Mar 2027", "AED 787.50"]
}

test "an invoice for 0.00 is corrected like any other, and reprints the same" {
  set_time_limit(2m)
  tab = with_january_emptied()
  tab.click("Previous month")
  tab.click("Issue invoice")
  sent = reprint(tab)
  tab.click("Next month")
  tab.click("Issue invoice")

  _ = correct(tab, "Tea arrival of 1 Feb 2027", [("Date", "2027-01-01")])
  expect listed(tab)
    == ["Debit note 2027-01-001-N1 | 834.75 | Draft", "Debit note 2027-02-001-N1 | 388.50 | Draft"]
  issue_notes(tab, "The first date was right")
  expect tab.texts(css(".refers-to")) == ["Corrects invoice No. 2027-01-001-R1"]
  expect tab.texts(css(".grand td")) == ["0.00", "834.75", "834.75"]

  elsewhere = open_tab("/", browser: "another")
  restore(elsewhere, backup_of(tab))
  for it in [tab, elsewhere] {
    open_invoice(it, "January")
    expect top_of_sheet(it) == january_for_nothing and reprint(it) == sent
    expect it.texts(css(".net strong")) == ["AED 834.75"] and not it.screen().contains("no invoice")
  }
}

test "each reopened month is replaced in its turn, even with no entries left" {
  set_time_limit(2m)
  tab = with_two_months_issued()
  reopen_month(tab)
  tab.click("Previous month")
  reopen_month(tab)
  tab.click("Movements")
  tab.click("Remove Tea arrival of 1 Jan 2027")

  open_invoice(tab, "February")
  expect tab.is_visible("Issue January 2027 before this one.")
  open_invoice(tab, "December")
  expect not tab.is_visible("Issue invoice")
  tab.click("Next month")
  tab.click("Issue invoice")
  expect top_of_sheet(tab) == january_for_nothing

  tab.click("Next month")
  for (number, replaced) in [("R1", "2027-02-001"), ("R2", "2027-02-001-R1")] {
    if number == "R2" { reopen_month(tab) }
    tab.click("Issue invoice")
    expect top_of_sheet(tab) == [
      "February 2027 · No. 2027-02-001-{number}",
      "Replaces No. {replaced}",
      "Issued 1 Mar 2027",
      "AED 0.00",
    ]
  }

  open_invoice(tab, "December")
  expect tab.is_visible("Nothing to bill for December 2026") and not tab.is_visible("Issue invoice")
}

test "an empty month has an invoice only if it was reopened, and offers an arrival while it's open" {
  tab = with_january_issued()
  reopen_month(tab)
  tab.click("Movements")
  tab.click("Remove Tea arrival of 1 Jan 2027")
  tab.click("Invoice")
  expect top_of_sheet(tab) == january_for_nothing[..2] + ["Draft", "AED 0.00"]
  expect tab.is_visible("Issue this for 0.00, to replace the invoice that was sent.")
  expect tab.is_visible("Record an arrival")

  tab.click("Issue invoice")
  expect top_of_sheet(tab) == january_for_nothing
  expect tab.texts(css(".totals dd")) == ["0.00", "0.00", "AED 0.00"]
  expect not tab.is_visible("Record an arrival") and tab.count(css(".terms")) == 0

  tab.click("Next month")
  expect tab.is_visible("Nothing to bill for February 2027") and tab.is_visible("Record an arrival")
  expect tab.count(css(".stamp, .totals, .issue-bar")) == 0 and not tab.is_visible("Issue invoice")
}

// An earlier version closed a reopened January without replacing its invoice, and then issued a
// note for it. Never write it again.
const unreplaced: [u8] = embed "../rules/golden/unreplaced.json"

test "older books that closed a reopened month without replacing it keep their papers" {
  tab = open_tab("/")
  older = unreplaced.trim().utf8_lossy()
  if each(true, false) { restore(tab, older) } else { tab.store(:unsent, "books", older) }
  expect backup_of(tab) == older and not tab.has_text(css("body"), "can't be restored")
  expect listed(tab) == [
    "Debit note 2027-01-001-N1 | 834.75 | Issued 1 Mar 2027",
    "Debit note 2027-02-001-N1 | 388.50 | Issued 1 Mar 2027",
  ]
  expect tab.texts(css(".refers-to")) == ["January 2027 had no invoice"]

  open_invoice(tab, "January")
  expect top_of_sheet(tab) == january_for_nothing[..2] and not tab.is_visible("Issue invoice")
  tab.click("Next month")
  expect top_of_sheet(tab) == ["February 2027 · No. 2027-02-001", "Issued 1 Mar 2027", "AED 787.50"]
}
