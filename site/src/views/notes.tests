// Corrections to closed months, and the credit and debit notes that come of them.
import csv
import test_tabs { BrowserTab, css, open_tab }
import ../clerk {
  Reprint, add_late_service, backup_of, correct, fill_in_lot, fill_in_withdrawal, issue_notes,
  listed, open_invoice, rename_trader, reprint, reprint_invoice, restore, set_first_rate,
  start_afresh, top_of_sheet, with_january_issued, with_two_months_issued,
}
import ../rules/tariff { Aed }

with test_tabs

fn open_note(tab: BrowserTab, number: Str) {
  tab.click("Notes")
  tab.click(css(".listed-note", showing: number))
}

fn rows(tab: BrowserTab) -> List<Text> {
  tab.texts(css(".differences strong, .sums th, .differences td"))
    .chunks(4)
    .map(it => it.join(" | "))
}

fn both_invoices(tab: BrowserTab) -> List<Reprint> {
  [reprint_invoice(tab, "January"), reprint_invoice(tab, "February")]
}

fn withdraw_late(tab: BrowserTab) {
  fill_in_withdrawal(tab, "2027-01-20", "Tea (400)", "120")
  tab.click("Save as a correction")
}

test "a late withdrawal is credited at each month's own tariff, and leaves the invoices alone" {
  tab = with_two_months_issued()
  sent = both_invoices(tab)
  set_first_rate(tab, "3.00")
  withdraw_late(tab)
  open_invoice(tab, "March")
  expect tab.texts(css(".due strong")) == ["AED 1,462.65"]

  issue_notes(tab, "Late delivery note")
  expect both_invoices(tab) == sent
  expect tab.texts(css(".listed-note span, .net > *"))
    == ["Credit note 2027-02-001-N1", "−352.80", "Net total", "AED 823.20"]
  tab.click("Previous month")
  expect tab.texts(css(".net strong")) == ["AED 819.00"]

  tab.click(css(".listed-note"))
  expect tab.texts(css(".sheet h2, .reference, .refers-to, .due strong, .reason span")) == [
    "Credit note",
    "January 2027 · No. 2027-01-001-N1",
    "Corrects invoice No. 2027-01-001",
    "AED 15.75",
    "Late delivery note",
  ]
  expect rows(tab) == [
    "Tea | 615.00 | 528.00 | −87.00",
    "Handling out | 0.00 | 72.00 | 72.00",
    "Subtotal | 795.00 | 780.00 | −15.00",
    "VAT at 5% | 39.75 | 39.00 | −0.75",
    "Total, AED | 834.75 | 819.00 | −15.75",
  ]
  expect tab.is_visible("310 pallet-days before, 277 now")

  note = reprint(tab)
  days = csv.rows(note.csv, ',')
  expect note.csv_name == "note-2027-01-001-N1.csv"
  expect days[1..].map(day => day[0]).min() == "2027-01-20" and days.size == 13
  expect days[1..].sum(day => Aed.read(day[7]) else panic("that's not an amount")) == -15
}

fn reprints(tab: BrowserTab, suffixes: [Str]) -> List<Reprint> {
  var papers = List<Reprint>()
  for suffix in suffixes {
    for month in ["01", "02"] {
      open_note(tab, "2027-{month}-001-{suffix}")
      papers.push(reprint(tab))
    }
  }

  papers
}

test "each note starts from the last, and all of them outlast a reload and a backup" {
  set_time_limit(2m)
  tab = with_two_months_issued()
  invoices = both_invoices(tab)
  set_first_rate(tab, "3.00")
  withdraw_late(tab)
  issue_notes(tab, "Late delivery note")
  var sent = reprints(tab, ["N1"])

  rename_trader(tab, "Muscat FZCO", "")
  _ = correct(tab, "Tea withdrawal of 20 Jan 2027", [("Cartons", "200")])
  issue_notes(tab, "Miscounted")
  sent.append(reprints(tab, ["N2"]))
  expect rows(tab)[..2]
    == ["Tea | 784.00 | 560.00 | −224.00", "Top-up to the minimum | 0.00 | 190.00 | 190.00"]

  tab.click("Movements")
  tab.click("Remove Tea withdrawal of 20 Jan 2027")
  tab.click("Remove as a correction")
  issue_notes(tab, "Another trader's")
  sent.append(reprints(tab, ["N3"]))
  expect listed(tab)[..4] == [
    "Debit note 2027-01-001-N3 | 26.25 | Issued 1 Mar 2027",
    "Debit note 2027-02-001-N3 | 388.50 | Issued 1 Mar 2027",
    "Credit note 2027-01-001-N2 | −10.50 | Issued 1 Mar 2027",
    "Credit note 2027-02-001-N2 | −35.70 | Issued 1 Mar 2027",
  ]
  expect sent.map(it => it.words.join("").contains("Muscat Marine"))
    == [true, true, false, false, false, false]

  tab.reload()
  elsewhere = open_tab("/", browser: "another")
  restore(elsewhere, backup_of(tab))
  for it in [tab, elsewhere] {
    expect reprints(it, ["N1", "N2", "N3"]) == sent and both_invoices(it) == invoices
  }
}

test "an older lot is drawn on afresh, and its month is billed though it had no invoice" {
  tab = with_january_issued()
  fill_in_withdrawal(tab, "2027-02-15", "Tea (400)", "400")
  tab.click("Save withdrawal")
  tab.click("Issue invoice")
  expect tab.texts(css(".due strong")) == ["AED 882.00"]

  fill_in_withdrawal(tab, "2027-01-20", "Tea (400)", "1")
  tab.click("Save as a correction")
  expect tab.is_visible(
    "That would leave the withdrawal from Tea on 15 Feb 2027 short by 1 carton."
  )
  tab.click("Cancel")

  tab.click("Tariff")
  tab.type("Monthly minimum, AED", "900")
  tab.click("Save tariff")
  fill_in_lot(tab, "Z", "Tea", "2026-12-20", "80")
  tab.click("Save as a correction")
  expect tab.is_visible("December 2026 had no invoice") and tab.count(css(".totals")) == 0
  tab.click("Movements")
  expect tab.is_visible("80 from Z, 320 from A (oldest first)")
  expect listed(tab) == [
    "Debit note 2026-12-001-N1 | 787.50 | Draft",
    "Debit note 2027-01-001-N1 | 203.70 | Draft",
    "Debit note 2027-02-001-N1 | 235.20 | Draft",
  ]
  expect tab.texts(css(".refers-to")) == ["December 2026 had no invoice"]

  open_invoice(tab, "February")
  tab.click(css(".summary", showing: "Handling out"))
  tab.type("Day", "15")
  expect tab.texts(css(".story span")) == ["400 from A."]
}

test "an invoice keeps a lot that's moved and renamed, and moving it back ends the drafts" {
  tab = with_two_months_issued()
  _ = correct(tab, "Tea arrival of 1 Jan 2027", [("Date", "2027-02-01"), ("Lot", "A2")])
  expect listed(tab) == [
    "Credit note 2027-01-001-N1 | −834.75 | Draft",
    "Credit note 2027-02-001-N1 | −388.50 | Draft",
  ]
  expect tab.texts(css(".differences small"))[..2]
    == ["A · in 1 Jan 2027", "310 pallet-days before, 0 now"]
  open_note(tab, "2027-02")
  expect tab.texts(css(".differences small"))[..2]
    == ["A2 · in 1 Feb 2027", "Was Tea, A · in 1 Jan 2027"]

  open_invoice(tab, "January")
  tab.click(css(".summary", showing: "A · in 1 Jan 2027"))
  expect tab.texts(css(".strip .count")).count(it => it == "10") == 31
  expect correct(tab, "Tea arrival of 1 Feb 2027", [("Date", "2027-01-01")])
    == "January 2027 would no longer be credited AED 834.75. February 2027 would no longer be credited AED 388.50."
  expect listed(tab).is_empty() and not tab.is_visible("Issue the notes")
}

test "a note's VAT is the difference between the two, and isn't rounded afresh" {
  tab = with_two_months_issued()
  for vat in ["VAT at 5% | 39.75 | 39.76 | 0.01", "VAT at 5% | 39.76 | 39.76 | 0.00"] {
    add_late_service(tab, "1", "0.10")
    tab.click("See the notes")
    issue_notes(tab, "Missed job")
    expect rows(tab)[2] == vat
  }

  expect listed(tab) == [
    "Debit note 2027-01-001-N2 | 0.10 | Issued 1 Mar 2027",
    "Debit note 2027-01-001-N1 | 0.11 | Issued 1 Mar 2027",
  ]

  tab.click("Undo last change")
  expect tab.has_text(css("dialog"), "This takes back Muscat Marine's note 2027-01-001-N2.")
  tab.click("Go ahead")
  expect listed(tab)[0] == "Debit note 2027-01-001-N2 | 0.10 | Draft"
}

test "no note waits while a month stays under its minimum" {
  tab = with_two_months_issued(cartons: "80")
  add_late_service(tab, "100", "1.25")
  expect listed(tab).is_empty()
  add_late_service(tab, "400", "1.25")
  expect listed(tab) == ["Debit note 2027-01-001-N1 | 35.70 | Draft"]
  expect rows(tab)[..4] == [
    "Fumigation | 0.00 | 125.00 | 125.00",
    "Fumigation | 0.00 | 500.00 | 500.00",
    "Top-up to the minimum | 591.00 | 0.00 | −591.00",
    "Subtotal | 750.00 | 784.00 | 34.00",
  ]
}

test "a reopened month takes in its corrections, but one with an issued note stays closed" {
  tab = with_two_months_issued()
  withdraw_late(tab)
  tab.click("Next month")
  tab.click("Reopen")
  tab.click("Reopen the month")
  expect tab.texts(css(".reference, .due strong"))
    == ["February 2027 · No. 2027-02-001-R1", "AED 823.20"]
  expect not tab.is_visible("Issue invoice")
  expect listed(tab) == ["Credit note 2027-01-001-N1 | −15.75 | Draft"]

  issue_notes(tab, "Late delivery note")
  for button in [
    "Invoice", "Issue invoice", "Reopen", "Reopen the month", "Previous month", "Reopen",
  ] {
    tab.click(button)
  }

  expect tab.has_text(css("body"), "January 2027 can't be reopened, since it has an issued note.")
  expect tab.count(css("dialog")) == 0 and tab.texts(css(".stamp")) == ["Issued 1 Mar 2027"]
}

test "a note follows corrections until it's issued, and only then counts in the net total" {
  tab = with_january_issued()
  add_late_service(tab, "1", "100.00")
  expect tab.texts(css(".net > *")) == ["Net total, without the draft", "AED 834.75"]
  tab.click("Notes")
  expect tab.texts(css(".issue-bar p")) == ["This draft follows any further corrections."]

  issue_notes(tab, "Missed job")
  expect tab.texts(css(".issue-bar p")) == ["This note stays as it was issued."]
  tab.click("Invoice")
  expect tab.texts(css(".net > *")) == ["Net total", "AED 939.75"]
}

test "a month that closed without an invoice is billed by a note, which keeps the next closed" {
  tab = with_january_issued()
  add_late_service(tab, "1", "100.00", day: "2026-12-20")
  expect tab.texts(css(".sheet .empty > *"))
    == ["December 2026 had no invoice", "It was closed without one, so it's billed by notes."]
  expect tab.count(css(".totals, .stamp, .issue-bar")) == 0 and not tab.is_visible("Issue invoice")

  issue_notes(tab, "Missed job")
  expect listed(tab) == ["Debit note 2026-12-001-N1 | 787.50 | Issued 1 Mar 2027"]
  open_invoice(tab, "January")
  tab.click("Reopen")
  expect tab.is_visible(
    "January 2027 can't be reopened, since that would open December 2026, which has an issued note. Correct its entries instead."
  )
  expect tab.count(css("dialog")) == 0
  expect top_of_sheet(tab) == ["January 2027 · No. 2027-01-001", "Issued 1 Mar 2027", "AED 834.75"]
}

test "a note's number leaves out the revision of the invoice that it corrects" {
  tab = open_tab("/")
  for button in ["Previous month", "Reopen", "Reopen the month", "Issue invoice"] {
    tab.click(button)
  }

  add_late_service(tab, "1", "10")
  tab.click("See the notes")
  expect tab.texts(css(".reference, .refers-to"))
    == ["January 2027 · No. 2027-01-001-N1", "Corrects invoice No. 2027-01-001-R1"]
}

test "a note fits a phone, and a note and an invoice are each printed alone" {
  tab = open_tab("/")
  add_late_service(tab, "1000", "1000")
  issue_notes(tab, "x".repeat(120))
  tab.resize(360, 740)
  for (name, beside) in [("Notes", ".listed-note"), ("Invoice", ".net")] {
    tab.click(name)
    expect tab.is_visible(css(beside)) and not tab.overflows_horizontally(css("html"))
    tab.set_printing(true)
    expect tab.count(css(".sheet")) == 1 and tab.is_visible(css(".terms"))
    expect tab.is_visible(css(".differences")) == (name == "Notes")
    for part in [beside, ".top-bar", ".issue-bar", ".heading"] {
      expect not tab.is_visible(css(part))
    }

    tab.set_printing(false)
  }
}

const second_backup: [u8] = embed "../rules/golden/second_backup.json"

test "a backup from before corrections can be corrected" {
  tab = open_tab("/")
  start_afresh(tab)
  restore(tab, second_backup.utf8_lossy())
  open_invoice(tab, "January")
  expect tab.texts(css(".due strong")) == ["AED 2,135.70"] and listed(tab).is_empty()

  fill_in_withdrawal(tab, "2027-01-12", "Ceylon tea (350)", "150")
  tab.click("Save as a correction")
  expect listed(tab) == ["Credit note 2027-01-001-N1 | −224.70 | Draft"]
  open_invoice(tab, "February")
  expect tab.texts(css(".due strong")) == ["AED 3,040.49"]
  tab.click("Movements")
  expect tab.has_text(css("tbody"), "15 from L-101, 225 from L-103 (oldest first)")
}
