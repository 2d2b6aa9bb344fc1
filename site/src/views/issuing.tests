import csv
import test_tabs { BrowserTab, css, open_tab }
import ../clerk {
  backup_of, choose, correct, fill_in_withdrawal, rename_trader, rename_warehouse, reopen_month,
  reprint, reprint_invoice, restore, set_first_rate, top_of_sheet, turn_to, with_january_issued,
}
import ../rules/tariff { Aed }

with test_tabs

test "issuing a month closes it, and reopening it asks first" {
  tab = open_tab("/")
  expect tab.texts(css(".stamp")) == ["Draft"]
  tab.click("Issue invoice")
  expect tab.texts(css(".stamp")) == ["Issued 1 Mar 2027"]
  expect tab.texts(css(".total dd")) == ["AED 3,613.79"]

  tab.click("Add withdrawal")
  expect tab.value("Date") == "2027-03-01"
  tab.click("Cancel")

  tab.click("Reopen")
  tab.click("Cancel")
  expect tab.is_visible("This month is closed, so a change to it is a correction.")
  tab.click("Reopen")
  tab.click("Reopen the month")
  expect tab.texts(css(".stamp")) == ["Draft"]
}

test "an issued invoice reads the same after a new tariff, a later entry and a reload" {
  tab = open_tab("/")
  sent = reprint_invoice(tab, "December")
  on_screen = tab.texts(css(".sheet"))
  expect tab.texts(css(".stamp")) == ["Issued 1 Jan 2027"]

  tab.click("Tariff")
  for label in [
    "Rate of step 1",
    "Handling in, AED a pallet",
    "Monthly minimum, AED",
    "VAT, percent",
  ] {
    tab.type(label, "1")
  }

  // Before VAT, February's storage is 435.00 less and its handling 238.00, and March's 256.50.
  expect tab.texts(css(".effect")) == [
    "December 2026 is closed, so its invoice won't change. Open months will. "
      + "February's total goes from AED 3,613.79 to AED 2,796.39. "
      + "March's total goes from AED 3,890.78 to AED 3,483.49.",
  ]
  tab.click("Save tariff")
  tab.click("Movements")
  tab.click("Remove Ceylon tea withdrawal of 7 Feb 2027")

  tab.reload()
  expect tab.texts(css(".totals dt"))[1] == "VAT at 1%"
  expect reprint_invoice(tab, "December") == sent and tab.texts(css(".sheet")) == on_screen
}

test "a month can't be issued early or out of turn" {
  tab = open_tab("/")
  tab.click("Next month")
  expect tab.is_visible("Priced through 31 Mar 2027, as if nothing else moves.")
  expect not tab.is_visible("Issue invoice")

  tab.click("Previous month")
  tab.click("Previous month")
  tab.click("Reopen")
  tab.click("Reopen the month")
  tab.click("Next month")
  expect tab.is_visible("Issue January 2027 before this one.")
    and not tab.is_visible("Issue invoice")
}

test "the statement's rows add up to the subtotal" {
  tab = open_tab("/")
  tab.click("Download the days as CSV")
  [file] = tab.downloads() else panic("there should be one download")
  rows = csv.rows(file.text(), ',')
  expect file.name == "invoice-2027-02-001.csv"
  expect rows[1] == ["2027-02-01", "Ceylon tea", "L-101", "50", "9", "4.00", "36.00"]
  expect rows[1..].sum(row => Aed.read(row[6]) else panic("that's not an amount")) == 3441.70
}

test "the statement has the top-up too" {
  tab = open_tab("/")
  tab.click("Previous month")
  tab.click("Previous month")
  tab.click("Download the days as CSV")
  expect csv.rows(tab.downloads()[0].text(), ',').last()
    == ["2026-12-31", "Top-up to the minimum", "", "", "1", "204.00", "204.00"]
}

test "only the invoice is printed" {
  tab = open_tab("/")
  tab.set_printing(true)
  expect tab.is_visible(css(".totals")) and tab.is_visible(css(".stamp"))
  for part in [".floor", ".top-bar", ".issue-bar", ".heading"] {
    expect not tab.is_visible(css(part))
  }
}

test "one stray Undo doesn't take back an invoice that has been issued" {
  tab = open_tab("/")
  tab.click("Issue invoice")
  tab.click("Movements")
  tab.press("ctrl+z")
  tab.reload()
  tab.click("Movements")
  expect tab.texts(css("tbody tr > :nth-child(7)")).count(it => it == "Invoiced") == 12
}

fn parties(tab: BrowserTab) -> List<Text> { tab.texts(css(".party strong, .party span")) }

const gate_seven_address = "Warehouse 14, South Zone Jebel Ali Free Zone, Dubai"

// Starts from the sample's February, after both parties have been renamed.
fn expect_only_the_draft_renamed(tab: BrowserTab) {
  expect parties(tab) == ["Dock Nine", gate_seven_address, "Al Noor FZCO", "TRN 100200300"]
  expect tab.texts(css(".stamp, .total dd")) == ["Draft", "AED 3,613.79"]
  tab.click("Previous month")
  expect tab.texts(css(".reference")) == ["January 2027 · No. 2027-01-001"]
  expect parties(tab) == [
    "Gate Seven Logistics FZE", gate_seven_address,
    "Al Noor General Trading", "Al Ras, Deira, Dubai",
  ]
}

fn rename_both(tab: BrowserTab) {
  rename_trader(tab, "Al Noor FZCO", "TRN 100200300")
  rename_warehouse(tab, "Dock Nine")
}

test "an issued invoice keeps its names, through a reload and a backup" {
  tab = open_tab("/")
  rename_both(tab)
  expect_only_the_draft_renamed(tab)
  tab.reload()
  expect_only_the_draft_renamed(tab)

  elsewhere = open_tab("/", browser: "another")
  restore(elsewhere, backup_of(tab))
  expect_only_the_draft_renamed(elsewhere)
}

const first_backup: [u8] = embed "../rules/golden/first_backup.json"

test "an invoice in older books keeps the names that those books hold" {
  tab = open_tab("/")
  older = first_backup.utf8_lossy()
  if each(true, false) { restore(tab, older) } else { tab.store(:unsent, "books", older) }
  expect tab.count(css(".notice")) == 0
  rename_both(tab)
  tab.reload()
  expect_only_the_draft_renamed(tab)
}

// Everything that a clerk can do to the books while January stays issued.
type Later =
  | rename_trader
  | readdress_trader
  | rename_warehouse
  | readdress_warehouse
  | add_trader
  | change_tariff
  | remove_entry
  | add_late_withdrawal
  | rename_lot
  | remove_invoiced_entry
  | issue_february
  | issue_and_reopen_february

fn carry_out(later: Later, tab: BrowserTab) {
  match later {
    :rename_trader => rename_trader(tab, "Al Noor FZCO", "Al Ras, Deira, Dubai")
    :readdress_trader => rename_trader(tab, "Al Noor General Trading", "TRN 100200300")
    :rename_warehouse => rename_warehouse(tab, "Dock Nine")
    :readdress_warehouse => {
      choose(tab, "Books", "Warehouse name and address…")
      tab.type("Address and tax number", "TRN 100200300")
      tab.click("Save")
    }
    :add_trader => {
      choose(tab, "Traders", "New trader…")
      tab.type("Name", "Aden Cargo")
      tab.click("Save")
      choose(tab, "Traders", "Al Noor General Trading")
    }
    :change_tariff => set_first_rate(tab, "3")
    :remove_entry => {
      tab.click("Movements")
      tab.click("Remove Ceylon tea withdrawal of 7 Feb 2027")
      tab.click("Invoice")
    }
    :add_late_withdrawal => {
      fill_in_withdrawal(tab, "2027-01-12", "Ceylon tea (350)", "150")
      tab.click("Save as a correction")
    }
    :rename_lot => {
      _ = correct(tab, "Air fryers arrival of 10 Jan 2027", [("Lot", "X"), ("Date", "2027-02-01")])
      tab.click("Invoice")
    }
    :remove_invoiced_entry => {
      tab.click("Movements")
      tab.click("Remove Ceylon tea withdrawal of 6 Jan 2027")
      tab.click("Remove as a correction")
      tab.click("Invoice")
    }
    :issue_february => tab.click("Issue invoice")
    :issue_and_reopen_february => {
      tab.click("Issue invoice")
      reopen_month(tab)
    }
  }
}

test "whatever is done later, an issued invoice is reprinted word for word" {
  set_time_limit(2m)
  tab = open_tab("/")
  sent = reprint_invoice(tab, "January")
  tab.click("Next month")
  carry_out(each(Later.all), tab)
  expect reprint_invoice(tab, "January") == sent
  tab.reload()
  expect reprint_invoice(tab, "January") == sent
}

test "each reopening gives the month its next revision" {
  set_time_limit(2m)
  tab = with_january_issued()
  expect top_of_sheet(tab) == ["January 2027 · No. 2027-01-001", "Issued 1 Mar 2027", "AED 834.75"]
  set_first_rate(tab, "3.00")
  reopen_month(tab)
  expect top_of_sheet(tab)
    == ["January 2027 · No. 2027-01-001-R1", "Replaces No. 2027-01-001", "Draft", "AED 955.50"]
  expect reprint(tab).csv_name == "invoice-2027-01-001-R1.csv"
  tab.click("Issue invoice")
  expect top_of_sheet(tab) == [
    "January 2027 · No. 2027-01-001-R1",
    "Replaces No. 2027-01-001",
    "Issued 1 Mar 2027",
    "AED 955.50",
  ]
  expect reprint(tab).csv_name == "invoice-2027-01-001-R1.csv"

  tab.reload()
  expect tab.texts(css(".reference, .refers-to")) == ["February 2027 · No. 2027-02-001"]
  rename_trader(tab, "Muscat FZCO", "")
  tab.click("Previous month")
  reopen_month(tab)
  tab.click("Issue invoice")
  second: List<Text> = [
    "January 2027 · No. 2027-01-001-R2",
    "Replaces No. 2027-01-001-R1",
    "Issued 1 Mar 2027",
    "AED 955.50",
  ]
  expect top_of_sheet(tab) == second and parties(tab)[2] == "Muscat FZCO"

  reopen_month(tab)
  tab.click("Undo last change")
  expect top_of_sheet(tab) == second and parties(tab)[2] == "Muscat FZCO"

  elsewhere = open_tab("/", browser: "another")
  restore(elsewhere, backup_of(tab))
  elsewhere.click("Previous month")
  expect top_of_sheet(elsewhere) == second
  elsewhere.set_printing(true)
  expect elsewhere.is_visible("Replaces No. 2027-01-001-R1")
}

test "the question before reopening gives both totals, if they differ" {
  tab = with_january_issued()
  tab.click("Reopen")
  expect not tab.has_text(css("dialog"), "AED")
  tab.click("Cancel")

  set_first_rate(tab, "3.00")
  tab.click("Reopen")
  expect tab.has_text(css("dialog"), "January's total goes from AED 834.75 to AED 955.50.")
}

// With the sample's two traders and three months, these run into one another.
type Errand = issue_all | reopen_latest | switch_trader | reload
type Errands = List<Errand> where it.size <= 6

// `sent` has each invoice that has gone out: whose month it was, and its number.
fn issue_all(tab: BrowserTab, edit sent: List<(List<Text>, Text)>) {
  turn_to(tab, "December")
  for _ in 0..3 {
    if tab.is_visible("Issue invoice") {
      tab.click("Issue invoice")
      whose = tab.texts(css("h1, .month-picker strong"))
      number = tab.texts(css(".reference"))[0].cut_last(' ').1 else panic("it has a number")
      expect not sent.any(it => it.1 == number)
      expect tab.texts(css(".refers-to")).first()
        == sent.last_where(it => it.0 == whose).map(it => "Replaces No. {it.1}")
      sent.push((whose, number))
    }

    tab.click("Next month")
  }
}

test "no number goes out twice, and each reissue names the last one sent" (errands: Errands) {
  set_time_limit(3m)
  tab = open_tab("/")
  var sent: List<(List<Text>, Text)> = [
    (["Al Noor General Trading", "December 2026"], "2026-12-001"),
    (["Al Noor General Trading", "January 2027"], "2027-01-001"),
  ]

  for errand in errands + [Errand.issue_all] {
    match errand {
      :issue_all => issue_all(tab, edit sent)
      :reopen_latest => {
        turn_to(tab, "December")
        for _ in 0..3 {
          if tab.is_visible("Reopen") { reopen_month(tab) } else { tab.click("Next month") }
        }
      }
      :switch_trader => {
        is_first = tab.texts(css("h1")) == ["Al Noor General Trading"]
        choose(
          tab,
          "Traders",
          if is_first { "Zanzibar Spice Company" } else { "Al Noor General Trading" },
        )
      }
      :reload => tab.reload()
    }
  }
}

test "a restore, an Undo or a Redo asks before it changes an invoice's names or number" {
  set_time_limit(2m)
  tab = with_january_issued()
  backup = backup_of(tab)
  sent = reprint_invoice(tab, "January")
  restore(
    tab,
    each(
      backup.replace("Muscat Marine", "Muscat FZCO"),
      backup.replace(`"Dock Nine","address":""`, `"Dock Nine","address":"TRN 100200300"`),
      backup.replace(`"reopened":[]`, `"reopened":["2027-01"]`),
    ),
  )

  expect tab.has_text(css("dialog"), "A reprint would then have other names or another number.")
  expect tab.stored(:unsent, "books") == backup
  tab.click("Go ahead")
  other = reprint_invoice(tab, "January")
  expect other != sent

  // Each step swaps the two invoices, and makes no revision.
  for (button, before, after) in [("Undo last change", other, sent), ("Redo", sent, other)] {
    tab.click(button)
    tab.press("escape")
    expect reprint_invoice(tab, "January") == before
    tab.click(button)
    tab.click("Go ahead")
    expect reprint_invoice(tab, "January") == after
  }
}

test "two tabs that reopen one month don't give it the same revision" {
  (first, second) = (open_tab("/"), open_tab("/"))
  for tab in [first, second] {
    tab.click("Previous month")
    tab.click("Reopen")
  }

  second.click("Reopen the month")
  second.click("Issue invoice")
  first.click("Reopen the month")
  expect top_of_sheet(first)[..3]
    == ["January 2027 · No. 2027-01-001-R1", "Replaces No. 2027-01-001", "Issued 1 Mar 2027"]
  reopen_month(first)
  expect second.texts(css(".reference")) == ["January 2027 · No. 2027-01-001-R2"]
}
