import time { YearMonth }
import ../rules/acts { Act, History, account_after, change_for, submit }
import ../rules/comparison { comparison_for }
import ../rules/entries { Arrival, Entry }
import ../rules/fixtures { account_with, arrive, date, dock_nine, month }
import ../rules/slow_warehouse { Row, bill_for }
import ../rules/tariff { Aed }

fn in_dirhams(fils: Int) -> Text { "{fils / 100}.{(fils % 100).zero_pad(2)}" }

fn cells_of(row: Row, entries: [Entry]) -> List<Text> {
  described: List<Text> = match row.item {
    :storage(id) => {
      entry = entries.first_where(it => it.id == id) else panic("a lot has an entry")
      :arrival(arrival) = entry.movement else panic("it's an arrival")
      [arrival.goods, arrival.lot, "{entry.date.through(row.date).size}"]
    }
    :pallets_in => ["Handling in", "", ""]
    :cartons_out => ["Handling out", "", ""]
    :service(_) => ["Labels", "", ""]
    :top_up => ["Top-up to the minimum", "", ""]
  }

  figures = ["{row.quantity}", in_dirhams(row.rate), in_dirhams(row.quantity * row.rate)]
  ["{row.date}"] + described + figures
}

test "every cell of a statement agrees with the slow warehouse" (history: History) {
  account = account_after(history)
  entries = account.journal.entries.sorted_by(entry => entry.id)
  for number in 1..=4 {
    during = YearMonth { year: 2028, month: number }
    rows = csv.rows(daily_statement(account.invoice_as_issued(during), account.journal), ',')
    expect rows[1..].sorted()
      == bill_for(entries, account.tariff, during).rows.map(row => cells_of(row, entries)).sorted()
  }
}

// A row's quantity and rate, and what it comes to.
fn figures_like(wanted: Row, rows: [Row]) -> (List<Text>, Int) {
  row = rows.first_where(it => (it.date, it.item) == (wanted.date, wanted.item))
    else return (["0", ""], 0)
  (["{row.quantity}", in_dirhams(row.rate)], row.quantity * row.rate)
}

test "a note's statement has just the days that differ" (history: History, corrections: List<Act>) {
  var account = account_after(history)
  during = account.next_to_issue() else return
  expect account.issue(during, during.last_day(), dock_nine)
  then = account.journal.entries.sorted_by(entry => entry.id)
  for act in corrections {
    change = change_for(act, account.journal.entries, account.next_id()) else continue
    _ = submit(edit account, change)
  }

  now = account.journal.entries.sorted_by(entry => entry.id)
  (billed, right) = (bill_for(then, account.tariff, during), bill_for(now, account.tariff, during))
  gone =
    billed.rows.filter(row => not right.rows.any(it => (it.date, it.item) == (row.date, row.item)))
  expected = (gone + right.rows).filter_map(row => {
    (before, after) = (figures_like(row, billed.rows), figures_like(row, right.rows))
    if before == after { return none }
    named = cells_of(row, if right.rows.any(it => it.item == row.item) { now } else { then })
    some(named[..3] + before.0 + after.0 + ["{Aed.units(after.1 - before.1)}"])
  })

  rows = csv.rows(note_statement(comparison_for(account, during, 1)), ',')
  expect rows[1..].sorted() == expected.sorted()
  expect rows[1..].sum(row => Aed.read(row[7]) else panic("that's not an amount")).units
    == right.subtotal - billed.subtotal
}

test "a spreadsheet gets the headings, and reads a name as text in any language" {
  account = account_with([arrive(1, "2026-03-31", `=شاي, "green"`, 11)])
  text = daily_statement(account.invoice_as_issued(month("2026-03")), account.journal)
  expect text.starts_with("\u{feff}Date,Item,Lot,Day of stay,Quantity,Rate (AED),Amount (AED)")
  expect csv.rows(text, ',')[1] == ["2026-03-31", `'=شاي, "green"`, "L1", "1", "2", "2.50", "5.00"]
}

test "a spreadsheet doesn't turn a code or a name into a number or a date" {
  code = each("00123", "3-4", "1E5", "362910415000000012")
  var account = account_with([])
  arrival = Arrival { lot: code, goods: code, cartons: 1, per_pallet: 1, free_days: 0 }
  account.add(date("2026-03-31"), :arrival(arrival))
  text = daily_statement(account.invoice_as_issued(month("2026-03")), account.journal)
  expect csv.rows(text, ',')[1] == ["2026-03-31", "'{code}", "'{code}", "1", "1", "2.50", "2.50"]
}
