import time { YearMonth }
import ../rules/acts { History, account_after }
import ../rules/entries { Arrival, Entry }
import ../rules/fixtures { account_with, arrive, date, month }
import ../rules/slow_warehouse { Row, bill_for }

fn in_dirhams(fils: Int) -> Text { "{fils / 100}.{(fils % 100).zero_pad(2)}" }

fn cells_of(row: Row, entries: [Entry]) -> List<Text> {
  described: List<Text> = match row.item {
    :storage(id) => {
      entry = entries.first_where(it => it.id == id) else panic("a lot has an entry")
      :arrival(arrival) = entry.movement else panic("it's an arrival")
      [arrival.goods, arrival.lot, "{entry.date.through(row.date).size}"]
    }
    :pallets_in => ["Handling in", "", ""]
    :cartons_out => ["Handling out", "", ""]
    :service(_) => ["Labels", "", ""]
    :top_up => ["Top-up to the minimum", "", ""]
  }

  figures = ["{row.quantity}", in_dirhams(row.rate), in_dirhams(row.quantity * row.rate)]
  ["{row.date}"] + described + figures
}

test "every cell of a statement agrees with the slow warehouse" (history: History) {
  account = account_after(history)
  entries = account.journal.entries.sorted_by(entry => entry.id)
  for number in 1..=4 {
    during = YearMonth { year: 2028, month: number }
    rows = csv.rows(daily_statement(account.invoice(during), account.journal), ',')
    expect rows[1..].sorted()
      == bill_for(entries, account.tariff, during).rows.map(row => cells_of(row, entries)).sorted()
  }
}

test "a spreadsheet gets the headings, and reads a name as text in any language" {
  account = account_with([arrive(1, "2026-03-31", `=شاي, "green"`, 11)])
  text = daily_statement(account.invoice(month("2026-03")), account.journal)
  expect text.starts_with("\u{feff}Date,Item,Lot,Day of stay,Quantity,Rate (AED),Amount (AED)")
  expect csv.rows(text, ',')[1] == ["2026-03-31", `'=شاي, "green"`, "L1", "1", "2", "2.50", "5.00"]
}

test "a spreadsheet doesn't turn a code or a name into a number or a date" {
  code = each("00123", "3-4", "1E5", "362910415000000012")
  var account = account_with([])
  arrival = Arrival { lot: code, goods: code, cartons: 1, per_pallet: 1, free_days: 0 }
  account.add(date("2026-03-31"), :arrival(arrival))
  text = daily_statement(account.invoice(month("2026-03")), account.journal)
  expect csv.rows(text, ',')[1] == ["2026-03-31", "'{code}", "'{code}", "1", "1", "2.50", "2.50"]
}
