// An invoice as a spreadsheet, with a row for each day of each line, for a trader to check.
import csv
import ../rules/calendar { date_of }
import ../rules/invoice { Invoice }
import ../rules/journal { Journal }
import ./lines { lot_of, title }

pub fn daily_statement(invoice: Invoice, journal: Journal) -> Text {
  // As :codes, even L-101 would show with a ' before it.
  var out = csv.Writer.for_people(',', columns: [:general, :words, :words])
  out.write_row(["Date", "Item", "Lot", "Day of stay", "Quantity", "Rate (AED)", "Amount (AED)"])
  for line in invoice.lines() {
    for i, charge in line.days {
      if charge.quantity == 0 { continue }
      day = line.period.first + i
      (code, age) = if lot_of(line, journal) is some(lot) {
        (lot.arrival.lot, "{lot.age_on(day)}")
      } else {
        ("", "")
      }

      out.write_row([
        "{date_of(day)}", title(line, journal), code, age,
        "{charge.quantity}", "{charge.rate}", "{charge.amount()}",
      ])
    }
  }

  // Without this mark, Excel misreads any name that isn't in English.
  "\u{feff}{out.take_text()}"
}
