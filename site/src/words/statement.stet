// An invoice or a note as a spreadsheet, day by day and line by line, for a trader to check.
import csv
import ../rules/calendar { date_of }
import ../rules/comparison { Comparison }
import ../rules/invoice { Invoice }
import ../rules/journal { Journal }
import ../rules/line { Charge }
import ./lines { lot_of, naming_side, title }

pub fn daily_statement(invoice: Invoice, journal: Journal) -> Text {
  // As :codes, even L-101 would show with a ' before it.
  var out = csv.Writer.for_people(',', columns: [:general, :words, :words])
  out.write_row(["Date", "Item", "Lot", "Day of stay", "Quantity", "Rate (AED)", "Amount (AED)"])
  for line in invoice.lines() {
    for i, charge in line.days {
      if charge.quantity == 0 { continue }
      day = line.period.first + i
      (code, age) = if lot_of(line, journal) is some(lot) {
        (lot.arrival.lot, "{lot.age_on(day)}")
      } else {
        ("", "")
      }

      out.write_row([
        "{date_of(day)}", title(line, journal), code, age,
        "{charge.quantity}", "{charge.rate}", "{charge.amount()}",
      ])
    }
  }

  for_excel(out.take_text())
}

// It has just the days that differ, and each amount is the difference.
pub fn note_statement(comparison: Comparison) -> Text {
  var out = csv.Writer.for_people(',', columns: [:general, :words, :words])
  out.write_row([
    "Date", "Item", "Lot", "Billed quantity", "Billed rate (AED)",
    "Correct quantity", "Correct rate (AED)", "Amount (AED)",
  ])

  for pair in comparison.pairs() {
    journal = naming_side(pair, comparison).journal
    (item, code) = (title(pair.right, journal), lot_of(pair.right, journal)?.arrival.lot else "")
    for i, right in pair.right.days {
      billed = pair.billed.days[i]
      if (billed.quantity, billed.amount()) == (right.quantity, right.amount()) { continue }
      out.write_row([
        "{date_of(pair.right.period.first + i)}", item, code,
        "{billed.quantity}", rate_cell(billed), "{right.quantity}", rate_cell(right),
        "{right.amount() - billed.amount()}",
      ])
    }
  }

  for_excel(out.take_text())
}

// The rate of an empty day was never on an invoice.
fn rate_cell(charge: Charge) -> Text {
  if charge.quantity == 0 { "" } else { "{charge.rate}" }
}

// Without this mark, Excel misreads any name that isn't in English.
fn for_excel(text: Str) -> Text { "\u{feff}{text}" }
