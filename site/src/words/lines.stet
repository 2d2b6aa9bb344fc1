// What an invoice says about each of its lines.
import ../rules/calendar { date_of }
import ../rules/comparison { Comparison, Pair }
import ../rules/invoice { Invoice, Reckoning }
import ../rules/journal { Journal }
import ../rules/line { Charge, Line, Subject }
import ../rules/lot { Lot }
import ./formats { aed, counted, full_date, money }

// For a moment, a line that's drawn may be of an entry that has just been removed.
pub fn lot_of(line: Line, journal: Journal) -> read Lot? {
  :storage(id) = line.subject else return none
  journal.stock.lot(id)
}

pub fn title(line: Line, journal: Journal) -> Text {
  match line.subject {
    :storage(id) => journal.stock.lot(id)?.arrival.goods else ""
    :handling_in => "Handling in"
    :handling_out => "Handling out"
    :service(id) => if journal.entry(id)?.movement is some(:service(it)) { it.name } else { "" }
    :minimum => "Top-up to the minimum"
  }
}

pub fn subtitle(line: Line, journal: Journal, invoice: Invoice) -> Text {
  match line.subject {
    :storage(id) => if journal.stock.lot(id) is some(lot) { lot_summary(lot) } else { "" }
    :handling_in => "For each pallet received"
    :handling_out => "For each carton withdrawn"
    :service(id) => if journal.entry(id) is some(entry) { full_date(entry.date) } else { "" }
    :minimum => "The monthly minimum is {aed(invoice.tariff.minimum)}"
  }
}

fn lot_summary(lot: Lot) -> Text {
  own = if lot.arrival.own_rates is none { "" } else { " · own rates" }
  "{lot.arrival.lot} · in {full_date(date_of(lot.arrived))}{own}"
}

// A note names a line as it should be, unless the month no longer has it.
pub fn naming_side(pair: Pair, comparison: Comparison) -> read Reckoning {
  if pair.right.is_used() { comparison.right } else { comparison.billed }
}

// What a note says under a row's title.
pub fn row_details(row: Pair, comparison: Comparison) -> List<Text> {
  side = naming_side(row, comparison)
  var details: List<Text> = [subtitle(row.right, side.journal, side.invoice)]
  lot = lot_of(row.right, side.journal) else return details

  // The trader has to be able to find a renamed lot on the invoice.
  if row.billed.is_used() and lot_of(row.billed, comparison.billed.journal) is some(was) {
    if (was.arrival.goods, lot_summary(was)) != (lot.arrival.goods, lot_summary(lot)) {
      details.push("Was {was.arrival.goods}, {lot_summary(was)}")
    }
  }

  details.push(
    "{counted(row.billed.quantity(), "pallet-day")} before, {row.right.quantity().with_commas()} now"
  )
  details
}

table unit(subject: Subject) -> Str {
  :storage(_)   => "pallet-day"
  :handling_in  => "pallet"
  :handling_out => "carton"
  else          => "unit"
}

// One part of a line's sum, such as "84 pallet-days × 2.50".
pub fn working(part: Charge, line: Line, invoice: Invoice) -> Text {
  if line.subject == :minimum {
    return "{money(invoice.tariff.minimum)} − {money(invoice.earned())}"
  }

  quantity = counted(part.quantity, unit(line.subject))
  if part.band == :free { "{quantity} free" } else { "{quantity} × {money(part.rate)}" }
}
