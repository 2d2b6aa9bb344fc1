// What happened on one day of a line's strip.
import ../rules/calendar { Day }
import ../rules/entries { Entry }
import ../rules/invoice { Invoice }
import ../rules/journal { Journal }
import ../rules/line { Charge, Line }
import ../rules/lot { Lot }
import ./formats { aed, counted, money }
import ./lines { lot_of, working }

pub data Story { sum: Text, notes: List<Text> = [] }

pub fn story(line: Line, index: Int, journal: Journal, invoice: Invoice) -> Story {
  (day, charge) = (line.period.first + index, line.days[index])
  if line.subject == :minimum { return minimum_story(invoice, index) }
  if lot_of(line, journal) is some(lot) { return storage_story(lot, day, charge) }
  if charge.quantity == 0 { return Story { sum: "Nothing to charge" } }

  todays = journal.entries.filter(entry => entry.day() == day)
  Story {
    sum: "{working(charge, line, invoice)} = {money(charge.amount())}",
    notes: todays.filter_map(entry => handling_note(line, entry, journal)),
  }
}

fn minimum_story(invoice: Invoice, index: Int) -> Story {
  earned = invoice.running_totals()[index]
  Story {
    sum: "{money(earned)} charged so far",
    notes: ["That's {aed(invoice.tariff.minimum - earned)} short of the minimum."],
  }
}

fn storage_story(lot: Lot, day: Day, charge: Charge) -> Story {
  if day < lot.arrived { return Story { sum: "Not here yet" } }
  if charge.quantity == 0 { return Story { sum: "Every carton has left" } }

  pallets = counted(charge.quantity, "pallet")
  sum = if charge.band == :free {
    "{pallets}, free day {lot.age_on(day)} of {lot.arrival.free_days}"
  } else {
    "{pallets} × {money(charge.rate)} = {money(charge.amount())}, day {lot.age_on(day)} of the stay"
  }

  Story { sum, notes: storage_notes(lot, day) }
}

fn storage_notes(lot: Lot, day: Day) -> List<Text> {
  var notes = List<Text>()
  if day == lot.arrived {
    notes.push("{counted(lot.arrival.cartons, "carton")} came in.")
  }

  loose = lot.loose_cartons_on(day)
  if loose > 0 {
    notes.push("One pallet holds {loose} of {lot.arrival.per_pallet} cartons, and counts in full.")
  }

  withdrawn = lot.withdrawn_on(day)
  if withdrawn > 0 { notes.push("{counted(withdrawn, "carton")} left.") }

  emptied = lot.pallets_on(day) - lot.pallets_on(day + 1)
  if emptied > 0 {
    notes.push("It's the last day for {counted(emptied, "pallet")}.")
  }

  notes
}

fn handling_note(line: Line, entry: Entry, journal: Journal) -> Text? {
  match (line.subject, entry.movement) {
    (:handling_in, :arrival(arrival)) => "Lot {arrival.lot}, {arrival.goods}."
    (:handling_out, :withdrawal(_)) => "{shares(journal, entry.id)}."
    else => none
  }
}

// Where a withdrawal came from, such as "165 from L-101, 75 from L-103".
pub fn shares(journal: Journal, withdrawal: Int) -> Text {
  journal.shares_of(withdrawal).map(it => "{it.cartons.with_commas()} from {it.lot}").join(", ")
}
