// Credit and debit notes, which bring what was billed for a closed month to what it now costs.
part of account

// `amount` is negative for a credit, and `as_of` is how many corrections had been made by then.
pub data Note {
  month: YearMonth,
  amount: Aed,
  on: Date,
  reason: Text,
  parties: Parties,
  as_of: Size,
} where is_bookable(month.first_day())

// A note that waits to be issued.
pub data Draft { month: YearMonth, amount: Aed }

// They're in the order of their numbers, from N1.
pub fn Account.notes_for(self, month: YearMonth) -> List<Note> {
  @notes.filter(note => note.month == month)
}

// What a month was billed from after that many of its notes. A draft's is today's journal.
pub fn Account.journal_after(self, month: YearMonth, note_count: Size) -> Journal {
  if note_count == 0 { return @journal_for(month) }
  if @notes_for(month).get(note_count - 1) is some(note) { @journal_as_of(note.as_of) } else { @journal }
}

// A month's invoice, if it had one, and its issued notes.
pub fn Account.net_total(self, month: YearMonth) -> Aed {
  noted = @notes_for(month).sum(note => note.amount)
  at = @issued.find_where(it => it.month == month) else return noted
  noted + (@totals.get(at) else @invoice(month).total())
}

pub fn Account.owed(self, month: YearMonth) -> Aed {
  if not @is_closed(month) or @is_as_issued(month) { return 0 }
  @priced(month).total() - @net_total(month)
}

// With this, books that have no corrections are never priced again.
fn Account.is_as_issued(self, month: YearMonth) -> Bool {
  @issue_of(month)?.as_of == @corrections.size and not @notes.any(note => note.month == month)
}

// The earliest month is first.
pub fn Account.waiting(self) -> List<Draft> {
  latest = @closed_through() else return []
  @first_month(latest)
    .through(latest)
    .map(month => Draft { month, amount: @owed(month) })
    .filter(draft => draft.amount != 0)
}

// The earliest month that has an entry, an invoice or a note.
fn Account.first_month(self, latest: YearMonth) -> YearMonth {
  var first = @issued.first()?.month else latest
  if @journal.entries.first() is some(entry) and entry.date.year_month() < first {
    first = entry.date.year_month()
  }

  for note in @notes {
    if note.month < first { first = note.month }
  }

  first
}

pub fn Account.issue_notes(edit self, reason: Str, today: Date, warehouse: Party) -> Bool {
  (drafts, trimmed) = (@waiting(), unicode.trim(reason))
  if drafts.is_empty() or trimmed.is_empty() { return false }

  (parties, as_of) = (@parties_today(warehouse), @corrections.size)
  @notes.append(drafts.map(it => {
    Note { month: it.month, amount: it.amount, on: today, reason: trimmed, parties, as_of }
  }))

  true
}

// A note with its number in its month. It's a draft if `issued` is none.
pub data Numbered { month: YearMonth, number: Size, amount: Aed, issued: Note? }

// The drafts are first, and then the notes that were issued last.
pub fn numbered(notes: [Note], drafts: [Draft]) -> List<Numbered> {
  var counts = Map<YearMonth, Size>(), sent = List<Numbered>()
  for note in notes {
    counts.get_or_insert(note.month, 0) += 1
    sent.push(Numbered { month: note.month, number: counts[note.month], amount: note.amount, issued: note })
  }

  sent.sort_by(it => -(it.issued?.as_of else 0))
  drafts.map(it => Numbered { month: it.month, number: (counts.get(it.month) else 0) + 1, amount: it.amount, issued: none }) + sent
}

// Reopening a month also opens any just before it that had no invoice.
pub fn Account.note_opened_by(self, month: YearMonth) -> read Note? {
  @notes.first_where(note => not @issued.any(it => note.month <= it.month and it.month < month))
}

// What a month is said to have come to, after that many corrections.
data Stated { as_of: Size, month: YearMonth, total: i128 }

fn Account.stated(self) -> List<Stated> {
  var stated = List<Stated>()
  for at, it in @issued {
    if @totals.get(at) is some(total) {
      stated.push(Stated { as_of: it.as_of, month: it.month, total: total.units })
    }
  }

  for note in @notes {
    billed = stated.last_where(it => it.month == note.month)?.total else 0
    stated.push(Stated { as_of: note.as_of, month: note.month, total: billed + note.amount.units })
  }

  stated
}

// A month whose saved total, or one of whose notes, isn't what the entries of the time came to.
pub fn Account.misstated(self) -> YearMonth? {
  if @notes.first_where(note => note.amount == 0) is some(note) { return note.month }

  var journal = copy @journal, as_of = @corrections.size
  for it in @stated().sorted_by(it => it.as_of) {
    if it.as_of != as_of {
      journal = @rebuilt(it.as_of) else return it.month
      as_of = it.as_of
    }

    if invoice_for(journal, @tariff_for(it.month), it.month).total().units != it.total { return it.month }
  }

  none
}
