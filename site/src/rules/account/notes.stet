// Credit and debit notes, which bring what was billed for a closed month to what it now costs.
part of account

// `amount` is negative for a credit, and `as_of` is how many corrections had been made by then.
pub data Note {
  month: YearMonth,
  amount: Aed,
  on: Date,
  reason: Text,
  parties: Parties,
  as_of: Size,
} where is_bookable(month.first_day())

// A note that waits to be issued.
pub data DraftNote { month: YearMonth, amount: Aed }

// A closed month's invoice, its notes and any draft add up to what its entries now cost. So when no
// note waits, nothing has been billed or credited twice, and nothing has been left out.
pub proof fn a_closed_month_adds_up(account: Account, month: YearMonth) {
  require account.has_true_totals() and account.is_closed(month)
  require account.waiting() returns _ and account.owed(month) returns _
  require account.invoice_as_issued(month) returns _
    and account.invoice_as_issued(month).total() returns _
  require account.invoice_as_corrected(month) returns _
    and account.invoice_as_corrected(month).total() returns _

  spec draft = account.waiting().first_where(it => it.month == month)
  claim account.invoice_as_issued(month).total().units
      + fils_noted(account.notes, month)
      + (draft?.amount.units else 0)
    == account.invoice_as_corrected(month).total().units

  prove (draft?.amount.units else 0) == account.owed(month).units
  if account.is_as_issued(month) {
    prove identical(account.invoice_as_issued(month), account.invoice_as_corrected(month))
    return
  }

  prove account.net_total(month) returns _
  prove account.owed(month).units
    == account.invoice_as_corrected(month).total().units - account.net_total(month).units
  the_net_total_is_what_was_sent(account, month)
}

spec fn fils_noted(notes: [Note], month: YearMonth) -> Int {
  notes.sum(note => if note.month == month { note.amount.units } else { 0 })
}

// A note compares its own reckoning with the one before it, so neither side ever changes.
pub proof fn an_issued_note_never_changes(note: Note, tariff: Tariff, then: Account, now: Account) {
  require then.notes.has(note) and now.notes.has(note)
  require agree_as_of(note.as_of, note.month, then, now)
  require then.journal_after_corrections(note.as_of) returns _
    and now.journal_after_corrections(note.as_of) returns _

  spec (first, second) =
    (then.journal_after_corrections(note.as_of), now.journal_after_corrections(note.as_of))

  require invoice_for(first, tariff, note.month) returns _
    and invoice_for(second, tariff, note.month) returns _

  claim invoice_for(first, tariff, note.month) == invoice_for(second, tariff, note.month)

  pasts_agree(first, second, then, now, note.as_of, note.month)
  later_entries_change_no_invoice(first, second, tariff, note.month)
}

// They're in the order of their numbers, from N1.
pub fn Account.notes_for(self, month: YearMonth) -> List<Note> {
  @notes.filter(note => note.month == month)
}

fn Account.noted(self, month: YearMonth) -> Aed {
  claim result.units == fils_noted(@notes, month)

  @notes.sum(note => if note.month == month { note.amount } else { 0 })
}

// A month's invoice, if it had one, and its issued notes.
pub fn Account.net_total(self, month: YearMonth) -> Aed {
  noted = @noted(month)
  at = @issued.find_where(it => it.month == month) else return noted
  noted + (@totals.get(at) else @invoice_as_issued(month).total())
}

pub fn Account.owed(self, month: YearMonth) -> Aed {
  if not @is_closed(month) or @is_as_issued(month) { return 0 }
  @invoice_as_corrected(month).total() - @net_total(month)
}

// With this, books that have no corrections are never priced again.
fn Account.is_as_issued(self, month: YearMonth) -> Bool {
  @issue_of(month)?.as_of == @corrections.size and not @notes.any(note => note.month == month)
}

// The earliest month is first.
pub fn Account.waiting(self) -> List<DraftNote> {
  claim every draft in result {
    @is_closed(draft.month) and draft.amount != 0 and draft.amount == @owed(draft.month)
  }

  claim every month: YearMonth {
    if @owed(month) returns amount { amount == 0 or result.any(draft => draft.month == month) }
  }

  claim every later, draft in result {
    every earlier in 0..later { result[earlier].month < draft.month }
  }

  latest = @closed_through() else return []
  first = @first_month(latest)
  prove every month: YearMonth {
    if month < first and @owed(month) returns amount { amount == 0 }
  } by {
    a_month_before_any_entry_is_free(@journal, @tariff_for(month), month)
  }

  months = months_from(first, latest)
  var drafts = List<DraftNote>()
  for at, month in months {
    invariant every draft in drafts {
      draft.amount != 0 and @owed(draft.month) returns _ and @owed(draft.month) == draft.amount
    }

    invariant every draft in drafts {
      every later in at..months.size { draft.month < months[later] }
    }

    invariant every later, draft in drafts {
      every earlier in 0..later { drafts[earlier].month < draft.month }
    }

    invariant every done in months[..at] {
      if @owed(done) returns amount { amount == 0 or drafts.any(draft => draft.month == done) }
    }

    owed = @owed(month)
    if owed != 0 { drafts.push(DraftNote { month, amount: owed }) }
  }

  drafts
}

// The earliest month that has an entry, an invoice or a note.
fn Account.first_month(self, latest: YearMonth) -> YearMonth {
  claim every entry in @journal.entries { result <= entry.date.year_month() }
  claim every it in @issued { result <= it.month }
  claim every note in @notes { result <= note.month }

  var first = @issued.first()?.month else latest
  if @journal.entries.first() is some(entry) and entry.date.year_month() < first {
    first = entry.date.year_month()
  }

  for note in @notes {
    if note.month < first { first = note.month }
  }

  first
}

pub fn Account.issue_notes(edit self, reason: Str, today: Date, warehouse: Party) -> Bool {
  spec waited = (old self).waiting()
  claim result == (not waited.is_empty() and not is_blank(reason))
  claim identical(self, Account { ..old self, notes: @notes })
  claim @notes.size == old @notes.size + if result { waited.size } else { 0 }
  claim every at, note in @notes[old @notes.size..] {
    (note.month, note.amount, note.on, note.as_of)
        == (waited[at].month, waited[at].amount, today, @corrections.size)
      and note.reason == unicode.trim(reason)
      and note.parties == @parties_today(warehouse)
  }

  (drafts, trimmed) = (@waiting(), unicode.trim(reason))
  if drafts.is_empty() or is_blank(reason) { return false }

  (parties, as_of) = (@parties_today(warehouse), @corrections.size)
  @notes.append(drafts.map(it => {
    Note { month: it.month, amount: it.amount, on: today, reason: trimmed, parties, as_of }
  }))

  true
}

// A note with its number in its month. It's a draft if `issued` is none.
pub data Numbered { month: YearMonth, number: Size, amount: Aed, issued: Note? }

// The drafts are first, and then the notes that were issued last.
pub fn numbered(notes: [Note], drafts: [DraftNote]) -> List<Numbered> {
  var counts = Map<YearMonth, Size>(), issued = List<Numbered>()
  for note in notes {
    counts.get_or_insert(note.month, 0) += 1
    issued.push(Numbered {
      month: note.month,
      number: counts[note.month],
      amount: note.amount,
      issued: note,
    })
  }

  issued.sort_by(it => -(it.issued?.as_of else 0))
  drafts.map(it => Numbered {
    month: it.month,
    number: (counts.get(it.month) else 0) + 1,
    amount: it.amount,
    issued: none,
  }) + issued
}
