// A month in each of its versions. "As issued" is its invoice as it was sent, or its draft while
// it's open. "As corrected" is what its entries cost today, and differs only once it's closed.
part of account

// A closed month that had no invoice takes the tariff of the next one that did.
pub fn Account.tariff_for(self, month: YearMonth) -> Tariff {
  @issued.first_where(it => it.month >= month)?.tariff else @tariff
}

pub fn Account.parties_today(self, warehouse: Party) -> Parties {
  claim result.from == warehouse and (result.to.name, result.to.address) == (@name, @address)

  Parties { from: warehouse, to: Party { name: @name, address: @address } }
}

pub fn Account.parties_for(self, month: YearMonth, warehouse: Party) -> Parties {
  claim if not @issued.any(it => it.month == month) { result == @parties_today(warehouse) }

  @issue_of(month)?.parties else @parties_today(warehouse)
}

pub fn Account.entries_as_of(self, as_of: Size, through: YearMonth) -> List<Entry> {
  require as_of <= @corrections.size
  claim have_own_ids(result) and every entry: Entry {
    result.has(entry)
      == (entry.date.year_month() <= through
        and stood_before(@corrections[as_of..], @journal.entries, entry))
  }

  entries_before(@corrections[as_of..], @journal.entries, through)
}

// The journal after that many corrections, for the months that were closed by then. It's only none
// for books that have been edited by hand.
fn Account.try_journal_after_corrections(self, as_of: Size) -> Journal? {
  require as_of <= @corrections.size
  claim every month: YearMonth {
    if @issued.any(it => month <= it.month and it.as_of <= as_of) and result is some(past) {
      is_past(past, @corrections[as_of..], @journal, month)
    }
  }

  claim if @is_sound() and @issued.any(it => it.as_of == as_of) { result is not none }

  if as_of == @corrections.size { return @journal }
  at = try @issued.find_last_where(it => it.as_of <= as_of)
  entries = @entries_as_of(as_of, @issued[at].month)
  prove if @is_sound() and @issued[at].as_of == as_of { not overdraws(entries) } by {
    an_invoices_entries_can_be_replayed(self, at, entries)
  }

  Journal.from_stand_in(entries)
}

fn Account.journal_after_corrections(self, as_of: Size) -> Journal {
  @try_journal_after_corrections(as_of) else panic("those entries were accepted at the time")
}

// What a month's invoice is made from. A closed month that had none never gains one.
fn Account.journal_as_issued(self, month: YearMonth) -> Journal {
  claim every it in @issued {
    if it.month == month { is_past(result, @corrections[it.as_of..], @journal, month) }
  }

  if @issue_of(month) is some(issued) { return @journal_after_corrections(issued.as_of) }
  if @is_closed(month) { Journal.empty() } else { @journal }
}

// What a month was billed from after that many of its notes. A draft's is today's journal.
pub fn Account.journal_after_notes(self, month: YearMonth, note_count: Size) -> Journal {
  if note_count == 0 { return @journal_as_issued(month) }
  if @notes_for(month).get(note_count - 1) is some(note) {
    @journal_after_corrections(note.as_of)
  } else {
    @journal
  }
}

// What the page shows. The entries that name the lines come too, since they're slow to rebuild.
pub fn Account.reckoning_as_issued(self, month: YearMonth) -> Reckoning {
  claim result.invoice == invoice_for(result.journal, result.invoice.tariff, month)
  claim if not @is_closed(month) { identical(result.journal, @journal) }

  journal = @journal_as_issued(month)
  Reckoning { invoice: invoice_for(journal, @tariff_for(month), month), journal }
}

pub fn Account.invoice_as_issued(self, month: YearMonth) -> Invoice {
  claim result.tariff == (@issued.first_where(it => it.month >= month)?.tariff else @tariff)
  claim if not @is_closed(month) { result == invoice_for(@journal, @tariff, month) }

  // So whatever is proved of this invoice is proved of the one that the page shows.
  claim result == @reckoning_as_issued(month).invoice

  @reckoning_as_issued(month).invoice
}

// What a month's entries cost as they now stand, whatever was billed.
pub fn Account.invoice_as_corrected(self, month: YearMonth) -> Invoice {
  claim result == invoice_for(@journal, result.tariff, month)
  claim result.tariff == (@issued.first_where(it => it.month >= month)?.tariff else @tariff)

  invoice_for(@journal, @tariff_for(month), month)
}

// That's all it takes to keep an invoice as it was, whatever happens to the tariff, the names
// or later entries.
pub proof fn an_issued_invoice_never_changes(issued: Issued, then: Account, now: Account) {
  require then.issued.has(issued) and now.issued.has(issued)
  require agree_as_of(issued.as_of, issued.month, then, now)
  require then.invoice_as_issued(issued.month) returns _
    and now.invoice_as_issued(issued.month) returns _
  claim now.invoice_as_issued(issued.month) == then.invoice_as_issued(issued.month)
  claim now.invoice_as_issued(issued.month).tariff == issued.tariff
  claim every warehouse: Party { now.parties_for(issued.month, warehouse) == issued.parties }

  // Its lines get their names from the same entries, too.
  claim agree_through(
    issued.month,
    then.reckoning_as_issued(issued.month).journal,
    now.reckoning_as_issued(issued.month).journal,
  )

  prove then.tariff_for(issued.month) == issued.tariff
    and now.tariff_for(issued.month) == issued.tariff

  prove then.issue_of(issued.month) == issued and now.issue_of(issued.month) == issued

  spec (first, second) = (then.journal_as_issued(issued.month), now.journal_as_issued(issued.month))
  pasts_agree(first, second, then, now, issued.as_of, issued.month)
  later_entries_change_no_invoice(first, second, issued.tariff, issued.month)
}

pub spec fn agree_as_of(as_of: Size, through: YearMonth, then: Account, now: Account) -> Bool {
  as_of <= then.corrections.size and as_of <= now.corrections.size and every entry: Entry {
    if entry.date.year_month() <= through {
      stood_before(then.corrections[as_of..], then.journal.entries, entry)
        == stood_before(now.corrections[as_of..], now.journal.entries, entry)
    }
  }
}
