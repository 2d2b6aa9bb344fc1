// Whether a month has an invoice, which month is due, and issuing and reopening it.
part of account

pub table Standing  | is_open: Bool | has_invoice: Bool {
  nothing_to_bill   | true          | false
  draft             | true          | true
  empty_replacement | true          | true
  issued            | false         | true
  closed_empty      | false         | false
  billed_by_notes   | false         | false
}

// A reopened month has an invoice even if it's empty, to replace the one that was sent. A month
// that closed without one never gains one, so whatever is entered in it later is billed by notes.
pub fn Account.standing(self, month: YearMonth) -> Standing {
  claim result.is_open == not @is_closed(month)
  claim result.has_invoice == (@awaits_invoice(month) or @issued.any(it => it.month == month))

  if @issue_of(month) is not none { return :issued }

  is_busy = @journal.is_busy_in(month)
  if @is_closed(month) {
    if is_busy { :billed_by_notes } else { :closed_empty }
  } else if is_busy {
    :draft
  } else if @reopened.has(month) {
    :empty_replacement
  } else {
    :nothing_to_bill
  }
}

// It's open, and has either something to bill or an invoice to replace.
spec fn Account.awaits_invoice(self, month: YearMonth) -> Bool {
  not @is_closed(month) and (@reopened.has(month) or @journal.is_busy_in(month))
}

pub fn Account.next_to_issue(self) -> YearMonth? {
  claim if result is some(due) { @awaits_invoice(due) }
  claim every month: YearMonth {
    if @awaits_invoice(month) { result is some(due) and due <= month }
  }

  var months = @reopened.filter(month => not @is_closed(month))
  if @next_to_bill() is some(month) { months.push(month) }
  months.min()
}

// The earliest open month that has anything to bill.
fn Account.next_to_bill(self) -> YearMonth? {
  claim if result is some(due) { not @is_closed(due) and @journal.is_busy_in(due) }
  claim every month: YearMonth {
    if not @is_closed(month) and @journal.is_busy_in(month) { result is some(due) and due <= month }
  }

  prove every month: YearMonth {
    if not @is_closed(month) and @journal.is_busy_in(month) {
      has_open_entry_by(self, month)
        or (@closed_through() is some(latest) and @journal.is_busy_in(month_after(latest)))
    }
  } by {
    business_starts_somewhere(self, month)
  }

  proof months_are_in_order(@journal)

  if @closed_through() is some(latest) and @journal.is_busy_in(month_after(latest)) {
    return month_after(latest)
  }

  first_open = try @journal.entries.first_where(entry => not @is_closed(entry.date.year_month()))
  first_open.date.year_month()
}

// Months are issued in order, each once it has reached its last day, and after any notes that wait.
pub fn Account.can_issue(self, month: YearMonth, today: Date) -> Bool {
  // The earliest open month with anything to bill or to replace can be issued, and no other can.
  spec is_next = @awaits_invoice(month) and every earlier: YearMonth {
    if earlier < month { not @awaits_invoice(earlier) }
  }

  claim result
    == (is_next
      and month.last_day() <= today
      and 2000 <= month.year <= 2099
      and @waiting().is_empty())

  not @is_closed(month)
    and @next_to_issue() == month
    and month.last_day() <= today
    and is_bookable(month.first_day())
    and @waiting().is_empty()
}

pub fn Account.issue(edit self, month: YearMonth, today: Date, warehouse: Party) -> Bool {
  spec parties = (old self).parties_today(warehouse)
  claim result == (old self).can_issue(month, today)
  claim @issued
    == old @issued
      + if result {
        [Issued { month, on: today, tariff: @tariff, parties, as_of: @corrections.size }]
      } else {
        []
      }

  claim identical(self, Account { ..old self, issued: @issued })

  if not @can_issue(month, today) { return false }
  proof the_present_is_its_own_past(self, month)
  @issued.push(Issued {
    month,
    on: today,
    tariff: @tariff,
    parties: @parties_today(warehouse),
    as_of: @corrections.size,
  })

  true
}

// Only the latest invoice can be taken back, since later months rest on the earlier ones.
pub fn Account.reopen(edit self, month: YearMonth) -> Bool {
  claim result
    == (old @closed_through() == month and every note in @notes {
      any it in old @issued { note.month <= it.month and it.month < month }
    })

  claim every it in old @issued {
    if result and it.month == month { not @is_closed(month) } else { @issued.has(it) }
  }

  claim every other: YearMonth {
    @revision(other) == (old self).revision(other) + if result and other == month { 1 } else { 0 }
  }

  claim identical(self, Account {
    ..old self,
    issued: @issued,
    reopened: @reopened,
    totals: @totals,
  })

  if @closed_through() != month or @note_opened_by(month) is not none { return false }
  @issued.pop()
  @totals.truncate(@issued.size)
  @reopened.push(month)
  true
}

// Reopening a month also opens any just before it that had no invoice.
pub fn Account.note_opened_by(self, month: YearMonth) -> read Note? {
  @notes.first_where(note => not @issued.any(it => note.month <= it.month and it.month < month))
}
