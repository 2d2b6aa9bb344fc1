part of account

// A journal has just one order, so the same entries make the same list.
proof fn same_entries_agree(then: Journal, now: Journal, month: YearMonth) {
  require every entry in then.entries {
    if entry.date.year_month() <= month { now.entries.has(entry) }
  }

  require every entry in now.entries {
    if entry.date.year_month() <= month { then.entries.has(entry) }
  }

  claim agree_through(month, then, now)

  spec last = period_of(month).last
  prove every entry in then.entries + now.entries {
    (entry.day() <= last) == (entry.date.year_month() <= month)
  } by {
    days_follow_months(entry.date, month)
  }

  same_members_sorted(then.entries_through(last), now.entries_through(last), goes_before)
}

proof fn business_is_settled(then: Journal, now: Journal, month: YearMonth) {
  require agree_through(month, then, now)
  claim then.is_busy_in(month) == now.is_busy_in(month)

  spec period = period_of(month)
  the_past_is_settled(then, period.last)
  the_past_is_settled(now, period.last)
  spec count = held_after(then.entries_through(period.last)).size
  prove every i in 0..count {
    then.stock.lots[i].pallets_on(period.first) == now.stock.lots[i].pallets_on(period.first)
  } by {
    pallets_are_settled(then.stock.lots[i], now.stock.lots[i], period.first, period.last)
  }

  prove every i in count..then.stock.lots.size { then.stock.lots[i].pallets_on(period.first) == 0 }
  prove every i in count..now.stock.lots.size { now.stock.lots[i].pallets_on(period.first) == 0 }
  prove then.entries.any(entry => period.has(entry.day()))
    == then.entries_through(period.last).any(entry => period.has(entry.day()))
  prove now.entries.any(entry => period.has(entry.day()))
    == now.entries_through(period.last).any(entry => period.has(entry.day()))
}

proof fn months_are_in_order(journal: Journal) {
  claim every later, entry in journal.entries {
    every earlier in 0..later {
      journal.entries[earlier].date.year_month() <= entry.date.year_month()
    }
  }
}

spec fn has_open_entry_by(account: Account, month: YearMonth) -> Bool {
  any entry in account.journal.entries {
    not account.is_closed(entry.date.year_month()) and entry.date.year_month() <= month
  }
}

// An open month's goods either came in an open month, or have been here ever since the last
// invoice.
proof fn business_starts_somewhere(account: Account, month: YearMonth) {
  require not account.is_closed(month) and account.journal.is_busy_in(month)
  claim has_open_entry_by(account, month)
    or (account.closed_through() is some(latest)
      and account.journal.is_busy_in(month_after(latest)))

  spec (journal, period) = (account.journal, period_of(month))
  if journal.entries.any(entry => period.has(entry.day())) { return }

  lot = journal.stock.lots.first_where(it => it.pallets_on(period.first) > 0) else return
  each_lot_arrived(journal)
  arrival = journal.entries.first_where(entry => entry.day() == lot.arrived) else return
  days_follow_months(arrival.date, month)
  if not account.is_closed(arrival.date.year_month()) { return }

  latest = account.closed_through() else return
  spec next = month_after(latest)
  days_follow_months(arrival.date, next)
  days_follow_months(month.first_day(), next)
  pallets_never_grow(lot, period_of(next).first, period.first)
}
