part of account

// A journal has just one order, so the same entries make the same list.
proof fn same_entries_agree(then: Journal, now: Journal, month: YearMonth) {
  require every entry in then.entries {
    if entry.date.year_month() <= month { now.entries.has(entry) }
  }

  require every entry in now.entries {
    if entry.date.year_month() <= month { then.entries.has(entry) }
  }

  claim agree_through(month, then, now)

  spec last = period_of(month).last
  prove every entry in then.entries + now.entries {
    (entry.day() <= last) == (entry.date.year_month() <= month)
  } by {
    days_follow_months(entry.date, month)
  }

  same_members_sorted(then.entries_through(last), now.entries_through(last), goes_before)
}

proof fn business_is_settled(then: Journal, now: Journal, month: YearMonth) {
  require agree_through(month, then, now)
  claim then.is_busy_in(month) == now.is_busy_in(month)

  spec period = period_of(month)
  the_past_is_settled(then, period.last)
  the_past_is_settled(now, period.last)
  spec count = held_after(then.entries_through(period.last)).size
  prove every i in 0..count {
    then.stock.lots[i].pallets_on(period.first) == now.stock.lots[i].pallets_on(period.first)
  } by {
    pallets_are_settled(then.stock.lots[i], now.stock.lots[i], period.first, period.last)
  }

  prove every i in count..then.stock.lots.size { then.stock.lots[i].pallets_on(period.first) == 0 }
  prove every i in count..now.stock.lots.size { now.stock.lots[i].pallets_on(period.first) == 0 }
  prove then.entries.any(entry => period.has(entry.day()))
    == then.entries_through(period.last).any(entry => period.has(entry.day()))
  prove now.entries.any(entry => period.has(entry.day()))
    == now.entries_through(period.last).any(entry => period.has(entry.day()))
}

proof fn months_are_in_order(journal: Journal) {
  claim every later, entry in journal.entries {
    every earlier in 0..later {
      journal.entries[earlier].date.year_month() <= entry.date.year_month()
    }
  }
}

spec fn has_open_entry_by(account: Account, month: YearMonth) -> Bool {
  any entry in account.journal.entries {
    not account.is_closed(entry.date.year_month()) and entry.date.year_month() <= month
  }
}

// An open month's goods either came in an open month, or have been here ever since the last
// invoice.
proof fn business_starts_somewhere(account: Account, month: YearMonth) {
  require not account.is_closed(month) and account.journal.is_busy_in(month)
  claim has_open_entry_by(account, month)
    or (account.closed_through() is some(latest)
      and account.journal.is_busy_in(month_after(latest)))

  spec (journal, period) = (account.journal, period_of(month))
  if journal.entries.any(entry => period.has(entry.day())) { return }

  lot = journal.stock.lots.first_where(it => it.pallets_on(period.first) > 0) else return
  each_lot_arrived(journal)
  arrival = journal.entries.first_where(entry => entry.day() == lot.arrived) else return
  days_follow_months(arrival.date, month)
  if not account.is_closed(arrival.date.year_month()) { return }

  latest = account.closed_through() else return
  spec next = month_after(latest)
  days_follow_months(arrival.date, next)
  days_follow_months(month.first_day(), next)
  pallets_never_grow(lot, period_of(next).first, period.first)
}

proof fn the_present_is_its_own_past(account: Account, month: YearMonth) {
  claim is_past(
    account.journal,
    account.corrections[account.corrections.size..],
    account.journal,
    month,
  )
}

proof fn pasts_agree(
  first: Journal,
  second: Journal,
  then: Account,
  now: Account,
  as_of: Size,
  through: YearMonth,
) {
  require agree_as_of(as_of, through, then, now)
  require is_past(first, then.corrections[as_of..], then.journal, through)
  require is_past(second, now.corrections[as_of..], now.journal, through)
  claim every month: YearMonth {
    if month <= through { agree_through(month, first, second) }
  }

  prove every month: YearMonth {
    if month <= through { agree_through(month, first, second) }
  } by {
    same_entries_agree(first, second, month)
  }
}

proof fn the_past_is_kept(then: Account, now: Account) {
  require identical((now.issued, now.reopened), (then.issued, then.reopened))
  require now.corrections.size >= then.corrections.size
  require every it in then.issued {
    every entry: Entry {
      if entry.date.year_month() <= it.month {
        stood_before(now.corrections[it.as_of..], now.journal.entries, entry)
          == stood_before(then.corrections[it.as_of..], then.journal.entries, entry)
      }
    }
  }

  claim if then.is_sound() and have_own_codes(now.journal.entries) { now.is_sound() }
  claim if are_true(now.totals, then.journal, then.issued, then.corrections) {
    now.has_true_totals()
  }

  prove every it in then.issued {
    every past: Journal {
      is_past(past, then.corrections[it.as_of..], then.journal, it.month)
        == is_past(past, now.corrections[it.as_of..], now.journal, it.month)
    }
  }
}

// Corrections that were `added` together can be taken back together.
proof fn a_renaming_can_be_taken_back(
  then: Account,
  journal: Journal,
  added: [Correction],
  key: Str,
  name: Str,
) {
  spec entries = then.journal.entries

  require identical(journal.entries, entries.map(it => after_renaming(it, key, name)))
  require every it in added { it.was is some(was) and entries.has(was) }
  require every entry in entries {
    if then.is_closed(entry.date.year_month()) and after_renaming(entry, key, name) != entry {
      added.any(it => it.id == entry.id)
    }
  }

  claim every entry: Entry {
    if then.is_closed(entry.date.year_month()) {
      stood_before(added, journal.entries, entry) == entries.has(entry)
    }
  }
}

proof fn an_invoices_entries_can_be_replayed(account: Account, at: Size, entries: [Entry]) {
  require at < account.issued.size and account.is_sound()

  spec month = account.issued[at].month
  spec later = account.corrections[account.issued[at].as_of..]

  require have_own_ids(entries) and every entry: Entry {
    entries.has(entry)
      == (entry.date.year_month() <= month and stood_before(later, account.journal.entries, entry))
  }

  claim not overdraws(entries)

  prove every past: Journal {
    if is_past(past, later, account.journal, month) { not overdraws(entries) }
  } by {
    the_past_can_be_replayed(past, entries, period_of(month).last)
  }
}

proof fn a_turn_is_judged_by_any_past(account: Account, at: Size, past: Journal) {
  require at < account.issued.size

  spec (issued, earlier) = (account.issued[at], account.issued[..at])
  spec later = account.corrections[issued.as_of..]

  require is_past(past, later, account.journal, issued.month)

  claim every other: Journal {
    if is_past(other, later, account.journal, issued.month) {
      is_due(issued.month, other, earlier, account.reopened)
        == is_due(issued.month, past, earlier, account.reopened)
    }
  }

  prove every other: Journal {
    if is_past(other, later, account.journal, issued.month) {
      is_due(issued.month, other, earlier, account.reopened)
        == is_due(issued.month, past, earlier, account.reopened)
    }
  } by {
    pasts_agree(past, other, account, account, issued.as_of, issued.month)
    prove every month: YearMonth {
      if month <= issued.month { past.is_busy_in(month) == other.is_busy_in(month) }
    } by {
      business_is_settled(past, other, month)
    }
  }
}

proof fn a_past_gives_the_total(account: Account, issued: Issued, past: Journal, total: Aed) {
  require issued.as_of <= account.corrections.size
  require is_past(past, account.corrections[issued.as_of..], account.journal, issued.month)
  require invoice_for(past, issued.tariff, issued.month) returns _
  require invoice_for(past, issued.tariff, issued.month).total() returns _
  require invoice_for(past, issued.tariff, issued.month).total() == total
  claim is_total_of(issued, total, account.journal, account.corrections)
}

proof fn every_past_gives_that_total(account: Account, issued: Issued, past: Journal, total: Aed) {
  require is_total_of(issued, total, account.journal, account.corrections)

  spec (tariff, month, later) = (issued.tariff, issued.month, account.corrections[issued.as_of..])

  require is_past(past, later, account.journal, month)
  require invoice_for(past, tariff, month) returns _
    and invoice_for(past, tariff, month).total() returns _

  claim invoice_for(past, tariff, month).total() == total

  prove every other: Journal {
    if is_past(other, later, account.journal, month) and comes_to(total, other, tariff, month) {
      invoice_for(past, tariff, month).total() == total
    }
  } by {
    pasts_agree(past, other, account, account, issued.as_of, month)
    later_entries_change_no_invoice(past, other, tariff, month)
  }
}

proof fn a_month_before_any_entry_is_free(journal: Journal, tariff: Tariff, month: YearMonth) {
  require every entry in journal.entries { month < entry.date.year_month() }
  require invoice_for(journal, tariff, month) returns _
    and invoice_for(journal, tariff, month).total() returns _
  claim invoice_for(journal, tariff, month).total() == 0

  each_lot_arrived(journal)

  busy_months_have_lines(journal, tariff, month)
}

proof fn the_net_total_is_what_was_sent(account: Account, month: YearMonth) {
  require account.has_true_totals() and account.is_closed(month)
  require account.net_total(month) returns _
  require account.invoice_as_issued(month) returns _
    and account.invoice_as_issued(month).total() returns _

  spec invoiced = account.invoice_as_issued(month).total()
  claim account.net_total(month).units == invoiced.units + fils_noted(account.notes, month)

  prove account.journal_as_issued(month) returns _
  spec (past, tariff) = (account.journal_as_issued(month), account.tariff_for(month))
  prove invoice_for(past, tariff, month) returns _
  prove identical(account.invoice_as_issued(month), invoice_for(past, tariff, month))
  if account.issued.find_where(it => it.month == month) is some(at) {
    spec issued = account.issued[at]
    prove identical(tariff, issued.tariff) and identical(month, issued.month)
    if at < account.totals.size {
      every_past_gives_that_total(account, issued, past, account.totals[at])
      prove invoiced == account.totals[at]
    }
  } else {
    a_month_before_any_entry_is_free(past, tariff, month)
    prove invoiced == 0
  }
}
