part of account

// A journal has just one order, so the same entries make the same list.
proof fn same_entries_agree(then: Journal, now: Journal, month: YearMonth) {
  require every entry in then.entries {
    if entry.date.year_month() <= month { now.entries.has(entry) }
  }

  require every entry in now.entries {
    if entry.date.year_month() <= month { then.entries.has(entry) }
  }

  claim agree_through(month, then, now)

  spec last = period_of(month).last
  prove every entry in then.entries + now.entries {
    (entry.day() <= last) == (entry.date.year_month() <= month)
  } by {
    days_follow_months(entry.date, month)
  }

  same_members_sorted(then.entries_through(last), now.entries_through(last), goes_before)
}
