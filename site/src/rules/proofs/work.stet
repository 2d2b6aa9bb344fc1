part of work

// A line that counts each entry on its own day counts it once.
proof fn days_add_up(
  days: [Charge],
  entries: [Entry],
  first: Int,
  rate: Aed,
  count_of: fn(Entry) -> Int,
) {
  require counts_daily(days, entries, first, rate, count_of)
  claim worth(days)
    == rate.units * entries.sum(entry => if first <= entry.day() < first + days.size {
      count_of(entry)
    } else {
      0
    })

  if days.size == 0 { return }
  spec last = first + days.size - 1
  days_add_up(days[..days.size - 1], entries, first, rate, count_of)
  prove entries.sum(entry => if first <= entry.day() < first + days.size {
    count_of(entry)
  } else {
    0
  })
    == entries.sum(entry => if first <= entry.day() < last { count_of(entry) } else { 0 })
      + entries.sum(entry => if entry.day() == last { count_of(entry) } else { 0 })
}

proof fn work_adds_up(entries: [Entry], tariff: Tariff) {
  claim entries.sum(entry => fils_for_work(entry, tariff))
    == tariff.handling_in.units * entries.sum(pallets_in)
      + tariff.handling_out.units * entries.sum(cartons_out)
      + entries.sum(fils_for_service)

  if entries.size > 0 { work_adds_up(entries[..entries.size - 1], tariff) }
}

pub proof fn other_months_add_no_work(
  line: Line,
  entries: [Entry],
  tariff: Tariff,
  period: Period,
) {
  require is_work(line, entries.filter(entry => period.has(entry.day())), tariff, period)
  claim is_work(line, entries, tariff, period)
}
