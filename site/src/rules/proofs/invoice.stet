part of invoice

proof fn storage_is_never_a_credit(lots: [Lot], usual: Rates, period: Period, lines: [Line]) {
  require lines == storage_lines(lots, usual, period)
  claim worth_of(lines) >= 0

  prove every line in lines {
    every charge in line.days { charge.quantity >= 0 and charge.rate >= 0 }
  }
}

proof fn entries_are_settled(entries: [Entry], period: Period) {
  claim identical(
    entries.filter(entry => period.has(entry.day())),
    entries.filter(entry => entry.day() <= period.last).filter(entry => period.has(entry.day())),
  )

  if entries.size > 0 { entries_are_settled(entries[..entries.size - 1], period) }
}

proof fn line_is_settled(then: Lot, now: Lot, usual: Rates, period: Period) {
  require (then.id, then.arrived) == (now.id, now.arrived) and identical(then.arrival, now.arrival)
  require identical(
    then.picks.filter(pick => pick.day <= period.last),
    now.picks.filter(pick => pick.day <= period.last),
  )
  claim storage_line(then, usual, period) == storage_line(now, usual, period)

  prove every day in period.first..=period.last {
    storage_charge(then, usual, day) == storage_charge(now, usual, day)
  } by {
    pallets_are_settled(then, now, day, period.last)
  }
}

proof fn later_lots_have_no_line(lots: [Lot], count: Int, usual: Rates, period: Period) {
  require 0 <= count <= lots.size
  require every i in count..lots.size { lots[i].arrived > period.last }
  claim storage_lines(lots, usual, period) == storage_lines(lots[..count], usual, period)

  prove every i in count..lots.size { not storage_line(lots[i], usual, period).is_used() }
}

proof fn storage_is_settled(then: Journal, now: Journal, usual: Rates, period: Period) {
  require identical(then.entries_through(period.last), now.entries_through(period.last))
  claim storage_lines(then.stock.lots, usual, period)
    == storage_lines(now.stock.lots, usual, period)

  the_past_is_settled(then, period.last)
  the_past_is_settled(now, period.last)
  spec count = held_after(then.entries_through(period.last)).size
  later_lots_have_no_line(then.stock.lots, count, usual, period)
  later_lots_have_no_line(now.stock.lots, count, usual, period)
  prove every i in 0..count {
    storage_line(then.stock.lots[i], usual, period)
      == storage_line(now.stock.lots[i], usual, period)
  } by {
    line_is_settled(then.stock.lots[i], now.stock.lots[i], usual, period)
  }

  prove then.stock.lots[..count].map(lot => storage_line(lot, usual, period))
    == now.stock.lots[..count].map(lot => storage_line(lot, usual, period))
}

spec fn is_there_during(lot: Lot, period: Period) -> Bool {
  any day in period.first..=period.last { lot.pallets_on(day) > 0 }
}

proof fn lines_follow_pallets(lots: [Lot], usual: Rates, period: Period) {
  claim storage_lines(lots, usual, period).is_empty()
    == not any lot in lots { is_there_during(lot, period) }
}
