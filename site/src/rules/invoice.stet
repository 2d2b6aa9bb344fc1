// A month's invoice: storage, then handling and services, then whatever the minimum still asks for.
import time { YearMonth }
import ./calendar { Period, each_day_has_one_month, period_of }
import ./entries { Entry }
import ./holding { held_after }
import ./journal {
  Journal, agree_through, each_lot_arrived, goods_are_there_when_they_move, the_past_is_settled,
}
import ./line { Line, flat_line, total_of, worth, worth_of }
import ./lot { Lot, pallets_are_settled }
import ./storage { storage_charge, storage_line, storage_lines }
import ./tariff { Aed, Rates, Tariff }
import ./work { fils_for_work, is_work, other_months_add_no_work, work_lines }

part proofs/invoice

pub data Invoice {
  month: YearMonth,
  tariff: Tariff,
  storage: List<Line>,
  work: List<Line>,  // Handling and services.
  top_up: Aed,
}

// `journal` has the entries that the invoice was made from.
pub data Reckoning { journal: Journal, invoice: Invoice }

pub fn invoice_for(journal: Journal, tariff: Tariff, month: YearMonth) -> Invoice {
  claim result.storage == storage_lines(journal.stock.lots, tariff.rates, period_of(month))
  claim (result.month, result.tariff) == (month, tariff)

  // Each line of work comes from the month's entries, and even a service that's free has one.
  claim every line in result.work { is_work(line, journal.entries, tariff, period_of(month)) }
  claim every entry in journal.entries {
    if entry.movement is :service(_) and period_of(month).has(entry.day()) {
      any line in result.work { line.subject == :service(entry.id) }
    }
  }

  claim result.work.is_empty() or any entry in journal.entries { period_of(month).has(entry.day()) }

  // Each entry's handling or service is charged once, in its own month.
  claim worth_of(result.work) == journal.entries.sum(entry => {
    if entry.date.year_month() == month { fils_for_work(entry, tariff) } else { 0 }
  })

  // The minimum is a floor and not a fee, and a month in which nothing was kept or done is free.
  claim result.top_up >= 0 and result.earned() >= 0
  claim result.subtotal()
    == if result.is_empty() { 0 } else { max(result.earned(), tariff.minimum) }

  period = period_of(month)
  storage = storage_lines(journal.stock.lots, tariff.rates, period)
  work = work_lines(journal.entries.filter(entry => period.has(entry.day())), tariff, period)

  prove every entry in journal.entries {
    period.has(entry.day()) == (entry.date.year_month() == month)
  } by {
    each_day_has_one_month(entry.date, month)
  }

  prove every line in work { is_work(line, journal.entries, tariff, period) } by {
    other_months_add_no_work(line, journal.entries, tariff, period)
  }

  proof storage_is_never_a_credit(journal.stock.lots, tariff.rates, period, storage)
  prove every entry in journal.entries { fils_for_work(entry, tariff) >= 0 }
  var invoice = Invoice { month, tariff, storage, work, top_up: 0 }
  if not invoice.is_empty() { invoice.top_up = max(0, tariff.minimum - invoice.earned()) }
  invoice
}

pub fn Invoice.period(self) -> Period { period_of(@month) }

pub fn Invoice.is_empty(self) -> Bool { @storage.is_empty() and @work.is_empty() }

// What the month comes to before the minimum.
pub fn Invoice.earned(self) -> Aed {
  claim result.units == worth_of(@storage) + worth_of(@work)

  total_of(@storage) + total_of(@work)
}

pub fn Invoice.subtotal(self) -> Aed {
  claim result.units == worth_of(@storage) + worth_of(@work) + @top_up.units

  @earned() + @top_up
}

// This is the only place where an amount is rounded.
pub fn Invoice.vat(self) -> Aed {
  // It's the nearest fils to the exact tax, and half a fils goes up.
  spec exact = @subtotal().units * @tariff.vat_percent
  claim if @subtotal() >= 0 { exact - 50 < result.units * 100 <= exact + 50 }

  @subtotal().mul_div(@tariff.vat_percent, 100, :half_up) else panic("VAT is at most the subtotal")
}

pub fn Invoice.total(self) -> Aed {
  claim if @subtotal() >= 0 {
    result.units == (@subtotal().units * (100 + @tariff.vat_percent) + 50) / 100
  }

  @subtotal() + @vat()
}

// The top-up falls on the month's last day, since that's when the shortfall is known.
pub fn Invoice.top_up_line(self) -> Line? {
  claim @top_up.units == if result is some(line) { worth(line.days) } else { 0 }

  if @top_up == 0 { return none }
  period = @period()
  flat_line(:minimum, period, @top_up, day => if day == period.last { 1 } else { 0 })
}

pub fn Invoice.lines(self) -> List<Line> {
  claim worth_of(result) == worth_of(@storage) + worth_of(@work) + @top_up.units

  var lines = @storage + @work
  if @top_up_line() is some(line) { lines.push(line) }
  lines
}

// What the month has earned by the end of each of its days.
pub fn Invoice.running_totals(self) -> List<Aed> {
  lines = @storage + @work
  List.filled_by(@period().size(), last => {
    lines.sum(line => line.days[..last + 1].sum(charge => charge.amount()))
  })
}

// If one month's invoice counts a pallet on some day, then no other month's counts any on that day.
pub proof fn no_pallet_day_is_billed_twice(first: Invoicing, second: Invoicing, day: Int) {
  require first.month != second.month
  claim pallets_billed(first, day) == 0 or pallets_billed(second, day) == 0
}

// Two invoices may have been made from different entries, and under different tariffs.
pub data Invoicing { journal: Journal, tariff: Tariff, month: YearMonth }

spec fn pallets_billed(from: Invoicing, day: Int) -> Int {
  invoice_for(from.journal, from.tariff, from.month).storage.sum(line => line.quantity_on(day))
}

// Whatever is entered, amended or removed after a month, its invoice stays the same in every part.
pub proof fn later_entries_change_no_invoice(
  then: Journal,
  now: Journal,
  tariff: Tariff,
  month: YearMonth,
) {
  require agree_through(month, then, now)
  claim invoice_for(then, tariff, month) == invoice_for(now, tariff, month)

  spec period = period_of(month)
  storage_is_settled(then, now, tariff.rates, period)
  entries_are_settled(then.entries, period)
  entries_are_settled(now.entries, period)
}

// So the quick test of whether a month has anything to bill can stand for its invoice.
pub proof fn busy_months_have_lines(journal: Journal, tariff: Tariff, month: YearMonth) {
  claim journal.is_busy_in(month) == not invoice_for(journal, tariff, month).is_empty()

  spec (lots, period) = (journal.stock.lots, period_of(month))
  lines_follow_pallets(lots, tariff.rates, period)
  each_lot_arrived(journal)
  prove every entry in journal.entries {
    if period.has(entry.day()) and entry.movement is not :service(_) {
      any lot in lots { is_there_during(lot, period) }
    }
  } by {
    goods_are_there_when_they_move(journal, entry)
  }
}
