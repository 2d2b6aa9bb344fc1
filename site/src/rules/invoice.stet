// A month's invoice: storage, then handling and services, then whatever the minimum still asks for.
import time { YearMonth }
import ./calendar { Period, each_day_has_one_month, period_of }
import ./entries { Entry }
import ./holding { held_after }
import ./journal {
  Journal, agree_through, each_lot_arrived, goods_are_there_when_they_move, the_past_is_settled,
}
import ./line { Charge, Line, flat_line, total_of, worth, worth_of }
import ./lot { Lot, pallets_are_settled, pallets_for }
import ./storage { storage_charge, storage_line, storage_lines }
import ./tariff { Aed, Rates, Tariff }

part proofs/invoice

pub data Invoice {
  month: YearMonth,
  tariff: Tariff,
  storage: List<Line>,
  work: List<Line>,  // Handling and services.
  top_up: Aed,
}

pub fn invoice_for(journal: Journal, tariff: Tariff, month: YearMonth) -> Invoice {
  claim result.storage == storage_lines(journal.stock.lots, tariff.rates, period_of(month))
  claim (result.month, result.tariff) == (month, tariff)

  claim every line in result.work { is_work(line, journal.entries, tariff, period_of(month)) }

  claim every entry in journal.entries {
    if entry.movement is :service(_) and period_of(month).has(entry.day()) {
      any line in result.work { line.subject == :service(entry.id) }
    }
  }

  claim result.work.is_empty() or any entry in journal.entries { period_of(month).has(entry.day()) }

  // Each entry's handling or service is charged once, in its own month.
  claim worth_of(result.work) == journal.entries.sum(entry => {
    if entry.date.year_month() == month { fils_for_work(entry, tariff) } else { 0 }
  })

  // The minimum is a floor and not a fee, and a month in which nothing was kept or done is free.
  claim result.top_up >= 0 and result.earned() >= 0
  claim result.subtotal()
    == if result.is_empty() { 0 } else { max(result.earned(), tariff.minimum) }

  period = period_of(month)
  storage = storage_lines(journal.stock.lots, tariff.rates, period)
  work = work_lines(journal.entries.filter(entry => period.has(entry.day())), tariff, period)

  prove every entry in journal.entries {
    period.has(entry.day()) == (entry.date.year_month() == month)
  } by {
    each_day_has_one_month(entry.date, month)
  }

  prove every line in work { is_work(line, journal.entries, tariff, period) } by {
    other_months_add_no_work(line, journal.entries, tariff, period)
  }

  proof storage_is_never_a_credit(journal.stock.lots, tariff.rates, period, storage)
  prove every entry in journal.entries { fils_for_work(entry, tariff) >= 0 }
  var invoice = Invoice { month, tariff, storage, work, top_up: 0 }
  if not invoice.is_empty() { invoice.top_up = max(0, tariff.minimum - invoice.earned()) }
  invoice
}

spec fn pallets_in(entry: Entry) -> Int {
  :arrival(arrival) = entry.movement else return 0
  (arrival.cartons + arrival.per_pallet - 1) / arrival.per_pallet
}

spec fn cartons_out(entry: Entry) -> Int {
  if entry.movement is :withdrawal(withdrawal) { withdrawal.cartons } else { 0 }
}

spec fn fils_for_service(entry: Entry) -> Int {
  if entry.movement is :service(service) { service.quantity * service.price.units } else { 0 }
}

spec fn fils_for_work(entry: Entry, tariff: Tariff) -> Int {
  pallets_in(entry) * tariff.handling_in.units
    + cartons_out(entry) * tariff.handling_out.units
    + fils_for_service(entry)
}

// On each day, a line of work has what that day's entries call for, at the agreed price.
spec fn is_work(line: Line, entries: [Entry], tariff: Tariff, period: Period) -> Bool {
  line.period == period and match line.subject {
    :handling_in => every i, charge in line.days {
      charge.rate == tariff.handling_in
        and charge.quantity == entries.sum(entry => if entry.day() == period.first + i {
          pallets_in(entry)
        } else {
          0
        })
    }
    :handling_out => every i, charge in line.days {
      charge.rate == tariff.handling_out
        and charge.quantity == entries.sum(entry => if entry.day() == period.first + i {
          cartons_out(entry)
        } else {
          0
        })
    }
    :service(_) => any entry in entries { is_service(line, entry) }
    :storage(_) | :minimum => false
  }
}

spec fn is_service(line: Line, entry: Entry) -> Bool {
  :service(service) = entry.movement else return false
  line.subject == :service(entry.id)
    and line.period.has(entry.day())
    and every i, charge in line.days {
      charge.rate == service.price
        and charge.quantity
          == if entry.day() == line.period.first + i { service.quantity } else { 0 }
    }
}

fn work_lines(entries: [Entry], tariff: Tariff, period: Period) -> List<Line> {
  proved require every entry in entries { period.has(entry.day()) }
  claim every line in result { is_work(line, entries, tariff, period) }
  claim every entry in entries {
    if entry.movement is :service(_) {
      any line in result { line.subject == :service(entry.id) }
    }
  }

  claim if entries.is_empty() { result.is_empty() }
  claim worth_of(result) == entries.sum(entry => fils_for_work(entry, tariff))

  var lines: List<Line> = [
    flat_line(:handling_in, period, tariff.handling_in, day => pallets_received(entries, day)),
    flat_line(:handling_out, period, tariff.handling_out, day => cartons_withdrawn(entries, day)),
  ]

  proof days_add_up(lines[0].days, entries, period.first, tariff.handling_in, pallets_in)
  proof days_add_up(lines[1].days, entries, period.first, tariff.handling_out, cartons_out)
  spec handling = worth_of(lines)
  prove handling
    == tariff.handling_in.units * entries.sum(pallets_in)
      + tariff.handling_out.units * entries.sum(cartons_out)
  prove worth(lines[0].days) >= 0 and worth(lines[1].days) >= 0

  // Handling that the tariff doesn't charge for gets no line.
  lines.retain(line => line.amount() > 0)

  for at, entry in entries {
    invariant every line in lines { is_work(line, entries, tariff, period) }
    invariant every it in entries[..at] {
      if it.movement is :service(_) {
        any line in lines { line.subject == :service(it.id) }
      }
    }

    invariant if entries.is_empty() { lines.is_empty() }
    invariant worth_of(lines) == handling + entries[..at].sum(fils_for_service)

    :service(service) = entry.movement else continue
    lines.push(flat_line(:service(entry.id), period, service.price, day => {
      if day == entry.day() { service.quantity } else { 0 }
    }))

    prove is_service(lines[lines.size - 1], entry)
    proof days_add_up(
      lines[lines.size - 1].days,
      [entry],
      period.first,
      service.price,
      _ => service.quantity,
    )
  }

  proof work_adds_up(entries, tariff)
  lines
}

fn pallets_received(entries: [Entry], day: Int) -> Int {
  claim result == entries.sum(entry => if entry.day() == day { pallets_in(entry) } else { 0 })

  entries.sum(entry => match entry.movement {
    :arrival(arrival) if entry.day() == day => pallets_for(arrival.cartons, arrival.per_pallet)
    else => 0
  })
}

fn cartons_withdrawn(entries: [Entry], day: Int) -> Int {
  claim result == entries.sum(entry => if entry.day() == day { cartons_out(entry) } else { 0 })

  entries.sum(entry => match entry.movement {
    :withdrawal(withdrawal) if entry.day() == day => withdrawal.cartons
    else => 0
  })
}

pub fn Invoice.period(self) -> Period { period_of(@month) }

pub fn Invoice.is_empty(self) -> Bool { @storage.is_empty() and @work.is_empty() }

// What the month comes to before the minimum.
pub fn Invoice.earned(self) -> Aed {
  claim result.units == worth_of(@storage) + worth_of(@work)

  total_of(@storage) + total_of(@work)
}

pub fn Invoice.subtotal(self) -> Aed {
  claim result.units == worth_of(@storage) + worth_of(@work) + @top_up.units

  @earned() + @top_up
}

// This is the only place where an amount is rounded.
pub fn Invoice.vat(self) -> Aed {
  // It's the nearest fils to the exact tax, and half a fils goes up.
  spec exact = @subtotal().units * @tariff.vat_percent
  claim if @subtotal() >= 0 { exact - 50 < result.units * 100 <= exact + 50 }

  @subtotal().mul_div(@tariff.vat_percent, 100, :half_up) else panic("VAT is at most the subtotal")
}

pub fn Invoice.total(self) -> Aed {
  claim if @subtotal() >= 0 {
    result.units == (@subtotal().units * (100 + @tariff.vat_percent) + 50) / 100
  }

  @subtotal() + @vat()
}

// The top-up falls on the month's last day, since that's when the shortfall is known.
pub fn Invoice.top_up_line(self) -> Line? {
  claim @top_up.units == if result is some(line) { worth(line.days) } else { 0 }

  if @top_up == 0 { return none }
  period = @period()
  flat_line(:minimum, period, @top_up, day => if day == period.last { 1 } else { 0 })
}

pub fn Invoice.lines(self) -> List<Line> {
  claim worth_of(result) == worth_of(@storage) + worth_of(@work) + @top_up.units

  var lines = @storage + @work
  if @top_up_line() is some(line) { lines.push(line) }
  lines
}

// What the month has earned by the end of each of its days.
pub fn Invoice.running_totals(self) -> List<Aed> {
  lines = @storage + @work
  List.filled_by(@period().size(), last => {
    lines.sum(line => line.days[..last + 1].sum(charge => charge.amount()))
  })
}

// If one month's invoice counts a pallet on some day, then no other month's counts any on that day.
pub proof fn no_pallet_day_is_billed_twice(first: Invoicing, second: Invoicing, day: Int) {
  require first.month != second.month
  claim pallets_billed(first, day) == 0 or pallets_billed(second, day) == 0
}

// Two invoices may have been made from different entries, and under different tariffs.
pub data Invoicing { journal: Journal, tariff: Tariff, month: YearMonth }

spec fn pallets_billed(from: Invoicing, day: Int) -> Int {
  invoice_for(from.journal, from.tariff, from.month).storage.sum(line => line.quantity_on(day))
}

// Whatever is entered, amended or removed after a month, its invoice stays the same in every part.
pub proof fn later_entries_change_no_invoice(
  then: Journal,
  now: Journal,
  tariff: Tariff,
  month: YearMonth,
) {
  require agree_through(month, then, now)
  claim invoice_for(then, tariff, month) == invoice_for(now, tariff, month)

  spec period = period_of(month)
  storage_is_settled(then, now, tariff.rates, period)
  entries_are_settled(then.entries, period)
  entries_are_settled(now.entries, period)
}

// So the quick test of whether a month has anything to bill can stand for its invoice.
pub proof fn busy_months_have_lines(journal: Journal, tariff: Tariff, month: YearMonth) {
  claim journal.is_busy_in(month) == not invoice_for(journal, tariff, month).is_empty()

  spec (lots, period) = (journal.stock.lots, period_of(month))
  lines_follow_pallets(lots, tariff.rates, period)
  each_lot_arrived(journal)
  prove every entry in journal.entries {
    if period.has(entry.day()) and entry.movement is not :service(_) {
      any lot in lots { is_there_during(lot, period) }
    }
  } by {
    goods_are_there_when_they_move(journal, entry)
  }
}
