// A month's invoice: storage, then handling and services, then whatever the minimum still asks for.
import time { YearMonth }
import ./calendar { Period, period_of }
import ./entries { Entry }
import ./journal { Journal }
import ./line { Line, flat_line, total_of }
import ./lot { pallets_for }
import ./storage { storage_lines }
import ./tariff { Aed, Tariff }

pub data Invoice {
  month: YearMonth,
  tariff: Tariff,
  storage: List<Line>,
  work: List<Line>,  // Handling and services.
  top_up: Aed,
}

pub fn invoice_for(journal: Journal, tariff: Tariff, month: YearMonth) -> Invoice {
  claim result.storage == storage_lines(journal.stock.lots, tariff.rates, period_of(month))
  claim (result.month, result.tariff) == (month, tariff)

  // The minimum is a floor and not a fee, and a month in which nothing was kept or done is free.
  claim result.top_up >= 0
  claim result.subtotal()
    == if result.is_empty() { 0 } else { max(result.earned(), tariff.minimum) }

  period = period_of(month)
  storage = storage_lines(journal.stock.lots, tariff.rates, period)
  work = work_lines(journal.entries.filter(entry => period.has(entry.day())), tariff, period)

  var invoice = Invoice { month, tariff, storage, work, top_up: 0 }
  if not invoice.is_empty() { invoice.top_up = max(0, tariff.minimum - invoice.earned()) }
  invoice
}

fn work_lines(entries: [Entry], tariff: Tariff, period: Period) -> List<Line> {
  var lines: List<Line> = [
    flat_line(:handling_in, period, tariff.handling_in, day => pallets_received(entries, day)),
    flat_line(:handling_out, period, tariff.handling_out, day => cartons_withdrawn(entries, day)),
  ]

  // Handling that the tariff doesn't charge for gets no line.
  lines.retain(line => line.amount() > 0)

  for entry in entries {
    :service(service) = entry.movement else continue
    lines.push(flat_line(:service(entry.id), period, service.price, day => {
      if day == entry.day() { service.quantity } else { 0 }
    }))
  }

  lines
}

fn pallets_received(entries: [Entry], day: Int) -> Int {
  entries.sum(entry => match entry.movement {
    :arrival(arrival) if entry.day() == day => pallets_for(arrival.cartons, arrival.per_pallet)
    else => 0
  })
}

fn cartons_withdrawn(entries: [Entry], day: Int) -> Int {
  entries.sum(entry => match entry.movement {
    :withdrawal(withdrawal) if entry.day() == day => withdrawal.cartons
    else => 0
  })
}

pub fn Invoice.period(self) -> Period { period_of(@month) }

pub fn Invoice.is_empty(self) -> Bool { @storage.is_empty() and @work.is_empty() }

// What the month comes to before the minimum.
pub fn Invoice.earned(self) -> Aed { total_of(@storage) + total_of(@work) }

pub fn Invoice.subtotal(self) -> Aed { @earned() + @top_up }

// This is the only place where an amount is rounded.
pub fn Invoice.vat(self) -> Aed {
  @subtotal().mul_div(@tariff.vat_percent, 100, :half_up) else panic("VAT is at most the subtotal")
}

pub fn Invoice.total(self) -> Aed { @subtotal() + @vat() }

// The top-up falls on the month's last day, since that's when the shortfall is known.
pub fn Invoice.top_up_line(self) -> Line? {
  if @top_up == 0 { return none }
  period = @period()
  flat_line(:minimum, period, @top_up, day => if day == period.last { 1 } else { 0 })
}

pub fn Invoice.lines(self) -> List<Line> {
  var lines = @storage + @work
  if @top_up_line() is some(line) { lines.push(line) }
  lines
}

// What the month has earned by the end of each of its days.
pub fn Invoice.running_totals(self) -> List<Aed> {
  lines = @storage + @work
  List.filled_by(@period().size(), last => {
    lines.sum(line => line.days[..last + 1].sum(charge => charge.amount()))
  })
}

// If one month's invoice counts a pallet on some day, then no other month's counts any on that day.
pub proof fn no_pallet_day_is_billed_twice(first: Invoicing, second: Invoicing, day: Int) {
  require first.month != second.month
  claim pallets_billed(first, day) == 0 or pallets_billed(second, day) == 0
}

// Two invoices may have been made from different entries, and under different tariffs.
pub data Invoicing { journal: Journal, tariff: Tariff, month: YearMonth }

spec fn pallets_billed(from: Invoicing, day: Int) -> Int {
  invoice_for(from.journal, from.tariff, from.month).storage.sum(line => line.quantity_on(day))
}
