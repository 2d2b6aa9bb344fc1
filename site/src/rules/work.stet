// An invoice's lines for handling and services.
import ./calendar { Period }
import ./entries { Entry }
import ./line { Charge, Line, flat_line, worth, worth_of }
import ./lot { pallets_for }
import ./tariff { Aed, Tariff }

part proofs/work

spec fn pallets_in(entry: Entry) -> Int {
  :arrival(arrival) = entry.movement else return 0
  (arrival.cartons + arrival.per_pallet - 1) / arrival.per_pallet
}

spec fn cartons_out(entry: Entry) -> Int {
  if entry.movement is :withdrawal(withdrawal) { withdrawal.cartons } else { 0 }
}

spec fn fils_for_service(entry: Entry) -> Int {
  if entry.movement is :service(service) { service.quantity * service.price.units } else { 0 }
}

pub spec fn fils_for_work(entry: Entry, tariff: Tariff) -> Int {
  pallets_in(entry) * tariff.handling_in.units
    + cartons_out(entry) * tariff.handling_out.units
    + fils_for_service(entry)
}

// On each day, a line of work has what that day's entries call for, at the agreed price.
pub spec fn is_work(line: Line, entries: [Entry], tariff: Tariff, period: Period) -> Bool {
  line.period == period and match line.subject {
    :handling_in => counts_daily(line.days, entries, period.first, tariff.handling_in, pallets_in)
    :handling_out =>
      counts_daily(line.days, entries, period.first, tariff.handling_out, cartons_out)
    :service(_) => any entry in entries { is_service(line, entry) }
    :storage(_) | :minimum => false
  }
}

spec fn counts_daily(
  days: [Charge],
  entries: [Entry],
  first: Int,
  rate: Aed,
  count_of: fn(Entry) -> Int,
) -> Bool {
  every i, charge in days {
    count = entries.sum(entry => if entry.day() == first + i { count_of(entry) } else { 0 })
    charge.rate == rate and charge.quantity == count
  }
}

spec fn is_service(line: Line, entry: Entry) -> Bool {
  :service(service) = entry.movement else return false
  line.subject == :service(entry.id)
    and line.period.has(entry.day())
    and every i, charge in line.days {
      charge.rate == service.price
        and charge.quantity
          == if entry.day() == line.period.first + i { service.quantity } else { 0 }
    }
}

pub fn work_lines(entries: [Entry], tariff: Tariff, period: Period) -> List<Line> {
  proved require every entry in entries { period.has(entry.day()) }
  claim every line in result { is_work(line, entries, tariff, period) }
  claim every entry in entries {
    if entry.movement is :service(_) {
      any line in result { line.subject == :service(entry.id) }
    }
  }

  claim if entries.is_empty() { result.is_empty() }
  claim worth_of(result) == entries.sum(entry => fils_for_work(entry, tariff))

  var lines: List<Line> = [
    flat_line(:handling_in, period, tariff.handling_in, day => pallets_received(entries, day)),
    flat_line(:handling_out, period, tariff.handling_out, day => cartons_withdrawn(entries, day)),
  ]

  proof days_add_up(lines[0].days, entries, period.first, tariff.handling_in, pallets_in)
  proof days_add_up(lines[1].days, entries, period.first, tariff.handling_out, cartons_out)
  spec handling = worth_of(lines)
  prove handling
    == tariff.handling_in.units * entries.sum(pallets_in)
      + tariff.handling_out.units * entries.sum(cartons_out)
  prove worth(lines[0].days) >= 0 and worth(lines[1].days) >= 0

  // Handling that the tariff doesn't charge for gets no line.
  lines.retain(line => line.amount() > 0)

  for at, entry in entries {
    invariant every line in lines { is_work(line, entries, tariff, period) }
    invariant every it in entries[..at] {
      if it.movement is :service(_) {
        any line in lines { line.subject == :service(it.id) }
      }
    }

    invariant if entries.is_empty() { lines.is_empty() }
    invariant worth_of(lines) == handling + entries[..at].sum(fils_for_service)

    :service(service) = entry.movement else continue
    lines.push(flat_line(:service(entry.id), period, service.price, day => {
      if day == entry.day() { service.quantity } else { 0 }
    }))

    prove is_service(lines[lines.size - 1], entry)
    proof days_add_up(
      lines[lines.size - 1].days,
      [entry],
      period.first,
      service.price,
      _ => service.quantity,
    )
  }

  proof work_adds_up(entries, tariff)
  lines
}

fn pallets_received(entries: [Entry], day: Int) -> Int {
  claim result == entries.sum(entry => if entry.day() == day { pallets_in(entry) } else { 0 })

  entries.sum(entry => match entry.movement {
    :arrival(arrival) if entry.day() == day => pallets_for(arrival.cartons, arrival.per_pallet)
    else => 0
  })
}

fn cartons_withdrawn(entries: [Entry], day: Int) -> Int {
  claim result == entries.sum(entry => if entry.day() == day { cartons_out(entry) } else { 0 })

  entries.sum(entry => match entry.movement {
    :withdrawal(withdrawal) if entry.day() == day => withdrawal.cartons
    else => 0
  })
}
