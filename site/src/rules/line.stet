// An invoice line is a strip of days. Its amount is only ever their sum, so the two can't disagree.
import ./calendar { Period }
import ./tariff { Aed }

// Why a day has its rate: it's free, it's on a step of the storage rates, or it isn't storage.
pub type Band = free | step(Size) | flat

pub data Charge { quantity: Int, rate: Aed, band: Band = :flat }

pub fn Charge.amount(self) -> Aed { @rate * @quantity }

pub type Subject = storage(lot: Int) | handling_in | handling_out | service(entry: Int) | minimum

// There's a charge for each day of the period, though many are for a quantity of 0.
pub data Line { subject: Subject, period: Period, days: List<Charge> }
  where days.size == period.size()

pub fn Line.amount(self) -> Aed {
  claim result.units == worth(@days)

  @days.sum(charge => charge.amount())
}

pub fn Line.quantity(self) -> Int { @days.sum(charge => charge.quantity) }

pub fn Line.is_used(self) -> Bool { @days.any(charge => charge.quantity != 0) }

pub fn Line.quantity_on(self, day: Int) -> Int {
  if @period.has(day) { @days[day - @period.first].quantity } else { 0 }
}

// What some charges come to, in fils.
pub spec fn worth(charges: [Charge]) -> Int { charges.sum(it => it.rate.units * it.quantity) }

spec fn are_alike(a: Charge, b: Charge) -> Bool { a.rate == b.rate and a.band == b.band }

spec fn quantity_like(part: Charge, days: [Charge]) -> Int {
  days.sum(day => if are_alike(day, part) { day.quantity } else { 0 })
}

// The days added up by their rate and band, as an invoice prints them.
pub fn Line.parts(self) -> List<Charge> {
  claim worth(result) == worth(@days)

  // Each rate and band that the line uses has one part, which counts exactly its days. So free days
  // are shown apart from charged ones, even those charged at 0.
  claim every part in result { part.quantity == quantity_like(part, @days) }
  claim every part in result { @days.any(day => day.quantity != 0 and are_alike(day, part)) }
  claim every day in @days {
    day.quantity == 0 or result.any(part => are_alike(day, part))
  }

  claim every later, part in result {
    every earlier in 0..later { not are_alike(result[earlier], part) }
  }

  var parts = List<Charge>()
  for done, charge in @days {
    invariant worth(parts) == worth(@days[..done])
    invariant every part in parts { part.quantity == quantity_like(part, @days[..done]) }
    invariant every later, part in parts {
      every earlier in 0..later { not are_alike(parts[earlier], part) }
    }

    invariant every day in @days[..done] {
      day.quantity == 0 or parts.any(part => are_alike(day, part))
    }

    if charge.quantity == 0 { continue }
    if parts.find_where(part => (part.rate, part.band) == (charge.rate, charge.band)) is some(at) {
      parts[at].quantity += charge.quantity
    } else {
      parts.push(charge)
    }
  }

  parts
}

pub spec fn worth_of(lines: [Line]) -> Int { lines.sum(line => worth(line.days)) }

pub fn total_of(lines: [Line]) -> Aed {
  claim result.units == worth_of(lines)

  lines.sum(line => line.amount())
}

// A line at one rate, for whatever `quantity_on` counts on each day.
pub fn flat_line(subject: Subject, period: Period, rate: Aed, quantity_on: fn(Int) -> Int) -> Line {
  days =
    List.filled_by(period.size(), i => Charge { quantity: quantity_on(period.first + i), rate })
  Line { subject, period, days }
}
