// An invoice line is a strip of days. Its amount is only ever their sum, so the two can't disagree.
import ./calendar { Period }
import ./tariff { Aed }

// Why a day has its rate: it's free, it's on a step of the storage rates, or it isn't storage.
pub type Band = free | step(Size) | flat

pub data Charge { quantity: Int, rate: Aed, band: Band = :flat }

pub fn Charge.amount(self) -> Aed { @rate * @quantity }

pub type Subject = storage(lot: Int) | handling_in | handling_out | service(entry: Int) | minimum

// There's a charge for each day of the period, though many are for a quantity of 0.
pub data Line { subject: Subject, period: Period, days: List<Charge> }
  where days.size == period.size()

pub fn Line.amount(self) -> Aed {
  claim result.units == worth(@days)

  @days.sum(charge => charge.amount())
}

pub fn Line.quantity(self) -> Int { @days.sum(charge => charge.quantity) }

pub fn Line.is_used(self) -> Bool { @days.any(charge => charge.quantity != 0) }

pub fn Line.quantity_on(self, day: Int) -> Int {
  if @period.has(day) { @days[day - @period.first].quantity } else { 0 }
}

// What some charges come to, in fils.
pub spec fn worth(charges: [Charge]) -> Int { charges.sum(it => it.rate.units * it.quantity) }

// The days added up by their rate, as an invoice prints them.
pub fn Line.parts(self) -> List<Charge> {
  claim worth(result) == worth(@days)

  var parts = List<Charge>()
  for charge in @days {
    if charge.quantity == 0 { continue }
    if parts.find_where(part => (part.rate, part.band) == (charge.rate, charge.band)) is some(at) {
      parts[at].quantity += charge.quantity
    } else {
      parts.push(charge)
    }
  }

  parts
}

pub spec fn worth_of(lines: [Line]) -> Int { lines.sum(line => worth(line.days)) }

pub fn total_of(lines: [Line]) -> Aed {
  claim result.units == worth_of(lines)

  lines.sum(line => line.amount())
}

// A line at one rate, for whatever `quantity_on` counts on each day.
pub fn flat_line(subject: Subject, period: Period, rate: Aed, quantity_on: fn(Int) -> Int) -> Line {
  days =
    List.filled_by(period.size(), i => Charge { quantity: quantity_on(period.first + i), rate })
  Line { subject, period, days }
}
