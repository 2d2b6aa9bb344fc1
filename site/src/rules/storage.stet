// What it costs to keep a lot. A day's charge depends on the lot's age and never on the month.
import ./calendar { Day, Period }
import ./line { Charge, Line }
import ./lot { Lot }
import ./tariff { Rates }

// `usual` are the trader's rates, which apply unless the lot came in with its own.
pub fn rates_for(lot: Lot, usual: Rates) -> Rates { lot.arrival.own_rates else usual }

pub fn storage_charge(lot: Lot, usual: Rates, day: Day) -> Charge {
  spec is_free = day < lot.arrived + lot.arrival.free_days
  spec rates = lot.arrival.own_rates else usual

  // A partly emptied pallet counts as a whole one.
  claim result.quantity == lot.pallets_on(day)
  claim result.rate == if is_free { 0 } else { rates.rate_at(day - lot.arrived + 1) }
  claim (result.band == :free) == is_free

  (quantity, age) = (lot.pallets_on(day), lot.age_on(day))
  if age <= lot.arrival.free_days { return Charge { quantity, rate: 0, band: :free } }

  ladder = rates_for(lot, usual)
  Charge { quantity, rate: ladder.rate_at(age), band: :step(ladder.step_at(age)) }
}

// Once a lot's free days are over they don't come back, even if the trader's rates are changed.
pub proof fn free_days_never_restart(lot: Lot, then: Rates, now: Rates, earlier: Day, later: Day) {
  require earlier <= later and storage_charge(lot, then, earlier).band != :free
  claim storage_charge(lot, now, later).band != :free
}

// Nobody pays for a lot before it has come, or after the day that its last carton left.
pub proof fn absent_goods_cost_nothing(lot: Lot, usual: Rates, day: Day) {
  require day < lot.arrived or (lot.left == 0 and every pick in lot.picks { pick.day < day })
  claim storage_charge(lot, usual, day).amount() == 0
}

pub fn storage_line(lot: Lot, usual: Rates, period: Period) -> Line {
  claim result.subject == :storage(lot.id) and result.period == period
  claim every i, charge in result.days { charge == storage_charge(lot, usual, period.first + i) }

  days = List.filled_by(period.size(), i => storage_charge(lot, usual, period.first + i))
  Line { subject: :storage(lot.id), period, days }
}

// A line for each lot that was there during the period.
pub fn storage_lines(lots: [Lot], usual: Rates, period: Period) -> List<Line> {
  claim result == lots.map(lot => storage_line(lot, usual, period)).filter(line => line.is_used())

  // Each occupied pallet is counted once on each day of the period, and on no day outside it.
  claim every day: Int {
    result.sum(line => line.quantity_on(day))
      == if period.has(day) { lots.sum(lot => lot.pallets_on(day)) } else { 0 }
  }

  var lines = List<Line>()
  for lot in lots {
    line = storage_line(lot, usual, period)
    if line.is_used() { lines.push(line) }
  }

  lines
}
