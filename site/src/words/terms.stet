// The small print at the foot of an invoice.
import ../rules/tariff { Rates, Tariff }
import ./formats { aed, money }

pub fn terms(tariff: Tariff) -> Text {
  minimum = if tariff.minimum == 0 { "" } else { " The monthly minimum is {aed(tariff.minimum)}." }
  "After its free days, a pallet costs {ladder(tariff.rates)}, unless its lot has its own rates. "
    + "The day of arrival is day 1, and a pallet is charged through the day that its last carton leaves."
    + minimum
}

fn ladder(rates: Rates) -> Text {
  rises = rates.steps[1..].map(step => ", then {money(step.rate)} from day {step.from_age}")
  "{aed(rates.steps[0].rate)} a day{rises.join("")}"
}
