// What a trader has agreed to pay.
import json { Json }

pub type Aed = Decimal(2)
pub type Price = Aed where 0 <= it <= 100_000, "Enter an amount from 0 to 100,000."
pub type FreeDays = Int where 0 <= it <= 365, "Enter from 0 to 365 days."
pub type Percent = Int where 0 <= it <= 100, "Enter a whole number from 0 to 100."

// A lot's age is the day of its stay. The day that it arrives is day 1.
pub type Age = Int where 1 <= it <= 9999, "Enter a day from 1 to 9999."

pub const max_steps = 4

// The price of one pallet for one day, once its lot has reached an age.
pub data Step { from_age: Age, rate: Price }

pub data Rates { steps: List<Step> } where is_ladder(steps)

// A ladder starts at day 1, and each step is later and dearer than all those before it.
pub fn is_ladder(steps: [Step]) -> Bool {
  if not (1 <= steps.size <= max_steps) or steps[0].from_age != 1 { return false }
  for later in 1..steps.size {
    (low, high) = (steps[later - 1], steps[later])
    if low.from_age >= high.from_age or low.rate >= high.rate { return false }
  }

  true
}

// The position of the last step that a lot of this age has reached.
pub fn Rates.step_at(self, age: Int) -> Size {
  require age >= 1
  claim result < @steps.size and @steps[result].from_age <= age
  claim every later in result + 1..@steps.size { age < @steps[later].from_age }

  @steps.find_last_where(step => step.from_age <= age) else panic("the first step is at day 1")
}

pub fn Rates.rate_at(self, age: Int) -> Price {
  require age >= 1

  // The steps rise, so the last one that has been reached is also the dearest.
  claim any step in @steps { step.from_age <= age and step.rate == result }
  claim every step in @steps {
    if step.from_age <= age { step.rate <= result }
  }

  @steps[@step_at(age)].rate
}

// Keeping goods longer never makes a day cheaper.
pub proof fn rates_never_fall(rates: Rates, younger: Int, older: Int) {
  require 1 <= younger <= older
  claim rates.rate_at(younger) <= rates.rate_at(older)
}

pub data Tariff {
  free_days: FreeDays,  // This is offered to new arrivals, each of which then keeps its own.
  rates: Rates,
  handling_in: Price,   // For each pallet received.
  handling_out: Price,  // For each carton withdrawn.
  minimum: Price,
  vat_percent: Percent,
}

Tariff is Json

pub const standard_tariff = Tariff {
  free_days: 7,
  rates: Rates {
    steps: [
      Step { from_age: 1, rate: 2.50 },
      Step { from_age: 31, rate: 4.00 },
      Step { from_age: 61, rate: 6.50 },
    ],
  },
  handling_in: 18.00,
  handling_out: 0.60,
  minimum: 750.00,
  vat_percent: 5,
}

test "a rate starts on the very day that its step names" {
  rates = standard_tariff.rates
  expect [1, 30, 31, 60, 61, 5000].map(age => rates.rate_at(age)) == [2.50, 2.50, 4, 4, 6.50, 6.50]
}

test "steps that don't rise aren't a ladder" {
  first = Step { from_age: 1, rate: 2 }
  expect is_ladder([first]) and is_ladder([first, Step { from_age: 2, rate: 2.01 }])
  expect not is_ladder([]) and not is_ladder([Step { from_age: 2, rate: 2 }])
  expect not is_ladder([first, Step { from_age: 1, rate: 3 }])
  expect not is_ladder([first, Step { from_age: 9, rate: 2 }])
}
