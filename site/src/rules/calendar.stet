// The rules count in day numbers, so that an age is a subtraction and takes no notice of months.
import time { Date, YearMonth }

pub type Day = time.DayNumber

// A run of days, which includes both of its ends.
pub data Period { first: Day, last: Day } where first <= last

pub fn Period.has(self, day: Int) -> Bool { @first <= day <= @last }

pub fn Period.size(self) -> Int { @last - @first + 1 }

pub fn period_of(month: YearMonth) -> Period {
  Period { first: month.first_day().day_number(), last: month.last_day().day_number() }
}

pub fn date_of(day: Day) -> Date { Date.from_day_number(day) }

pub fn month_after(month: YearMonth, count: Int = 1) -> YearMonth {
  claim result.year * 12 + result.month == month.year * 12 + month.month + count

  month.plus_months(count) else panic("the books stay far from the calendar's ends")
}

pub fn months_from(first: YearMonth, last: YearMonth) -> List<YearMonth> {
  require first <= last
  claim every month: YearMonth {
    if first <= month and month <= last { result.has(month) }
  }

  claim every month in result { first <= month and month <= last }

  claim every later, month in result {
    every earlier in 0..later { result[earlier] < month }
  }

  count = (last.year - first.year) * 12 + last.month - first.month + 1
  months = List.filled_by(count, i => month_after(first, count: i))
  prove every month: YearMonth {
    if first <= month and month <= last {
      months[(month.year - first.year) * 12 + month.month - first.month] == month
    }
  }

  months
}

// A day is in its own month's period and in no other, so two invoices never share one.
pub proof fn each_day_has_one_month(date: Date, month: YearMonth) {
  claim period_of(month).has(date.day_number()) == (date.year_month() == month)
}

pub proof fn days_follow_months(date: Date, month: YearMonth) {
  claim (date.day_number() <= period_of(month).last) == (date.year_month() <= month)
  claim (date.day_number() < period_of(month).first) == (date.year_month() < month)
}

test "each month starts the day after the last one ends" {
  month = month_after(YearMonth { year: 2000, month: 1 }, count: each(0..1200))
  expect period_of(month_after(month)).first == period_of(month).last + 1
}

expect period_of(YearMonth { year: 2028, month: 2 }).size() == 29
