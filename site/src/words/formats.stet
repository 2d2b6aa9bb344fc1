// An invoice should read the same to whoever opens it, so these don't follow the browser's
// language.
import time { Date, YearMonth }
import zone
import ../rules/calendar { Day, date_of }
import ../rules/tariff { Aed }

pub fn money(amount: Aed) -> Text {
  fils = amount.units.abs()
  sign = if amount < 0 { "−" } else { "" }
  "{sign}{(fils / 100).with_commas()}.{(fils % 100).zero_pad(2)}"
}

pub fn aed(amount: Aed) -> Text { "AED {money(amount)}" }

pub fn counted(count: Int, noun: Str) -> Text {
  "{count.with_commas()} {noun}{if count == 1 { "" } else { "s" }}"
}

pub fn full_date(date: Date) -> Text { zone.format("%-d %b %Y", date.start_of_day()) }

pub fn short_day(day: Day) -> Text { zone.format("%-d %b", date_of(day).start_of_day()) }

// From half a year away, a day and a month could be taken for another year's.
pub fn day_seen_from(day: Day, from: Day) -> Text {
  if (day - from).abs() < 183 { short_day(day) } else { full_date(date_of(day)) }
}

pub fn long_day(day: Day) -> Text { zone.format("%a %-d %b", date_of(day).start_of_day()) }

pub fn month_name(month: YearMonth) -> Text { zone.format("%B", month.first_day().start_of_day()) }

pub fn month_title(month: YearMonth) -> Text { "{month_name(month)} {month.year}" }

// `position` is the trader's place in the books, counted from 0.
pub fn number_of(month: YearMonth, position: Int, revision: Int) -> Text {
  suffix = if revision == 0 { "" } else { "-R{revision}" }
  "{month}-{(position + 1).zero_pad(3)}{suffix}"
}

pub fn total_change(month: YearMonth, before: Aed, after: Aed, has_year: Bool = false) -> Text {
  change = if before == after { "stays at" } else { "goes from {aed(before)} to" }
  name = if has_year { month_title(month) } else { month_name(month) }
  "{name}'s total {change} {aed(after)}."
}

expect [money(0), money(0.05), money(1234.5), money(-0.4)] == ["0.00", "0.05", "1,234.50", "−0.40"]
expect [counted(1, "pallet"), counted(1200, "carton")] == ["1 pallet", "1,200 cartons"]
