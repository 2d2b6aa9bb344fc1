// What's on show at the clerk's desk: the trader, the month and the day. The rest of the page's
// state is in desk/.
import storage
import time { Date, YearMonth }
import ./desk/clock
import ./desk/store
import ./rules/account { numbered }
import ./rules/calendar { month_after, period_of }
import ./rules/entries { is_bookable }

live chosen_trader = storage.slot("trader", 0, area: :session)
var chosen_month: YearMonth? = none

pub live position = @chosen_trader.value.clamp(0, store.books.accounts.size - 1)
pub live account = store.books.accounts[@position]
pub live waiting = @account.waiting()
pub live notes = numbered(@account.notes, @waiting)

// Until a month is chosen, it's the one that's waiting to be issued.
pub live month = @chosen_month else earlier(@account.next_to_issue(), clock.today.year_month())

// A closed month's invoice stays as it was issued, whatever is corrected later.
pub live reckoning_as_issued = @account.reckoning_as_issued(@month)
pub live invoice_as_issued = @reckoning_as_issued.invoice

pub live invoice_as_corrected = if @account.is_closed(@month) {
  @account.invoice_as_corrected(@month)
} else {
  @invoice_as_issued
}

pub live standing = @account.standing(@month)

// The day that the strips point at, counted from 0. A shorter month points at its last instead.
pub var chosen_day = 14
pub live day_index = min(@chosen_day, period_of(@month).size() - 1)

// The date that the clerk pointed at, and the day on which they did.
data Picked { date: Date, on: Date }

var picked: Picked? = none

pub fn show_day(index: Int) { (@chosen_day, @picked) = (index, none) }

pub fn pick_date(date: Date) {
  (@chosen_day, @picked) = (date.day - 1, Picked { date, on: clock.today })
}

fn earlier(due: YearMonth?, current: YearMonth) -> YearMonth {
  if due is some(month) and month < current { month } else { current }
}

pub fn show_trader(at: Int) {
  @chosen_trader.set(at)
  @chosen_month = none
}

pub fn show_month(month: YearMonth) {
  if is_bookable(month.first_day()) { @chosen_month = month }
}

// A change can alter which month is waiting to be issued, and the page shouldn't turn by itself.
pub fn pin_month() { @chosen_month = @month }

pub fn turn_month(count: Int) { show_month(month_after(@month, count: count)) }

pub fn show_date(date: Date) {
  show_month(date.year_month())
  pick_date(date)
}

// A new entry is for today, unless the clerk has picked a day today, in the open month on show.
pub fn suggested_date() -> Date {
  latest = @picked else return clock.today
  is_current = latest.on == clock.today and latest.date.year_month() == @month
  if is_current and not @account.is_closed(@month) { latest.date } else { clock.today }
}
