// Today's date, where the clerk is.
import locale
import time { Date }

fn current_date() -> Date { locale.local_date(Clock.now()) else time.date(Clock.now()) }

pub var today = current_date()

// The page may be left open overnight.
task follow_the_date {
  loop {
    await sleep(1m)
    @today = current_date()
  }
}
