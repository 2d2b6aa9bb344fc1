import ./calendar { date_of }
import ./fixtures { account_with, arrive, date, month, withdraw }
import ./tariff { standard_tariff }

test "the preview keeps the month-end stock, with its age and its unused free days" {
  account = account_with([
    arrive(1, "2026-03-29", "Tea", 300, free_days: 7),
    withdraw(2, "2026-03-31", :lot(1), 105),
    withdraw(3, "2026-04-02", :lot(1), 195),
    arrive(4, "2026-04-01", "Rice", 500),
  ])

  // Twenty pallets stay. April has 4 free days, 23 at 2.50 and 3 at 4.00.
  [april, may] =
    preview_after(account, month("2026-03"), 2).invoices else panic("two were asked for")
  expect april.subtotal() == 1390 and april.work.is_empty()
  expect may.subtotal() == 2680  // That's 27 days at 4.00, and 4 at 6.50.
  expect preview_after(account, month("2026-02"), 1).invoices[0].is_empty()
}

test "the next rise is the end of the free days, and then each step" {
  lot = account_with([arrive(1, "2026-01-01", "Tea", 5, free_days: 40)]).journal.stock.lots[0]
  rises = ["2026-01-01", "2026-02-09", "2026-02-10", "2026-03-02"].map(day => {
    rise = next_rise(lot, standard_tariff.rates, date(day).day_number()) else return "none"
    "{rise.rate} from {date_of(rise.day)}"
  })

  expect rises == ["4.00 from 2026-02-10", "4.00 from 2026-02-10", "6.50 from 2026-03-02", "none"]
}
