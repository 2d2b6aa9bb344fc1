import ./calendar { period_of }
import ./entries { Entry }
import ./fixtures { arrive, month, withdraw }
import ./journal { Journal }
import ./tariff { Step, standard_tariff }

fn printed(entries: List<Entry>, during: Str) -> List<Text> {
  lots = Journal.of(entries).stock.lots
  lines = storage_lines(lots, standard_tariff.rates, period_of(month(during)))
  lines.flat_map(line => line.parts().map(part => "{part.quantity} at {part.rate}"))
}

test "free days run on into the next month, and don't start again" {
  entries = [arrive(1, "2026-01-28", "Tea", 20, free_days: 7)]
  expect printed(entries, "2025-12") == []
  expect printed(entries, "2026-01") == ["8 at 0.00"]

  // Day 31 of the stay is 27 February, and day 61 is 29 March.
  expect printed(entries, "2026-02") == ["6 at 0.00", "46 at 2.50", "4 at 4.00"]
  expect printed(entries, "2026-03") == ["56 at 4.00", "6 at 6.50"]
}

test "one carton costs a whole pallet, until the day that it leaves" {
  entries = [
    arrive(1, "2026-03-01", "Tea", 10),
    withdraw(2, "2026-03-02", :lot(1), 9),
    withdraw(3, "2026-03-20", :lot(1), 1),
  ]
  expect printed(entries, "2026-03") == ["20 at 2.50"]
  expect printed(entries, "2026-04") == []
}

test "goods that come and go on one day pay for that day" {
  entries = [arrive(1, "2026-03-31", "Tea", 11), withdraw(2, "2026-03-31", :lot(1), 11)]
  expect printed(entries, "2026-03") == ["2 at 2.50"]
}

test "a long free period ends on the step that the lot's age has reached" {
  entries = [arrive(1, "2026-01-01", "Tea", 10, free_days: 45)]
  expect printed(entries, "2026-02") == ["14 at 0.00", "14 at 4.00"]
}

test "a lot with its own rates ignores the trader's" {
  var entry = arrive(1, "2026-04-01", "Tea", 10)
  if edit entry.movement is :arrival(arrival) {
    arrival.own_rates = Rates { steps: [Step { from_age: 1, rate: 9 }] }
  }

  expect printed([entry], "2026-05") == ["31 at 9.00"]
}
