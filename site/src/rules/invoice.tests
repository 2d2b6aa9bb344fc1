import ./fixtures { arrive, month, serve, withdraw }
import ./tariff { standard_tariff }

fn billed(entries: List<Entry>, during: Str) -> Invoice {
  invoice_for(Journal.of(entries), standard_tariff, month(during))
}

test "handling and services are billed in their own month, on top of storage" {
  entries = [
    arrive(1, "2026-03-01", "Tea", 95),
    withdraw(2, "2026-03-31", :lot(1), 45),
    serve(3, "2026-03-15", 33, 1.25),
    withdraw(4, "2026-04-01", :lot(1), 1),
    serve(5, "2026-04-01", 1, 500),
  ]

  // Ten pallets pay 2.50 for 30 days and 4.00 for one.
  invoice = billed(entries, "2026-03")
  expect invoice.lines().map(line => line.amount()) == [790, 180, 27, 41.25]
  expect (invoice.subtotal(), invoice.vat(), invoice.total()) == (1038.25, 51.91, 1090.16)
  expect invoice.running_totals()[..2] == [205, 230]
  expect invoice.running_totals().last() == 1038.25
}

test "a quiet month is topped up to the minimum, even if all its days are free" {
  invoice = billed([arrive(1, "2026-03-30", "Tea", 10, free_days: 7)], "2026-03")
  expect invoice.lines().map(line => line.amount()) == [0, 18, 732]
  expect invoice.total() == 787.50
}

test "a month that earns exactly the minimum gets no top-up" {
  expect billed([serve(1, "2026-03-03", 1, 750)], "2026-03").top_up_line() is none
  expect billed([serve(1, "2026-03-03", 1, 749.99)], "2026-03").top_up == 0.01
}

test "there's no minimum before the first goods come, or after the last have gone" {
  entries = [arrive(1, "2026-03-01", "Tea", 10), withdraw(2, "2026-03-31", :lot(1), 10)]
  expect billed(entries, each("2026-02", "2026-04")).total() == 0
}

test "half a fils of VAT is rounded up" {
  expect billed([serve(1, "2026-03-03", 1, 800.10)], "2026-03").vat() == 40.01
}
