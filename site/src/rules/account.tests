import json
import ./fixtures { account_with, arrive, date, dock_nine, month, serve, withdraw }

fn tea_account() -> Account {
  account_with([
    arrive(1, "2026-03-01", "Tea", 200),
    withdraw(2, "2026-04-10", :oldest("Tea"), 150),
  ])
}

test "an arrival can't be removed, shrunk or put off if that leaves a withdrawal short" {
  var account = tea_account()
  expect account.remove(1) fails :short(Shortage { available: 0, .. })
  expect account.amend(arrive(1, "2026-03-01", "Tea", 149)) fails :short(_)
  expect account.amend(arrive(1, "2026-04-11", "Tea", 200)) fails :short(_)
  expect account == tea_account()
  account.amend(arrive(1, "2026-04-10", "Tea", 150))
}

test "two lots can't share a code, and an entry that has gone can't be amended" {
  var account = tea_account()
  again = arrive(1, "2026-05-01", "Rice", 5)
  expect account.add(again.date, again.movement) fails :lot_code_taken("L1")
  expect account.amend(serve(9, "2026-05-01", 1, 1)) fails :entry_gone
}

test "months are issued in order, once each, and not before their last day" {
  var account = tea_account()
  expect not account.issue(month("2026-04"), date("2026-06-01"), dock_nine)
  expect not account.issue(month("2026-03"), date("2026-03-30"), dock_nine)
  expect account.issue(month("2026-03"), date("2026-03-31"), dock_nine)
  expect not account.issue(month("2026-03"), date("2026-06-01"), dock_nine)
  expect account.issue(month("2026-04"), date("2026-06-01"), dock_nine)

  // May has no entries, but there's still stock to bill.
  expect account.next_to_issue() == month("2026-05")
  expect not account.reopen(month("2026-03"))
  expect account.reopen(month("2026-04"))
  expect account.closed_through() == month("2026-03")
}

test "months with nothing to bill are skipped" {
  var account = account_with([serve(1, "2026-01-05", 1, 10), serve(2, "2026-06-05", 1, 10)])
  expect account.issue(month("2026-01"), date("2026-09-01"), dock_nine)
  expect account.next_to_issue() == month("2026-06")
}

test "an issued invoice outlasts a new tariff, and any correction of its entries" {
  var account = tea_account()
  march = account.invoice_as_issued(month("2026-03"))
  expect account.issue(month("2026-03"), date("2026-04-01"), dock_nine)

  account.tariff.minimum = 9000
  late = serve(3, "2026-03-31", 1, 1)
  match each(0..3) {
    0 => account.add(late.date, late.movement)
    1 => account.amend(withdraw(2, "2026-03-31", :lot(1), 1))
    else => account.amend(arrive(1, "2026-04-01", "Tea", 200))
  }

  expect account.invoice_as_issued(month("2026-03")) == march
    and account.invoice_as_corrected(month("2026-03")) != march
  expect account.invoice_as_issued(month("2026-04")).subtotal() == 9000
}

test "an issued invoice outlasts its lot being moved to an open month and removed there" {
  var account = account_with([arrive(1, "2026-03-01", "Tea", 200)])
  march = account.invoice_as_issued(month("2026-03"))
  expect account.issue(month("2026-03"), date("2026-04-01"), dock_nine)
  account.amend(arrive(1, "2026-04-01", "Tea", 200))
  account.remove(1)
  expect account.invoice_as_issued(month("2026-03")) == march and account.next_id() == 2
}

test "only a change to a closed month is kept as a correction" {
  var account = tea_account()
  expect account.issue(month("2026-03"), date("2026-04-01"), dock_nine)
  account.amend(arrive(1, "2026-03-01", "Tea", 200))
  account.amend(withdraw(2, "2026-04-01", :lot(1), 199))
  expect account.amend(arrive(1, "2026-03-01", "Tea", 198)) fails :short(_)
  expect account.corrections.is_empty()
}

test "a saved account reads back, unless it has been made to break a rule" {
  saved = json.encode(tea_account())
  expect json.try_decode<Account>(saved) == tea_account()
  expect json.try_decode<Account>(saved.replace("150", "201")) is none
  expect json.try_decode<Account>(saved.replace(`"id":2`, `"id":1`)) is none
}

fn issue_all(edit account: Account, months: [Str]) {
  for it in months {
    expect account.issue(month(it), date("2026-09-01"), dock_nine)
  }
}

fn enter(edit account: Account, entry: Entry) { account.add(entry.date, entry.movement) }

test "a month with no invoice takes the next one's tariff, and its note keeps that one closed" {
  var account = account_with([serve(1, "2026-01-05", 1, 10), serve(2, "2026-06-05", 1, 10)])
  issue_all(edit account, ["2026-01"])
  (account.tariff.minimum, account.tariff.vat_percent) = (200, 10)
  issue_all(edit account, ["2026-06"])
  account.tariff.minimum = 9000

  enter(edit account, serve(3, "2026-03-05", 1, 10))
  expect account.waiting() == [DraftNote { month: month("2026-03"), amount: 220 }]
  expect account.issue_notes("Late", date("2026-09-01"), dock_nine)
  expect not account.reopen(month("2026-06"))
}

test "a month that's left with nothing is credited in full, even before the first entry" {
  var account = account_with([serve(1, "2026-06-05", 1, 10)])
  issue_all(edit account, ["2026-06"])
  enter(edit account, serve(2, "2000-01-01", 1, 10))
  expect account.issue_notes("Late", date("2026-09-01"), dock_nine)
  for id in [1, 2] { account.remove(id) }
  expect account.waiting()
    == ["2000-01", "2026-06"].map(it => DraftNote { month: month(it), amount: -787.50 })
}

test "reopening also opens an earlier month whose note only waits, which is then invoiced" {
  var account = account_with([serve(1, "2026-06-05", 1, 10)])
  issue_all(edit account, ["2026-06"])
  enter(edit account, serve(2, "2026-03-05", 1, 10))
  expect account.reopen(month("2026-06"))
  expect account.waiting().is_empty() and account.next_to_issue() == month("2026-03")
}

test "a month has an invoice if it was issued, or is open with something to bill or to replace" {
  var account = account_with([
    serve(1, "2026-03-05", 1, 10), serve(2, "2026-04-05", 1, 10), serve(3, "2026-05-05", 1, 10),
  ])
  issue_all(edit account, ["2026-03", "2026-04"])
  expect account.reopen(month("2026-04"))
  account.remove(2)
  enter(edit account, serve(4, "2026-02-05", 1, 10))
  expect List.filled_by(6, i => account.standing(month("2026-0{i + 1}")))
    == [:closed_empty, :billed_by_notes, :issued, :empty_replacement, :draft, :nothing_to_bill]
}
