import json
import ./account { Account }
import ./books { Books, read_backup }
import ./fixtures { account_with, arrive, date, dock_nine, month, serve, withdraw }

fn goods_in(journal: Journal) -> List<Text> { journal.stock.lots.map(lot => lot.arrival.goods) }

test "a renaming covers lots in any capitals, and withdrawals of both kinds" {
  var account = account_with([
    arrive(1, "2026-03-01", "Tae", 10),
    arrive(2, "2026-03-02", "TAE", 10),
    arrive(3, "2026-03-03", "Rice", 10),
    withdraw(4, "2026-03-04", :oldest("tAe"), 12),
    withdraw(5, "2026-03-05", :lot(2), 1),
    withdraw(6, "2026-03-06", :lot(3), 1),
    serve(7, "2026-03-07", 1, 10),
  ])
  expect entries_of(account.journal, "tae").map(it => it.id) == [1, 2, 4, 5]

  account.rename_goods("tae", "\u{a0}Tea ")
  expect goods_in(account.journal) == ["Tea", "Tea", "Rice"]
  expect account.journal.entry(4) == withdraw(4, "2026-03-04", :oldest("Tea"), 12)
  expect account.corrections.is_empty()
}

// Lot 1 is the older, and lot 2 is of other goods.
fn two_teas(withdrawals: [Entry]) -> Account {
  account_with(
    [arrive(1, "2026-03-01", "Green tae", 10), arrive(2, "2026-03-02", "Green tea", 10)]
      + withdrawals
  )
}

test "goods join others if every withdrawal would keep its lots" {
  var account = two_teas([
    withdraw(3, "2026-03-03", :lot(2), 1),
    withdraw(4, "2026-03-04", :oldest("Green tae"), 10),
    withdraw(5, "2026-03-04", :oldest("Green tea"), 1),
  ])
  (typed, saved) = each(("GREEN TEA", "GREEN TEA"), ("green \u{a0}tea", "Green tea"))
  account.rename_goods("green tae", typed)
  expect goods_in(account.journal) == [saved, "Green tea"]
}

test "goods can't join others if a withdrawal would come from other lots" {
  before = two_teas([
    withdraw(3, "2026-03-03", :oldest("Green tae"), 1),
    withdraw(4, "2026-03-04", :oldest("Green tea"), 1),
    withdraw(5, "2026-03-05", :oldest("Green tae"), 1),
  ])
  var account = copy before
  (key, typed) = each(("green tae", "Green tea"), ("green tea", "green  tae"))
  var refusal: Obstacle? = none
  account.rename_goods(key, typed) catch obstacle { refusal = obstacle }
  expect refusal == :redrawn(date("2026-03-04").day_number()) and account == before
}

test "goods can't join others if that leaves a named lot short" {
  var account = two_teas([
    withdraw(3, "2026-03-03", :oldest("Green tea"), 1),
    withdraw(4, "2026-03-04", :lot(1), 10),
  ])
  expect account.rename_goods("green tae", "Green tea") fails Obstacle.short(_)
}

test "goods that keep their name, or change only its capitals, don't join a look-alike" {
  // Only older books have look-alikes side by side.
  var account = json.decode<Account>(json.encode(two_teas([])).replace("Green tae", "Green  tea"))
  typed = each("Green  tea", "GREEN  TEA")
  account.rename_goods("green  tea", typed)
  expect goods_in(account.journal) == [typed, "Green tea"]
}

test "a closed month's entries are renamed as corrections, and its invoice keeps the old name" {
  var account = account_with([
    arrive(1, "2026-03-01", "Tae", 10),
    withdraw(2, "2026-03-04", :oldest("Tae"), 1),
    withdraw(3, "2026-03-05", :lot(1), 1),
    withdraw(4, "2026-04-01", :oldest("Tae"), 1),
  ])
  march = month("2026-03")
  expect account.issue(march, date("2026-04-01"), dock_nine)
  before = copy account
  account.rename_goods("tae", "Tae")
  expect account == before

  account.rename_goods("tae", "Tea")
  expect account.corrections.map(it => it.id) == [1, 2] and account.waiting().is_empty()
  expect goods_in(account.journal) == ["Tea"]
  expect goods_in(account.reckoning_as_issued(march).journal) == ["Tae"]
  expect account.invoice_as_issued(march) == before.invoice_as_issued(march)

  books = Books { warehouse: dock_nine, accounts: [account] }
  expect read_backup(json.encode(books)) == books
  expect account.reopen(march) and goods_in(account.reckoning_as_issued(march).journal) == ["Tea"]
}

test "a blank name is refused, even beside goods whose name can't be seen" {
  var account =
    account_with([arrive(1, "2026-03-01", "Tae", 10), arrive(2, "2026-03-02", "\u{200b}", 10)])
  expect account.rename_goods("tae", each("", " \u{a0}")) fails Obstacle.blank_name
}
