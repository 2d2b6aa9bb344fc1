import ./fixtures { account_with, arrive, date, dock_nine, month, serve, withdraw }

// March is issued, and the Rice came in April.
fn seen_books() -> Books {
  var account =
    account_with([arrive(1, "2026-03-01", "Tea", 20), arrive(2, "2026-04-01", "Rice", 20)])
  expect account.issue(month("2026-03"), date("2026-04-01"), dock_nine)
  Books { warehouse: dock_nine, accounts: [account] }
}

fn premises_on(books: Books) -> List<(Text, Premise)> {
  account = books.accounts[0]
  [
    ("trader", :trader(0, account.name)),
    ("address", :address(account.address)),
    ("tariff", :tariff(account.tariff)),
    ("entry", :entry(account.journal.entries[1])),
    ("goods", :goods("rice", entries_of(account.journal, "rice"))),
    ("correction_count", :correction_count(0)),
    ("drafts", :drafts([])),
    ("warehouse", :warehouse(books.warehouse)),
    ("books", :books(Frozen.of(books))),
  ]
}

table Meanwhile              | breaks: Str {
  nothing                    | ""
  rename_trader              | "trader books"
  readdress                  | "address books"
  reprice                    | "tariff books"
  reuse_the_id               | "entry goods books"
  withdraw_rice              | "goods books"
  correct_within_the_minimum | "correction_count books"
  correct_past_the_minimum   | "correction_count drafts books"
  rename_warehouse           | "warehouse books"
}

fn enter(edit books: Books, entry: Entry) { books.accounts[0].add(entry.date, entry.movement) }

test "a premise is broken only by a change to its own part of the books" {
  var books = seen_books()
  meanwhile = each(Meanwhile.all)
  match meanwhile {
    :nothing => {}
    :rename_trader => books.accounts[0].name = "Nur"
    :readdress => books.accounts[0].address = "Deira"
    :reprice => books.accounts[0].tariff.minimum = 1
    :reuse_the_id => {
      books.accounts[0].remove(2)
      enter(edit books, serve(2, "2026-04-01", 1, 10))
    }
    :withdraw_rice => enter(edit books, withdraw(3, "2026-04-02", :oldest("Rice"), 1))
    :correct_within_the_minimum => enter(edit books, serve(3, "2026-03-02", 1, 10))
    :correct_past_the_minimum => enter(edit books, serve(3, "2026-03-02", 1, 1000))
    :rename_warehouse => books.warehouse.name = "Dock Ten"
  }

  broken = premises_on(seen_books()).filter(it => not it.1.holds_in(books, 0))
  expect broken.map(it => it.0).join(" ") == meanwhile.breaks
}

test "a trader's premise is broken when another of the same name is on show" {
  var books = seen_books()
  books.accounts.push(books.accounts[0])
  expect [0, 1].map(at => Premise.trader(0, "Noor").holds_in(books, at)) == [true, false]
}
