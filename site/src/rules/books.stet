// Everything that's saved: the warehouse, and an account for each trader.
import json { Json }
import time { YearMonth }
import unicode
import ./account { Account, is_sound }
import ./entries { Entry }

pub data Warehouse { name: Text, address: Text }

// Accounts are never removed from the middle, so an account's position is also its number.
pub data Books { warehouse: Warehouse, accounts: List<Account> } where accounts.size >= 1
Books is Json

pub type Flaw =
  | unreadable
  | blank_name
  | repeated_code(trader: Text, code: Text)
  | out_of_turn(trader: Text, month: YearMonth)

// A backup may have been edited by hand, so it's held to the rules that the forms keep.
pub fn read_backup(text: Str) -> Books {
  claim if succeeds {
    every it in result.accounts { is_sound(it.journal, it.issued) }
  }

  books = json.try_decode<Books>(text) else fail Flaw.unreadable
  require_names([books.warehouse.name])
  for account in books.accounts {
    require_names([account.name] + account.journal.entries.flat_map(names_in))
    require_sound(account)
  }

  books
}

fn require_sound(account: Account) {
  claim succeeds == is_sound(account.journal, account.issued)

  if account.journal.repeated_code() is some(code) { fail Flaw.repeated_code(account.name, code) }
  if account.issued_out_of_turn() is some(month) { fail Flaw.out_of_turn(account.name, month) }
}

fn require_names(names: [Text]) {
  if names.any(name => unicode.trim(name).is_empty()) { fail Flaw.blank_name }
}

fn names_in(entry: Entry) -> List<Text> {
  match entry.movement {
    :arrival(arrival) => [arrival.lot, arrival.goods]
    :withdrawal(_) => []
    :service(service) => [service.name]
  }
}
