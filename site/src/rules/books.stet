// Everything that's saved: the warehouse, and an account for each trader.
import json { Json }
import time { YearMonth }
import unicode
import ./account { Account, AccountV1, Issued, Party, agree_as_of }
import ./entries { Entry }
import ./journal { have_own_ids }

// Accounts are never removed from the middle, so an account's position is also its number.
pub data Books { warehouse: Party, accounts: List<Account> } where accounts.size >= 1

// A backup is read as saved data too, so an older one is upgraded as the browser's books are.
pub Books is Json {
  is_saved = true
  version = 3

  fn upgrade(take old: BooksV2) -> Books {
    Books { warehouse: old.warehouse, accounts: old.accounts }
  }
}

// Version 3 only adds fields. But an earlier build would drop them, and so change issued invoices,
// and the new number makes it refuse such books instead.
data BooksV2 { warehouse: Party, accounts: List<Account> } where accounts.size >= 1

pub BooksV2 is Json {
  version = 2

  fn upgrade(take old: BooksV1) -> BooksV2 {
    accounts = old.accounts.map(account => account.upgraded(old.warehouse))
    BooksV2 { warehouse: old.warehouse, accounts }
  }
}

data BooksV1 { warehouse: Party, accounts: List<AccountV1> } where accounts.size >= 1
pub BooksV1 is Json

// It `is_relabeled` if its month would stay issued, but with other names or another number.
pub data LostInvoice { trader: Text, month: YearMonth, is_relabeled: Bool = false }

// The issued invoices that wouldn't stand as they are, if `other` took the place of these books.
pub fn Books.invoices_lost_in(self, other: Books) -> List<LostInvoice> {
  claim result.is_empty() == every at, account in @accounts {
    every it in account.issued {
      at < other.accounts.size and stands_in(other.accounts[at], account, it)
    }
  }

  var lost = List<LostInvoice>()
  for at, account in @accounts {
    invariant lost.is_empty() == every i in 0..at {
      every it in @accounts[i].issued {
        i < other.accounts.size and stands_in(other.accounts[i], @accounts[i], it)
      }
    }

    gone = account.issued.filter(
      it => at >= other.accounts.size or not keeps(other.accounts[at], account, it)
    )
    lost.append(gone.map(it => LostInvoice {
      trader: account.name,
      month: it.month,
      is_relabeled: other.accounts.get(at) is some(now) and relabels(now, account, it),
    }))
  }

  lost
}

// This is what `an_issued_invoice_never_changes` asks for, and the same number too.
spec fn stands_in(now: Account, then: Account, issued: Issued) -> Bool {
  now.issued.has(issued)
    and agree_as_of(issued.as_of, issued.month, then, now)
    and now.revision(issued.month) == then.revision(issued.month)
}

fn keeps(now: Account, then: Account, issued: Issued) -> Bool {
  now.issued.has(issued)
    and now.revision(issued.month) == then.revision(issued.month)
    and had_same_entries(now, then, issued.as_of, issued.month)
}

fn had_same_entries(now: Account, then: Account, as_of: Size, through: YearMonth) -> Bool {
  claim result == agree_as_of(as_of, through, then, now)

  (ours, theirs) = (then.entries_as_of(as_of, through), now.entries_as_of(as_of, through))
  ours == theirs or are_reordered(ours, theirs)
}

fn are_reordered(ours: [Entry], theirs: [Entry]) -> Bool {
  proved require have_own_ids(ours) and have_own_ids(theirs)
  spec are_same = every entry: Entry { ours.has(entry) == theirs.has(entry) }
  claim result == are_same

  (first, second) = (ours.sorted_by(it => it.id), theirs.sorted_by(it => it.id))

  prove if are_same { first == second } by {
    same_members_sorted(first, second, (a, b) => a.id < b.id)
  }

  first == second
}

fn relabels(now: Account, then: Account, issued: Issued) -> Bool {
  other = now.issue_of(issued.month) else return false
  other.parties != issued.parties or now.revision(issued.month) != then.revision(issued.month)
}

// `position` is its trader's place in the books, and `number` is its own among its month's notes.
pub data LostNote { trader: Text, position: Int, month: YearMonth, number: Int }

// The issued notes that wouldn't stand as they are, even if every invoice did.
pub fn Books.notes_lost_in(self, other: Books) -> List<LostNote> {
  var lost = List<LostNote>()
  for position, account in @accounts {
    for at, note in account.notes {
      if other.accounts.get(position) is some(now) and keeps_note(now, account, at) { continue }
      number = account.notes[..at + 1].count(it => it.month == note.month)
      lost.push(LostNote { trader: account.name, position, month: note.month, number })
    }
  }

  lost
}

fn keeps_note(now: Account, then: Account, at: Size) -> Bool {
  require at < then.notes.size
  claim result
    == (now.notes.get(at) == then.notes[at]
      and agree_as_of(then.notes[at].as_of, then.notes[at].month, then, now))

  note = then.notes[at]
  now.notes.get(at) == note and had_same_entries(now, then, note.as_of, note.month)
}

pub type Flaw =
  | unreadable
  | blank_name
  | repeated_code(trader: Text, code: Text)
  | out_of_turn(trader: Text, month: YearMonth)
  | blank_reason
  | misstated(trader: Text, month: YearMonth)

// A backup may have been edited by hand, so it's held to the rules that the forms keep.
pub fn read_backup(text: Str) -> Books {
  claim if succeeds {
    every it in result.accounts { it.is_sound() and it.has_true_totals() }
  }

  books = json.try_decode<Books>(text) else fail Flaw.unreadable
  require_names([books.warehouse.name])
  for account in books.accounts {
    require_names([account.name] + account.journal.entries.flat_map(names_in))
    require_names(account.issued.flat_map(it => [it.parties.from.name, it.parties.to.name]))
    require_names(account.notes.flat_map(it => [it.parties.from.name, it.parties.to.name]))
    if account.notes.any(it => unicode.trim(it.reason).is_empty()) { fail Flaw.blank_reason }
    require_sound(account)
    if account.misstated() is some(month) { fail Flaw.misstated(account.name, month) }
  }

  books
}

fn require_sound(account: Account) {
  claim succeeds == account.is_sound()

  if account.journal.repeated_code() is some(code) { fail Flaw.repeated_code(account.name, code) }
  if account.issued_out_of_turn() is some(month) { fail Flaw.out_of_turn(account.name, month) }
}

// This is looser than the forms' `is_blank`, since earlier versions saved names that can't be seen.
fn require_names(names: [Text]) {
  if names.any(name => unicode.trim(name).is_empty()) { fail Flaw.blank_name }
}

fn names_in(entry: Entry) -> List<Text> {
  match entry.movement {
    :arrival(arrival) => [arrival.lot, arrival.goods]
    :withdrawal(_) => []
    :service(service) => [service.name]
  }
}
