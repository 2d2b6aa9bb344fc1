// Another tab, or an Undo, can change the books after the clerk has read them and before they save.
// So a change names its premises, and is refused if one of them no longer holds.
import ./account { DraftNote, Party }
import ./books { Books }
import ./entries { Entry }
import ./renaming { entries_of }
import ./tariff { Tariff }

// A part of the books, as the clerk saw it. All but the last two are about the trader on show.
pub type Premise =
  | trader(position: Int, name: Text)
  | address(Text)
  | tariff(Tariff)
  | entry(Entry)
  | goods(key: Text, entries: List<Entry>)
  | correction_count(Int)
  | drafts(List<DraftNote>)
  | warehouse(Party)
  | books(Frozen<Books>)

// `position` is the trader on show. Their `waiting` notes are slow to find, so a caller that has
// them passes them in.
pub fn Premise.holds_in(self, books: Books, position: Int, waiting: [DraftNote]? = none) -> Bool {
  account = books.accounts.get(position) else return false
  match self {
    :trader(at, name) => at == position and name == account.name
    :address(seen) => seen == account.address
    :tariff(seen) => seen == account.tariff

    // Its id isn't enough, since another tab may have removed it and given that id to a new entry.
    :entry(seen) => account.journal.entries.has(seen)
    :goods(key, seen) => seen == entries_of(account.journal, key)
    :correction_count(seen) => seen == account.corrections.size
    :drafts(seen) => if waiting is some(known) { seen == known } else { seen == account.waiting() }
    :warehouse(seen) => seen == books.warehouse
    :books(seen) => seen.value == books
  }
}

pub type Overtaken {}

pub fn require_premises(premises: [Premise], books: Books, position: Int) {
  if not premises.all(it => it.holds_in(books, position)) { fail Overtaken {} }
}
