// The books as the browser keeps them, for all of its tabs. Only this file reads or writes them.
import json
import page
import storage
import ../rules/books { Books }
import ../rules/premise { Premise, require_premises }
import ../sample { sample_books }
import ./changes
import ./clock

const books_key = "books"

var first_books = sample_books(clock.today)

// Only :unsent outlasts a browser that's killed. Earlier versions kept the books in :local, so
// they're moved from there, or stay if there's no room for a copy.
fn settle_books() -> page.StorageArea {
  text = Storage.get(:local, books_key) else return :unsent
  if Storage.get(:unsent, books_key) is not none { return :unsent }
  if not Storage.set(:unsent, books_key, text) { return :local }

  // The two areas share one quota.
  _ = Storage.set(:local, books_key, none)
  :unsent
}

var area = settle_books()

fn stored_text() -> Text? { Storage.get(@area, books_key) }

live slot = storage.slot(
  books_key,
  @first_books,
  area: @area,
  shows_notice: false,
  on.outside_change: hear_another_tab(),
)

pub live books = @slot.value
pub live is_sample = @slot.found is none
pub live has_save_failed = @slot.has_failed
pub live is_unreadable = @slot.is_unreadable

// With this, a notice or a question can tell whether the books are still the ones that it was
// about.
pub var change_count = 0

fn hear_another_tab() {
  changes.forget_history()
  @change_count += 1
}

// Returns the books as they were, or none if they're still the same.
pub fn change<E>(make_change: pure fn(edit Books) fails E) -> Books? fails E {
  before = save(books => make_change(edit books))
  if before == @books { return none }
  @change_count += 1
  before
}

// Returns false, and does nothing, if a premise doesn't hold or this tab has been left behind.
pub fn put_back(earlier_books: Books, premises: [Premise], position: Int) -> Bool {
  if is_left_behind() { return false }
  _ = save(books => {
    require_premises(premises, books, position)
    books = copy earlier_books
  }) catch _ {
    return false
  }

  @change_count += 1
  true
}

// What the browser held when this tab's saves began to fail.
var last_saved: Text? = none

// Returns the books as they were. It never saves over what another tab has saved.
fn save<E>(make_change: pure fn(edit Books) fails E) -> Books fails E {
  was_failing = @slot.has_failed
  before = @slot.change(books => {
    was = copy books
    make_change(edit books)
    was
  })

  if @slot.has_failed and not was_failing { @last_saved = stored_text() }
  before
}

// Once a save has failed, this tab hears nothing of another's, and so keeps its history.
pub fn is_left_behind() -> Bool { @slot.has_failed and stored_text() != @last_saved }

// Books that can't be read are still the ones worth keeping, and the sample that stands in isn't.
pub fn books_as_text() -> Text {
  if @is_sample and stored_text() is some(unread) { return unread }
  json.encode(@books)
}

// A save sets unreadable text aside as "books.unread", then "books.unread.2" and so on. An earlier
// version did that in :local.
pub fn unreadable_texts() -> List<Text> {
  var texts = List<Text>()
  if @is_unreadable and stored_text() is some(text) { texts.push(text) }
  for kept_in in [page.StorageArea.unsent, :local] {
    for key in Storage.keys(kept_in).filter(it => it.starts_with("{books_key}.unread")).reversed() {
      if Storage.get(kept_in, key) is some(text) and not texts.has(text) { texts.push(text) }
    }
  }

  texts
}
