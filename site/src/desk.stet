// The clerk's desk: the saved books, and which trader and month are open.
import json
import locale
import page
import storage
import time { Date, YearMonth }
import extra/undo
import widgets/dialog
import widgets/toasts
import ./rules/account { Account, DraftNote, Party, numbered }
import ./rules/books { Books }
import ./rules/calendar { month_after, period_of }
import ./rules/entries { Entry, is_bookable }
import ./rules/tariff { Tariff }
import ./sample { sample_books }
import ./words/refusals { explain_loss }

fn current_date() -> Date { locale.local_date(Clock.now()) else time.date(Clock.now()) }

pub var today = current_date()

// The page may be left open overnight.
task follow_the_date {
  loop {
    await sleep(1m)
    @today = current_date()
  }
}

var first_books = sample_books(current_date())

// Only :unsent outlasts a browser that's killed. Earlier versions kept the books in :local, so
// they're moved from there, or stay if there's no room for a copy.
fn settle_books() -> page.StorageArea {
  text = Storage.get(:local, "books") else return :unsent
  if Storage.get(:unsent, "books") is not none { return :unsent }
  if not Storage.set(:unsent, "books", text) { return :local }

  // The two areas share one quota.
  _ = Storage.set(:local, "books", none)
  :unsent
}

var area = settle_books()

live store = storage.slot(
  "books",
  @first_books,
  area: @area,
  shows_notice: false,
  on.outside_change: forget_history(),
)

live chosen_trader = storage.slot("trader", 0, area: :session)
var chosen_month: YearMonth? = none

pub live books = @store.value
pub live is_sample = @store.found is none
pub live has_save_failed = @store.has_failed
pub live is_unreadable = @store.is_unreadable
pub live position = @chosen_trader.value.clamp(0, @books.accounts.size - 1)
pub live account = @books.accounts[@position]
pub live waiting = @account.waiting()
pub live notes = numbered(@account.notes, @waiting)

// Books that can't be read are still the ones worth keeping, and the sample that stands in isn't.
pub fn books_as_text() -> Text {
  if @is_sample and Storage.get(@area, "books") is some(unread) { return unread }
  json.encode(@books)
}

// A save sets unreadable text aside as "books.unread", then "books.unread.2" and so on. An earlier
// version did that in :local.
pub fn unreadable_texts() -> List<Text> {
  var texts = List<Text>()
  if @is_unreadable and Storage.get(@area, "books") is some(text) { texts.push(text) }
  for kept_in in [page.StorageArea.unsent, :local] {
    for key in Storage.keys(kept_in).filter(it => it.starts_with("books.unread")).reversed() {
      if Storage.get(kept_in, key) is some(text) and not texts.has(text) { texts.push(text) }
    }
  }

  texts
}

// Until a month is chosen, it's the one that's waiting to be issued.
pub live month = @chosen_month else earlier(@account.next_to_issue(), @today.year_month())

// A closed month's invoice stays as it was issued, whatever is corrected later.
pub live reckoning_as_issued = @account.reckoning_as_issued(@month)
pub live invoice_as_issued = @reckoning_as_issued.invoice

pub live invoice_as_corrected = if @account.is_closed(@month) {
  @account.invoice_as_corrected(@month)
} else {
  @invoice_as_issued
}

pub live standing = @account.standing(@month)

// The day that the strips point at, counted from 0. A shorter month points at its last instead.
pub var chosen_day = 14
pub live day_index = min(@chosen_day, period_of(@month).size() - 1)

// The date that the clerk pointed at, and the day on which they did.
data Picked { date: Date, on: Date }

var picked: Picked? = none

pub fn show_day(index: Int) { (@chosen_day, @picked) = (index, none) }

pub fn pick_date(date: Date) {
  (@chosen_day, @picked) = (date.day - 1, Picked { date, on: @today })
}

fn earlier(due: YearMonth?, current: YearMonth) -> YearMonth {
  if due is some(month) and month < current { month } else { current }
}

pub fn show_trader(at: Int) {
  @chosen_trader.set(at)
  @chosen_month = none
}

pub fn show_month(month: YearMonth) {
  if is_bookable(month.first_day()) { @chosen_month = month }
}

pub fn turn_month(count: Int) { show_month(month_after(@month, count: count)) }

pub fn show_date(date: Date) {
  show_month(date.year_month())
  pick_date(date)
}

// A new entry is for today, unless the clerk has picked a day today, in the open month on show.
pub fn suggested_date() -> Date {
  latest = @picked else return @today
  is_current = latest.on == @today and latest.date.year_month() == @month
  if is_current and not @account.is_closed(@month) { latest.date } else { @today }
}

pub fn change_account<E>(make_change: pure fn(edit Account) fails E) fails E {
  at = @position
  change_books(books => make_change(edit books.accounts[at]))
}

// Undoing or redoing a change also turns to where it was made, so that it's seen.
data Snapshot { books: Frozen<Books>, position: Int, month: YearMonth }

var history = undo.History<Snapshot>.new(max_steps: 100)

// With this, a notice can tell whether its own change is still the latest.
var change_count = 0

pub live can_undo = @history.can_undo()
pub live can_redo = @history.can_redo()

pub fn change_books<E>(make_change: pure fn(edit Books) fails E) fails E {
  // The month is pinned first, since a change can alter which one is waiting to be issued.
  @chosen_month = @month
  before = save(books => make_change(edit books))
  if before == @books { return }
  @history.record(Snapshot { books: Frozen.of(before), position: @position, month: @month })
  @change_count += 1
}

// What the browser held when this tab's saves began to fail.
var last_saved: Text? = none

// Returns the books as they were. It never saves over what another tab has saved.
fn save<E>(make_change: pure fn(edit Books) fails E) -> Books fails E {
  was_failing = @store.has_failed
  before = @store.change(books => {
    was = copy books
    make_change(edit books)
    was
  })

  if @store.has_failed and not was_failing { @last_saved = Storage.get(@area, "books") }
  before
}

// Once a save has failed, this tab hears nothing of another's, and so keeps its history.
fn is_left_behind() -> Bool {
  @store.has_failed and Storage.get(@area, "books") != @last_saved
}

pub fn undo_change() { travel(:back) }

pub fn redo_change() { travel(:forward) }

type Direction = back | forward

action travel(direction: Direction) {
  skip if running

  // A trial on a copy finds where the step leads.
  var trial = copy @history
  var target = Snapshot { books: Frozen.of(@books), position: @position, month: @month }
  if not step(edit trial, direction, edit target) { return }
  if not is_left_behind() and not await may_replace_books(target.books) { return }

  // The way back leads to the same trader and month.
  var shown = Snapshot { ..target, books: Frozen.of(@books) }
  if not put_back(target.books) {
    done = if direction == :back { "undone" } else { "redone" }
    toasts.show(
      "Another tab has saved the books since, so nothing was {done}. Reload to see what it saved.",
      kind: :warning,
    )
    return
  }

  if step(edit @history, direction, edit shown) { turn_to(shown) }
}

type Overtaken {}

// Returns false, and does nothing, if another tab has saved books that this one hasn't seen.
fn put_back(earlier_books: Books) -> Bool {
  if is_left_behind() { return false }
  seen = @books
  _ = save(books => {
    if books != seen { fail Overtaken {} }
    books = copy earlier_books
  }) catch _ {
    return false
  }

  @change_count += 1
  true
}

fn step(edit steps: undo.History<Snapshot>, direction: Direction, edit shown: Snapshot) -> Bool {
  if direction == :back { steps.undo(edit shown) } else { steps.redo(edit shown) }
}

// Replacing the books goes around the rule that only reopening takes an invoice back, so it asks.
pub fn may_replace_books(replacement: Books) -> Bool {
  (lost, lost_notes) = (@books.invoices_lost_in(replacement), @books.notes_lost_in(replacement))
  if @is_sample or (lost.is_empty() and lost_notes.is_empty()) { return true }
  await confirm("Take back what's been issued?", explain_loss(lost, lost_notes), "Go ahead")
}

fn turn_to(snapshot: Snapshot) {
  // A notice's Undo can be pressed over a form, which has to stay with its trader.
  if @form is not none { return }
  show_trader(snapshot.position)
  show_month(snapshot.month)
}

fn forget_history() {
  @history.clear()
  @change_count += 1
}

pub action offer_undo(notice: Text) {
  overlap if running

  offered_at = @change_count
  if not await toasts.show_with_button(notice, "Undo") { return }
  if @change_count == offered_at {
    undo_change()
  } else {
    toasts.show("The books have changed since then, so nothing was undone.", kind: :warning)
  }
}

// A yes counts only if the books are still the ones that were asked about.
pub fn confirm(question: Str, detail: Str, accept: Str) -> Bool {
  asked_at = @change_count
  if not await dialog.confirm(question, detail: detail, accept: accept) { return false }
  if @change_count != asked_at {
    toasts.show("The books changed while you were asked, so nothing was done.", kind: :warning)
  }

  @change_count == asked_at
}

pub type Form =
  | new_arrival
  | new_withdrawal
  | new_service
  | entry(Entry)
  | rename_goods
  | notes
  | tariff
  | new_trader
  | trader
  | warehouse
  | fresh_start
  | restore
  | keys

pub var form: Form? = none

// Whom a form is for, and what saving it would write over. A form for entries checks those itself.
type Basis =
  | nothing
  | entries(position: Int, name: Text)
  | notes(position: Int, name: Text, correction_count: Int, List<DraftNote>)
  | tariff(position: Int, name: Text, Tariff)
  | trader(position: Int, name: Text, address: Text)
  | warehouse(Party)

fn basis_of(chosen: Form) -> Basis {
  match chosen {
    :new_arrival | :new_withdrawal | :new_service | :entry(_) | :rename_goods =>
      :entries(@position, @account.name)
    :notes => :notes(@position, @account.name, @account.corrections.size, @waiting)
    :tariff => :tariff(@position, @account.name, @account.tariff)
    :trader => :trader(@position, @account.name, @account.address)
    :warehouse => :warehouse(@books.warehouse)
    :new_trader | :fresh_start | :restore | :keys => :nothing
  }
}

var opened_on = Basis.nothing

pub live is_form_outdated = @form is some(chosen) and basis_of(chosen) != @opened_on

pub fn open_form(take chosen: Form) {
  @opened_on = basis_of(chosen)
  @form = chosen
}

pub fn close_form() { @form = none }
