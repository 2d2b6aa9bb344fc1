// The clerk's desk: the saved books, and which trader and month are open.
import storage
import time { Date, YearMonth }
import extra/undo
import widgets/dialog
import widgets/toasts
import ./desk/clock
import ./desk/store
import ./rules/account { Account, DraftNote, Party, numbered }
import ./rules/books { Books }
import ./rules/calendar { month_after, period_of }
import ./rules/entries { Entry, is_bookable }
import ./rules/tariff { Tariff }
import ./words/refusals { explain_loss }

live chosen_trader = storage.slot("trader", 0, area: :session)
var chosen_month: YearMonth? = none

pub live position = @chosen_trader.value.clamp(0, store.books.accounts.size - 1)
pub live account = store.books.accounts[@position]
pub live waiting = @account.waiting()
pub live notes = numbered(@account.notes, @waiting)

// Until a month is chosen, it's the one that's waiting to be issued.
pub live month = @chosen_month else earlier(@account.next_to_issue(), clock.today.year_month())

// A closed month's invoice stays as it was issued, whatever is corrected later.
pub live reckoning_as_issued = @account.reckoning_as_issued(@month)
pub live invoice_as_issued = @reckoning_as_issued.invoice

pub live invoice_as_corrected = if @account.is_closed(@month) {
  @account.invoice_as_corrected(@month)
} else {
  @invoice_as_issued
}

pub live standing = @account.standing(@month)

// The day that the strips point at, counted from 0. A shorter month points at its last instead.
pub var chosen_day = 14
pub live day_index = min(@chosen_day, period_of(@month).size() - 1)

// The date that the clerk pointed at, and the day on which they did.
data Picked { date: Date, on: Date }

var picked: Picked? = none

pub fn show_day(index: Int) { (@chosen_day, @picked) = (index, none) }

pub fn pick_date(date: Date) {
  (@chosen_day, @picked) = (date.day - 1, Picked { date, on: clock.today })
}

fn earlier(due: YearMonth?, current: YearMonth) -> YearMonth {
  if due is some(month) and month < current { month } else { current }
}

pub fn show_trader(at: Int) {
  @chosen_trader.set(at)
  @chosen_month = none
}

pub fn show_month(month: YearMonth) {
  if is_bookable(month.first_day()) { @chosen_month = month }
}

pub fn turn_month(count: Int) { show_month(month_after(@month, count: count)) }

pub fn show_date(date: Date) {
  show_month(date.year_month())
  pick_date(date)
}

// A new entry is for today, unless the clerk has picked a day today, in the open month on show.
pub fn suggested_date() -> Date {
  latest = @picked else return clock.today
  is_current = latest.on == clock.today and latest.date.year_month() == @month
  if is_current and not @account.is_closed(@month) { latest.date } else { clock.today }
}

pub fn change_account<E>(make_change: pure fn(edit Account) fails E) fails E {
  at = @position
  change_books(books => make_change(edit books.accounts[at]))
}

// Undoing or redoing a change also turns to where it was made, so that it's seen.
data Snapshot { books: Frozen<Books>, position: Int, month: YearMonth }

var history = undo.History<Snapshot>.new(max_steps: 100)

pub live can_undo = @history.can_undo()
pub live can_redo = @history.can_redo()

pub fn change_books<E>(make_change: pure fn(edit Books) fails E) fails E {
  // The month is pinned first, since a change can alter which one is waiting to be issued.
  @chosen_month = @month
  before = store.change(books => make_change(edit books)) else return
  @history.record(Snapshot { books: Frozen.of(before), position: @position, month: @month })
}

pub fn undo_change() { travel(:back) }

pub fn redo_change() { travel(:forward) }

type Direction = back | forward

action travel(direction: Direction) {
  skip if running

  // A trial on a copy finds where the step leads.
  var trial = copy @history
  var target = Snapshot { books: Frozen.of(store.books), position: @position, month: @month }
  if not step(edit trial, direction, edit target) { return }

  // There's no point in asking about a step that would then be refused.
  if store.is_left_behind() { return refuse(direction) }
  if not await may_replace_books(target.books) { return }

  // The way back leads to the same trader and month.
  var shown = Snapshot { ..target, books: Frozen.of(store.books) }

  // Another tab may have saved while the question was open.
  if not store.put_back(target.books) { return refuse(direction) }
  if step(edit @history, direction, edit shown) { turn_to(shown) }
}

fn refuse(direction: Direction) {
  done = if direction == :back { "undone" } else { "redone" }
  toasts.show(
    "Another tab has saved the books since, so nothing was {done}. Reload to see what it saved.",
    kind: :warning,
  )
}

fn step(edit steps: undo.History<Snapshot>, direction: Direction, edit shown: Snapshot) -> Bool {
  if direction == :back { steps.undo(edit shown) } else { steps.redo(edit shown) }
}

// Replacing the books goes around the rule that only reopening takes an invoice back, so it asks.
pub fn may_replace_books(replacement: Books) -> Bool {
  (lost, lost_notes) =
    (store.books.invoices_lost_in(replacement), store.books.notes_lost_in(replacement))
  if store.is_sample or (lost.is_empty() and lost_notes.is_empty()) { return true }
  await confirm("Take back what's been issued?", explain_loss(lost, lost_notes), "Go ahead")
}

fn turn_to(snapshot: Snapshot) {
  // A notice's Undo can be pressed over a form, which has to stay with its trader.
  if @form is not none { return }
  show_trader(snapshot.position)
  show_month(snapshot.month)
}

pub fn forget_history() { @history.clear() }

pub action offer_undo(notice: Text) {
  overlap if running

  offered_at = store.change_count
  if not await toasts.show_with_button(notice, "Undo") { return }
  if store.change_count == offered_at {
    undo_change()
  } else {
    toasts.show("The books have changed since then, so nothing was undone.", kind: :warning)
  }
}

// A yes counts only if the books are still the ones that were asked about.
pub fn confirm(question: Str, detail: Str, accept: Str) -> Bool {
  asked_at = store.change_count
  if not await dialog.confirm(question, detail: detail, accept: accept) { return false }
  if store.change_count != asked_at {
    toasts.show("The books changed while you were asked, so nothing was done.", kind: :warning)
  }

  store.change_count == asked_at
}

pub type Form =
  | new_arrival
  | new_withdrawal
  | new_service
  | entry(Entry)
  | rename_goods
  | notes
  | tariff
  | new_trader
  | trader
  | warehouse
  | fresh_start
  | restore
  | keys

pub var form: Form? = none

// Whom a form is for, and what saving it would write over. A form for entries checks those itself.
type Basis =
  | nothing
  | entries(position: Int, name: Text)
  | notes(position: Int, name: Text, correction_count: Int, List<DraftNote>)
  | tariff(position: Int, name: Text, Tariff)
  | trader(position: Int, name: Text, address: Text)
  | warehouse(Party)

fn basis_of(chosen: Form) -> Basis {
  match chosen {
    :new_arrival | :new_withdrawal | :new_service | :entry(_) | :rename_goods =>
      :entries(@position, @account.name)
    :notes => :notes(@position, @account.name, @account.corrections.size, @waiting)
    :tariff => :tariff(@position, @account.name, @account.tariff)
    :trader => :trader(@position, @account.name, @account.address)
    :warehouse => :warehouse(store.books.warehouse)
    :new_trader | :fresh_start | :restore | :keys => :nothing
  }
}

var opened_on = Basis.nothing

pub live is_form_outdated = @form is some(chosen) and basis_of(chosen) != @opened_on

pub fn open_form(take chosen: Form) {
  @opened_on = basis_of(chosen)
  @form = chosen
}

pub fn close_form() { @form = none }
