// Changing the books, in steps that Undo and Redo can take back and make again.
import time { YearMonth }
import extra/undo
import widgets/toasts
import ../desk
import ../rules/account { Account }
import ../rules/books { Books }
import ../rules/premise { Premise, require_premises }
import ../words/refusals { explain_overtaken }
import ./open_form
import ./questions { may_replace_books }
import ./store

// Undoing or redoing a change also turns to where it was made, so that it's seen.
data Snapshot { books: Frozen<Books>, position: Int, month: YearMonth }

var history = undo.History<Snapshot>.new(max_steps: 100)

pub live can_undo = @history.can_undo()
pub live can_redo = @history.can_redo()

// Otherwise Undo would take back what another tab has saved.
pub fn forget_history() { @history.clear() }

pub fn change_books<E>(make_change: pure fn(edit Books) fails E) fails E {
  desk.pin_month()
  before = store.change(books => make_change(edit books)) else return
  @history.record(Snapshot { books: Frozen.of(before), position: desk.position, month: desk.month })
}

pub fn change_account<E>(make_change: pure fn(edit Account) fails E) fails E {
  at = desk.position
  change_books(books => make_change(edit books.accounts[at]))
}

// Returns false, and changes nothing, if a premise doesn't hold or the change fails. It goes by the
// newest saved books, which this tab may not have heard of yet, and the tab then catches up.
pub fn try_change<E>(premises: [Premise], make_change: pure fn(edit Books) fails E) -> Bool {
  at = desk.position
  change_books(books => {
    require_premises(premises, books, at)
    make_change(edit books)
  }) catch _ {
    return false
  }

  true
}

// It's none while they all hold in the books that this tab has.
pub fn why_overtaken(premises: [Premise]) -> Text? {
  broken = try premises.first_where(
    it => not it.holds_in(store.books, desk.position, waiting: desk.waiting)
  )
  explain_overtaken(broken)
}

pub fn undo_change() { travel(:back) }

pub fn redo_change() { travel(:forward) }

type Direction = back | forward

action travel(direction: Direction) {
  skip if running

  // A trial on a copy finds where the step leads.
  var trial = copy @history
  var target = Snapshot {
    books: Frozen.of(store.books),
    position: desk.position,
    month: desk.month,
  }

  if not step(edit trial, direction, edit target) { return }

  // There's no point in asking about a step that would then be refused.
  if store.is_left_behind() { return refuse(direction) }
  if not await may_replace_books(target.books) { return }

  // The way back leads to the same trader and month.
  var shown = Snapshot { ..target, books: Frozen.of(store.books) }

  // Another tab may have saved while the question was open.
  if not store.put_back(target.books, [:books(shown.books)], desk.position) {
    return refuse(direction)
  }

  if step(edit @history, direction, edit shown) { turn_to(shown) }
}

fn refuse(direction: Direction) {
  done = if direction == :back { "undone" } else { "redone" }
  toasts.show(
    "Another tab has saved the books since, so nothing was {done}. Reload to see what it saved.",
    kind: :warning,
  )
}

fn step(edit steps: undo.History<Snapshot>, direction: Direction, edit shown: Snapshot) -> Bool {
  if direction == :back { steps.undo(edit shown) } else { steps.redo(edit shown) }
}

fn turn_to(snapshot: Snapshot) {
  // A notice's Undo can be pressed over a form, which has to stay with its trader.
  if open_form.current is not none { return }
  desk.show_trader(snapshot.position)
  desk.show_month(snapshot.month)
}

pub action offer_undo(notice: Text) {
  overlap if running

  offered_at = store.change_count
  if not await toasts.show_with_button(notice, "Undo") { return }
  if store.change_count == offered_at {
    undo_change()
  } else {
    toasts.show("The books have changed since then, so nothing was undone.", kind: :warning)
  }
}
