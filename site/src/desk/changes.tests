import test_tabs { BrowserTab, css, open_tab }
import ../clerk { choose, enter_lot, saved_books, start_afresh, start_empty_books, with_lot_a }

with test_tabs

test "undo and redo turn to where the change was made, from wherever they're pressed" {
  tab = open_tab("/")
  tab.click("Movements")
  tab.click("Remove Solar lanterns arrival of 18 Feb 2027")
  for button in ["Undo last change", "Redo", "Undo last change"] {
    choose(tab, "Traders", "Zanzibar Spice Company")
    tab.click("Next month")
    tab.click(button)
    expect tab.texts(css("h1")) == ["Al Noor General Trading"]
    expect tab.texts(css(".month-picker strong")) == ["February 2027"]
    expect tab.has_text(css("tbody"), "Solar lanterns") == (button != "Redo")
  }
}

// Lot A is saved and lot B isn't, though there's room again. The tab now hears nothing from others.
fn with_a_failed_save() -> BrowserTab {
  tab = with_lot_a()
  tab.set_storage_full(true)
  enter_lot(tab, "B", "Tea", "2027-01-02")
  expect tab.has_text(css(".notice"), "couldn't save")
  tab.set_storage_full(false)
  tab
}

fn lots_on_invoice(tab: BrowserTab) -> List<Text> {
  tab.texts(css(".subject small")).filter(it => it.contains(" · in ")).map(it => it.cut(' ').0)
}

test "after a failed save, Undo leaves what another tab has saved, and says why" {
  set_time_limit(2m)
  first = with_a_failed_save()
  second = open_tab("/")
  enter_lot(second, "C", "Tea", "2027-01-03")
  second.click("Issue invoice")

  first.click("Undo last change")
  expect lots_on_invoice(second) == ["A", "C"]
  expect second.texts(css(".stamp, .due strong")) == ["Issued 1 Mar 2027", "AED 1,601.25"]
  expect first.has_text(css(".toast"), "Another tab has saved the books since")
  expect lots_on_invoice(first) == ["A", "B"] and first.is_disabled("Redo")

  for tab in [first, second] {
    tab.reload()
    tab.click("Previous month")
    expect lots_on_invoice(tab) == ["A", "C"]
    expect tab.texts(css(".stamp, .due strong")) == ["Issued 1 Mar 2027", "AED 1,601.25"]
  }
}

test "with no other tab, Undo takes back an unsaved change, and Redo makes it again" {
  tab = with_a_failed_save()
  tab.click("Undo last change")
  expect lots_on_invoice(tab) == ["A"] and tab.count(css(".notice")) == 0

  is_redone = each(false, true)
  if is_redone { tab.click("Redo") }
  tab.reload()
  expect lots_on_invoice(tab).has("B") == is_redone and lots_on_invoice(tab).has("A")
}

test "a yes to Undo doesn't take back what another tab saves while the question is open" {
  set_time_limit(2m)
  first = with_a_failed_save()
  first.set_storage_full(true)
  first.click("Issue invoice")
  first.set_storage_full(false)
  first.click("Undo last change")

  second = open_tab("/")
  enter_lot(second, "C", "Tea", "2027-01-03")
  first.click("Go ahead")
  expect lots_on_invoice(second) == ["A", "C"]
  expect first.has_text(css(".toast"), "so nothing was undone.")
}

test "after an Undo that couldn't be saved, Redo leaves what another tab has saved, and says why" {
  set_time_limit(2m)
  first = with_lot_a()
  enter_lot(first, "B", "Tea", "2027-01-02")
  first.set_storage_full(true)
  first.click("Undo last change")
  first.set_storage_full(false)
  enter_lot(open_tab("/"), "C", "Tea", "2027-01-03")

  first.click("Redo")
  expect first.is_visible(
    "Another tab has saved the books since, so nothing was redone. Reload to see what it saved."
  )
  expect lots_on_invoice(first) == ["A"]
  first.reload()
  expect lots_on_invoice(first) == ["A", "B", "C"]
}

test "after a failed save, starting empty books leaves what another tab has saved" {
  set_time_limit(2m)
  first = with_a_failed_save()
  second = open_tab("/")
  enter_lot(second, "C", "Tea", "2027-01-03")

  start_empty_books(first, "Sohar Stores")
  expect first.texts(css("h1")) == ["Sohar Stores"]
    and first.has_text(css(".notice"), "couldn't save")
  first.reload()
  for tab in [second, first] {
    expect tab.texts(css("h1")) == ["Muscat Marine"] and lots_on_invoice(tab) == ["A", "C"]
  }
}

type Move = add_trader | undo | redo
data Turn { is_first: Bool, move: Move, has_room: Bool }
type Turns = List<Turn> where it.size <= 7

fn saved_traders(tab: BrowserTab, added_by: Str) -> List<Text> {
  saved_books(tab).accounts.map(it => it.name).filter(name => name.starts_with(added_by))
}

test "whichever saves fail, neither tab takes back the other's" (starts_apart: Bool, turns: Turns) {
  set_time_limit(3m)
  first = open_tab("/")
  start_afresh(first)
  first.reload()
  second = open_tab("/")

  // Free draws seldom get this far, with a failed save in one tab and a later save in the other.
  opening =
    [true, false].map(is_first => Turn { is_first, move: :add_trader, has_room: not is_first })
  for at, turn in (if starts_apart { opening } else { [] }) + turns {
    (tab, own, other) = if turn.is_first { (first, "One", "Two") } else { (second, "Two", "One") }
    theirs = saved_traders(tab, other)
    tab.set_storage_full(not turn.has_room)
    match turn.move {
      :add_trader => {
        choose(tab, "Traders", "New trader…")
        tab.type("Name", "{own} {at}")
        tab.click("Save")
      }
      :undo => if tab.is_enabled("Undo last change") { tab.click("Undo last change") }
      :redo => if tab.is_enabled("Redo") { tab.click("Redo") }
    }

    expect saved_traders(tab, other) == theirs
  }
}
