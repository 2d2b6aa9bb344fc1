import test_tabs { BrowserTab, TabStorageArea, css, open_blank_tab, open_tab }
import ../clerk {
  add_late_service, backup_of, issue_notes, listed, restore, saved_books, saved_text, start_afresh,
  with_january_issued, with_lot_a,
}

with test_tabs

test "empty books have a sentence on each tab, and a backup brings the old ones back" {
  tab = open_tab("/")
  backup = backup_of(tab)
  start_afresh(tab)
  expect not tab.is_visible("Start your own books")
  expect tab.is_visible("No pallets were here this month.")
  tab.click("Movements")
  expect tab.is_visible("Nothing has moved yet. Start with an arrival.")

  restore(tab, backup)
  tab.reload()
  expect tab.texts(css(".total dd")) == ["AED 3,613.79"]
  expect tab.is_visible("Issue invoice")
}

test "a backup that overdraws its stock is refused" {
  tab = open_tab("/")
  restore(tab, backup_of(tab).replace(`"cartons":132`, `"cartons":231`))
  expect tab.has_text(css("dialog"), "Nothing was changed.")
  expect tab.stored(:unsent, "books") is none
}

test "a backup that has closed December without billing it is refused" {
  tab = open_tab("/")
  backup = backup_of(tab)
  (before, some(rest)) = backup.cut_text(`{"month":"2026-12"`) else panic("December was issued")
  (_, some(after)) = rest.cut_text(`{"month":"2027-01"`) else panic("January was issued")
  restore(tab, before + `{"month":"2027-01"` + after)
  expect tab.texts(css("dialog .danger")) == [
    "In that backup, Al Noor General Trading's invoice for January 2027 was issued out of turn. Nothing was changed.",
  ]
  expect tab.stored(:unsent, "books") is none
}

test "a backup with two lots of one code is refused" {
  tab = open_tab("/")
  restore(tab, backup_of(tab).replace("L-105", "L-101"))
  expect tab.texts(css("dialog .danger"))
    == ["In that backup, Al Noor General Trading has two lots called L-101. Nothing was changed."]
  expect tab.stored(:unsent, "books") is none
}

test "a backup that has been edited or cut short is refused with its reason, and the sample stays" {
  set_time_limit(2m)
  source = with_january_issued()
  add_late_service(source, "1", "100.00")
  issue_notes(source, "Missed job")
  backup = backup_of(source)

  tab = open_tab("/", browser: "another")
  for (edited, reason) in [
    (backup.replace("Missed job", " "), "In that backup, a note's reason is blank."),
    (
      backup.replace("105.00", "106.00"),
      "In that backup, what Muscat Marine was billed for January 2027 doesn't match the entries.",
    ),
    (backup.replace("Dock Nine", " "), "In that backup, a name or a lot's code is blank."),
    (Text(backup.first_bytes(200)), "That isn't a backup from this page, or it has been damaged."),
  ] {
    restore(tab, edited)
    expect tab.texts(css("dialog .danger")) == ["{reason} Nothing was changed."]
    tab.click("Cancel")
    expect tab.texts(css("h1")) == ["Al Noor General Trading"]
      and tab.is_visible("Start your own books")
    expect tab.stored(:unsent, "books") is none
  }
}

test "saved books with two lots of one code still open, so that they can be mended" {
  tab = open_tab("/")
  tab.store(:unsent, "books", backup_of(tab).replace("L-105", "L-101"))
  expect tab.count(css(".notice")) == 0
  tab.click("Movements")
  tab.click("Edit Solar lanterns arrival of 18 Feb 2027")
  tab.type("Lot", "L-105")
  tab.click("Save arrival")
  expect saved_books(tab) succeeds
}

test "saved books that can't be read are reported, and not lost" {
  tab = open_tab("/")
  tab.store(:unsent, "books", "damaged")
  expect tab.has_text(css(".notice"), "couldn't be read")
  start_afresh(tab)
  expect tab.stored(:unsent, "books.unread") == "damaged"
}

test "if the browser can't save, the change can still be downloaded" {
  tab = open_tab("/")
  tab.set_storage_full(true)
  start_afresh(tab)
  tab.click("Download the books now")
  expect tab.downloads()[0].text().contains("Muscat Marine")
}

test "an older backup names the invoice that it would take back" {
  tab = open_tab("/")
  backup = backup_of(tab)
  tab.click("Issue invoice")
  restore(tab, backup)
  expect tab.texts(css(".stamp")) == ["Issued 1 Mar 2027"]
  expect tab.is_visible(
    "This takes back Al Noor General Trading's invoice for February 2027. Days that you've already billed could then be billed again."
  )
}

test "an older backup counts the other invoices and names the note, and Escape keeps them" {
  tab = with_lot_a()
  backup = backup_of(tab)
  for button in ["Issue invoice", "Next month", "Issue invoice"] { tab.click(button) }
  add_late_service(tab, "1", "100.00")
  issue_notes(tab, "Missed job")

  restore(tab, backup)
  expect tab.is_visible("Take back what's been issued?")
  expect tab.is_visible(
    "This takes back Muscat Marine's invoice for January 2027, and 1 other. Days that you've already billed could then be billed again. It also takes back Muscat Marine's note 2027-01-001-N1."
  )
  tab.press("escape")
  tab.reload()
  expect listed(tab) == ["Debit note 2027-01-001-N1 | 105.00 | Issued 1 Mar 2027"]
}

// A test can't kill its browser, so this checks for the one area that outlasts that.
test "the books are kept where a crash can't take them" {
  tab = open_tab("/")
  start_afresh(tab)
  expect saved_text(tab).contains("Muscat Marine")
}

fn opened_after_an_earlier_version(is_full: Bool) -> (BrowserTab, Text) {
  saved = backup_of(open_tab("/", browser: "another")).replace("Al Noor", "Pemba")
  tab = open_blank_tab()
  tab.store(:local, "books", saved)
  tab.set_storage_full(is_full)
  tab.visit("/")
  (tab, saved)
}

test "books that an earlier version saved are moved to where a crash can't take them" {
  (tab, saved) = opened_after_an_earlier_version(false)
  expect tab.texts(css("h1")) == ["Pemba General Trading"] and tab.count(css(".notice")) == 0
  expect (tab.stored(:unsent, "books"), tab.stored(:local, "books")) == (saved, none)

  // A tab of that version may still be open, and would save its sample.
  tab.store(:local, "books", saved.replace("Pemba", "Al Noor"))
  tab.reload()
  expect tab.texts(css("h1")) == ["Pemba General Trading"]
}

test "books that an earlier version saved still open if the browser won't save anything" {
  (tab, _) = opened_after_an_earlier_version(true)
  tab.reload()
  expect tab.texts(css("h1")) == ["Pemba General Trading"]
}

test "a backup is of the saved books, with a warning exactly if it couldn't be restored" {
  good = backup_of(open_tab("/", browser: "another"))
  saved = each(
    copy good,
    good.replace("L-105", "L-101"),
    good.replace("Zanzibar Spice Company", " "),
    good.replace(`"on":"2027-01-01"`, `"on":"2026-12-30"`),
    good.replace(`"cartons":132`, `"cartons":231`),
    good.first_bytes(2000),
  )

  tab = open_tab("/")
  tab.store(:unsent, "books", saved)
  expect backup_of(tab) == saved
  expect tab.has_text(css("body"), "can't be restored") == (saved != good)
}

// The files that Books gives as unreadable, or none if it has no such item.
fn unreadable_books(tab: BrowserTab) -> List<Text>? {
  tab.click("Books")
  if not tab.is_visible("Download the unreadable books") {
    expect tab.is_visible("Download a backup")
    tab.press("escape")
    return none
  }

  earlier = tab.downloads().size
  tab.click("Download the unreadable books")
  tab.downloads()[earlier..].map(file => file.text())
}

fn visit_with(area: TabStorageArea, key: Str, text: Str) -> BrowserTab {
  tab = open_tab("/")
  tab.store(area, key, text)
  tab.reload()
  tab
}

test "unreadable books can still be downloaded after a change and a reload" {
  tab = visit_with(:unsent, "books", "damaged")
  tab.click("Issue invoice")
  tab.reload()
  expect unreadable_books(tab) == ["damaged"]
  expect unreadable_books(open_tab("/", browser: "another")) is none
}

type Damage = before_a_visit | during_a_visit | in_the_earlier_area | set_aside_in_the_earlier_area

type Sequel = nothing | change | fresh_start | change_in_another_tab | change_with_no_room

// Its spaces, quotes and last line would show any tidying.
const damaged = " \{\"warehouse\": \"شاي\\ \r\n"

test "however unreadable books came, and whatever follows, they're offered unchanged" {
  set_time_limit(2m)
  tab = match each(Damage.all) {
    :before_a_visit => visit_with(:unsent, "books", damaged)
    :in_the_earlier_area => visit_with(:local, "books", damaged)
    :set_aside_in_the_earlier_area => visit_with(:local, "books.unread", damaged)
    :during_a_visit => {
      open = open_tab("/")
      open.store(:unsent, "books", damaged)
      open
    }
  }

  match each(Sequel.all) {
    :nothing => {}
    :change => tab.click("Issue invoice")
    :fresh_start => start_afresh(tab)
    :change_in_another_tab => open_tab("/").click("Issue invoice")
    :change_with_no_room => {
      tab.set_storage_full(true)
      tab.click("Issue invoice")
    }
  }

  expect unreadable_books(tab) == [damaged]
  tab.reload()
  expect unreadable_books(tab) == [damaged]
}

test "just the unreadable texts that the browser still keeps are offered" {
  tab = open_tab("/")
  tab.click("Issue invoice")
  expect unreadable_books(tab) is none

  tab.store(:unsent, "books.unread", "first")
  tab.store(:unsent, "books", "second")
  expect unreadable_books(tab) == ["second", "first"]
  tab.store(:unsent, "books.unread", none)
  expect unreadable_books(tab) == ["second"]
  tab.store(:unsent, "books", none)
  expect unreadable_books(tab) is none
}

test "books that have been unreadable several times are all offered" {
  tab = open_tab("/")
  for text in ["first", "second", "third", "first"] {
    tab.store(:unsent, "books", text)
    tab.reload()
    tab.click("Issue invoice")
  }

  expect unreadable_books(tab) == ["third", "second", "first"]
}
