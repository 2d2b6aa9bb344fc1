import json
import test_tabs { BrowserTab, css, open_tab, wait }
import ./clerk {
  add_late_service, choose, fill_in_service, issue_notes, reopen_month, restore, saved_books,
  saved_text, start_empty_books,
}
import ./rules/invoice { Invoice }
import ./sample { sample_books }

with test_tabs

test "a notice's Undo doesn't hand the open form to another trader" {
  tab = open_tab("/")
  tab.click("Movements")
  tab.click("Remove Solar lanterns arrival of 18 Feb 2027")
  choose(tab, "Traders", "Zanzibar Spice Company")
  fill_in_service(tab, "4", "25")
  tab.click("Undo")
  tab.click("Save service")
  expect tab.texts(css("h1")) == ["Zanzibar Spice Company"] and tab.is_visible("Fumigation")

  choose(tab, "Traders", "Al Noor General Trading")
  expect tab.is_visible("Solar lanterns") and not tab.is_visible("Fumigation")
}

test "a tariff that was left open doesn't put back a price that another tab has changed" {
  (first, second) = (open_tab("/"), open_tab("/"))
  first.click("Tariff")
  first.type("VAT, percent", "0")
  second.click("Tariff")
  second.type("Monthly minimum, AED", "4000")
  second.click("Save tariff")

  first.click("Save tariff")
  expect second.texts(css(".total dd")) == ["AED 4,200.00"]
}

test "a yes to reopening one trader's month doesn't reopen another's" {
  tab = open_tab("/")
  tab.click("Issue invoice")
  choose(tab, "Traders", "Zanzibar Spice Company")
  tab.click("Issue invoice")
  tab.click("Reopen")

  // Another tab restores a backup from before the second trader came.
  tab.store(:unsent, "books", saved_text(tab).cut_text(`,{"name":"Zanzibar`).0 + "]}")
  tab.click("Reopen the month")
  expect tab.texts(css("h1")) == ["Al Noor General Trading"]
  expect tab.texts(css(".stamp")) == ["Issued 1 Mar 2027"]
}

// Each form, and the field that's changed in it.
table Job    | field: Str     | typed: Str | save: Str {
  arrival    | "Goods"        | "Saffron"  | "Save arrival"
  withdrawal | "Cartons"      | "7"        | "Save withdrawal"
  service    | "Quantity"     | "7"        | "Save service"
  amendment  | "Quantity"     | "7"        | "Save service"
  tariff     | "VAT, percent" | "7"        | "Save tariff"
  trader     | "Name"         | "Pemba Co" | "Save"
  warehouse  | "Name"         | "Dock 9"   | "Save"
}

// Opens the form for the second trader, and fills it in.
fn begin(job: Job, tab: BrowserTab) {
  choose(tab, "Traders", "Zanzibar Spice Company")
  match job {
    :arrival => {
      tab.click("Add arrival")
      tab.type("Cartons", "7")
      tab.type("Cartons on a full pallet", "7")
    }
    :withdrawal => {
      tab.click("Add withdrawal")
      tab.type("Goods", "Cloves (52)")
    }
    :service => fill_in_service(tab, "4", "25")
    :amendment => {
      tab.click("Movements")
      tab.click("Edit Shrink-wrapping service of 15 Feb 2027")
    }
    :tariff => tab.click("Tariff")
    :trader => choose(tab, "Traders", "Edit name and address…")
    :warehouse => choose(tab, "Books", "Warehouse name and address…")
  }

  tab.type(job.field, job.typed)
}

// What another tab may do meanwhile.
type Meanwhile =
  | drop_the_trader
  | put_another_in_their_place
  | change_their_tariff
  | change_their_address
  | change_the_warehouse
  | change_another_trader

fn after(meanwhile: Meanwhile, take books: Books) -> Books {
  match meanwhile {
    :drop_the_trader => books.accounts = [books.accounts[0]]
    :put_another_in_their_place => books.accounts[1].name = "Muscat Marine"
    :change_their_tariff => books.accounts[1].tariff.minimum = 4000
    :change_their_address => books.accounts[1].address = "TRN 100200300"
    :change_the_warehouse => books.warehouse.address = "TRN 100200300"
    :change_another_trader => books.accounts[0].tariff.minimum = 4000
  }

  books
}

table gets_in_the_way(meanwhile: Meanwhile, job: Job) -> Bool {
  :change_the_warehouse | :warehouse                  => true
  _                     | :warehouse                  => false
  :drop_the_trader or :put_another_in_their_place | _ => true
  :change_their_tariff  | :tariff                     => true
  :change_their_address | :trader                     => true
  _                     | _                           => false
}

test "a form is saved just as it would have been, or else says why not and changes nothing" {
  set_time_limit(3m)
  job = each(Job.all)
  undisturbed = open_tab("/", browser: "another")
  begin(job, undisturbed)
  undisturbed.click(job.save)
  sample = sample_books(Date { year: 2027, month: 3, day: 1 })
  expect saved_books(undisturbed) != sample

  meanwhile = each(Meanwhile.all)
  tab = open_tab("/")
  begin(job, tab)
  tab.store(:unsent, "books", json.encode(after(meanwhile, sample)))
  tab.click(job.save)

  if gets_in_the_way(meanwhile, job) {
    expect saved_books(tab) == after(meanwhile, sample)
    expect tab.value(job.field) == job.typed and tab.count(css("dialog .alert.danger")) > 0
  } else {
    expect saved_books(tab) == after(meanwhile, saved_books(undisturbed))
  }
}

// Every way there is to lose an invoice that has been issued.
table Retreat  | yes: Str {
  reopen       | "Reopen the month"
  undo_button  | "Go ahead"
  undo_key     | "Go ahead"
  undo_notice  | "Go ahead"
  redo         | "Go ahead"
  older_backup | "Go ahead"
  other_backup | "Go ahead"
  fresh_start  | "Go ahead"
}

fn attempt(retreat: Retreat, tab: BrowserTab) {
  match retreat {
    :reopen => tab.click("Reopen")
    :undo_button => tab.click("Undo last change")
    :undo_key => tab.press("ctrl+z")
    :undo_notice => tab.click("Undo")
    :redo => {
      reopen_month(tab)
      tab.click("Undo last change")
      tab.click("Redo")
    }
    :older_backup => restore(tab, json.encode(sample_books(Date { year: 2027, month: 3, day: 1 })))
    :other_backup => restore(tab, saved_text(tab).replace(`"cartons":132`, `"cartons":32`))
    :fresh_start => start_empty_books(tab, "Muscat Marine")
  }
}

fn sent_invoices(tab: BrowserTab) -> List<Invoice> {
  saved_books(tab).accounts
    .flat_map(account => account.issued.map(it => account.invoice_as_issued(it.month)))
}

test "an issued invoice is taken back only once the clerk has said yes" {
  tab = open_tab("/")
  tab.click("Issue invoice")
  sent = sent_invoices(tab)
  retreat = each(Retreat.all)
  attempt(retreat, tab)
  expect sent_invoices(tab) == sent

  is_agreed = each(false, true)
  if is_agreed { tab.click(retreat.yes) } else { tab.press("escape") }
  expect (sent_invoices(tab) != sent) == is_agreed
}

// Every way there is to lose or change a note that has been issued.
type NoteRetreat = undo | redo | older_backup | other_reason | other_entry | fresh_start

test "an issued note is taken back or changed only once the clerk has said yes" {
  set_time_limit(2m)
  tab = open_tab("/")
  add_late_service(tab, "1", "10")
  older = saved_text(tab)
  issue_notes(tab, "Missed job")
  sent = saved_text(tab)
  match each(NoteRetreat.all) {
    :undo => attempt(:undo_button, tab)
    :redo => {
      restore(tab, older)
      for button in ["Go ahead", "Undo last change", "Redo"] { tab.click(button) }
    }
    :older_backup => restore(tab, older)
    :other_reason => restore(tab, sent.replace("Missed job", "Late"))
    :other_entry => restore(tab, sent.replace("Fumigation", "Sweeping"))
    :fresh_start => attempt(:fresh_start, tab)
  }

  expect saved_text(tab) == sent
  expect tab.has_text(css("body"), "takes back Al Noor General Trading's note 2027-01-001-N1.")
  is_agreed = each(false, true)
  if is_agreed { tab.click("Go ahead") } else { tab.press("escape") }
  expect (saved_text(tab) != sent) == is_agreed
}

test "a correction is undone and redone without a question, since nothing issued changes" {
  tab = open_tab("/")
  add_late_service(tab, "1", "10")
  issue_notes(tab, "Missed job")
  tab.click("Movements")
  tab.click("Remove Ceylon tea withdrawal of 6 Jan 2027")
  tab.click("Remove as a correction")
  for button in ["Undo last change", "Redo"] {
    tab.click(button)
    expect tab.count(css("dialog")) == 0 and tab.is_visible("Issue the notes") == (button == "Redo")
  }
}

test "undo and redo turn to where the change was made, from wherever they're pressed" {
  tab = open_tab("/")
  tab.click("Movements")
  tab.click("Remove Solar lanterns arrival of 18 Feb 2027")
  for button in ["Undo last change", "Redo", "Undo last change"] {
    choose(tab, "Traders", "Zanzibar Spice Company")
    tab.click("Next month")
    tab.click(button)
    expect tab.texts(css("h1")) == ["Al Noor General Trading"]
    expect tab.texts(css(".month-picker strong")) == ["February 2027"]
    expect tab.has_text(css("tbody"), "Solar lanterns") == (button != "Redo")
  }
}

type Picking = slider | strip | saved_entry

// What may come between picking 16 February and opening a form, and the date that it then offers.
table Interlude | offered: Str {
  nothing       | "2027-02-16"
  same_month    | "2027-02-16"
  next_month    | "2027-03-01"
  playing       | "2027-03-01"
  preview_strip | "2027-03-01"
  issuing       | "2027-03-01"
  a_night       | "2027-03-02"
}

test "a form offers today, or a day that was picked today and is still showing and open" {
  tab = open_tab("/")
  match each(Picking.all) {
    :slider => tab.type("Day", "16")
    :strip => {
      tab.click(css(".summary", showing: "L-103"))
      tab.click("Tue 16 Feb")
    }
    :saved_entry => {
      fill_in_service(tab, "4", "25")
      tab.type("Date", "2027-02-16")
      tab.click("Save service")
    }
  }

  interlude = each(Interlude.all)
  match interlude {
    :nothing => {}
    :same_month => choose(tab, "Traders", "Zanzibar Spice Company")
    :next_month => tab.click("Next month")
    :playing => {
      tab.click("Play the month")
      wait(1m)
    }
    :preview_strip => {
      tab.click("Another month")
      tab.click(css(".summary", showing: "L-102"))
      tab.click("Sat 20 Mar")
    }
    :issuing => tab.click("Issue invoice")
    :a_night => wait(24h)
  }

  tab.click("Add withdrawal")
  expect tab.value("Date") == interlude.offered
}
