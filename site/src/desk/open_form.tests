import json
import test_tabs { BrowserTab, css, open_tab }
import time { Date }
import ../clerk { choose, fill_in_service, saved_books }
import ../rules/books { Books }
import ../sample { sample_books }

with test_tabs

test "a notice's Undo doesn't hand the open form to another trader" {
  tab = open_tab("/")
  tab.click("Movements")
  tab.click("Remove Solar lanterns arrival of 18 Feb 2027")
  choose(tab, "Traders", "Zanzibar Spice Company")
  fill_in_service(tab, "4", "25")
  tab.click("Undo")
  tab.click("Save service")
  expect tab.texts(css("h1")) == ["Zanzibar Spice Company"] and tab.is_visible("Fumigation")

  choose(tab, "Traders", "Al Noor General Trading")
  expect tab.is_visible("Solar lanterns") and not tab.is_visible("Fumigation")
}

test "a tariff that was left open doesn't put back a price that another tab has changed" {
  (first, second) = (open_tab("/"), open_tab("/"))
  first.click("Tariff")
  first.type("VAT, percent", "0")
  second.click("Tariff")
  second.type("Monthly minimum, AED", "4000")
  second.click("Save tariff")

  first.click("Save tariff")
  expect second.texts(css(".total dd")) == ["AED 4,200.00"]
}

// Each form, and the field that's changed in it.
table Job    | field: Str     | typed: Str | save: Str {
  arrival    | "Goods"        | "Saffron"  | "Save arrival"
  withdrawal | "Cartons"      | "7"        | "Save withdrawal"
  service    | "Quantity"     | "7"        | "Save service"
  amendment  | "Quantity"     | "7"        | "Save service"
  tariff     | "VAT, percent" | "7"        | "Save tariff"
  trader     | "Name"         | "Pemba Co" | "Save"
  warehouse  | "Name"         | "Dock 9"   | "Save"
}

// Opens the form for the second trader, and fills it in.
fn begin(job: Job, tab: BrowserTab) {
  choose(tab, "Traders", "Zanzibar Spice Company")
  match job {
    :arrival => {
      tab.click("Add arrival")
      tab.type("Cartons", "7")
      tab.type("Cartons on a full pallet", "7")
    }
    :withdrawal => {
      tab.click("Add withdrawal")
      tab.type("Goods", "Cloves (52)")
    }
    :service => fill_in_service(tab, "4", "25")
    :amendment => {
      tab.click("Movements")
      tab.click("Edit Shrink-wrapping service of 15 Feb 2027")
    }
    :tariff => tab.click("Tariff")
    :trader => choose(tab, "Traders", "Edit name and address…")
    :warehouse => choose(tab, "Books", "Warehouse name and address…")
  }

  tab.type(job.field, job.typed)
}

// What another tab may do meanwhile.
type Meanwhile =
  | drop_the_trader
  | put_another_in_their_place
  | change_their_tariff
  | change_their_address
  | change_the_warehouse
  | change_another_trader

fn after(meanwhile: Meanwhile, take books: Books) -> Books {
  match meanwhile {
    :drop_the_trader => books.accounts = [books.accounts[0]]
    :put_another_in_their_place => books.accounts[1].name = "Muscat Marine"
    :change_their_tariff => books.accounts[1].tariff.minimum = 4000
    :change_their_address => books.accounts[1].address = "TRN 100200300"
    :change_the_warehouse => books.warehouse.address = "TRN 100200300"
    :change_another_trader => books.accounts[0].tariff.minimum = 4000
  }

  books
}

table gets_in_the_way(meanwhile: Meanwhile, job: Job) -> Bool {
  :change_the_warehouse | :warehouse                  => true
  _                     | :warehouse                  => false
  :drop_the_trader or :put_another_in_their_place | _ => true
  :change_their_tariff  | :tariff                     => true
  :change_their_address | :trader                     => true
  _                     | _                           => false
}

test "a form is saved just as it would have been, or else says why not and changes nothing" {
  set_time_limit(3m)
  job = each(Job.all)
  undisturbed = open_tab("/", browser: "another")
  begin(job, undisturbed)
  undisturbed.click(job.save)
  sample = sample_books(Date { year: 2027, month: 3, day: 1 })
  expect saved_books(undisturbed) != sample

  meanwhile = each(Meanwhile.all)
  tab = open_tab("/")
  begin(job, tab)
  tab.store(:unsent, "books", json.encode(after(meanwhile, sample)))
  tab.click(job.save)

  if gets_in_the_way(meanwhile, job) {
    expect saved_books(tab) == after(meanwhile, sample)
    expect tab.value(job.field) == job.typed and tab.count(css("dialog .alert.danger")) > 0
  } else {
    expect saved_books(tab) == after(meanwhile, saved_books(undisturbed))
  }
}
