// Forms in books that are large enough for the figures to follow the typing. test/typing.py times
// the keys.
import json
import test_tabs { BrowserTab, css, open_tab, wait }
import ../clerk { enter_lot, fill_in_lot, fill_in_withdrawal, saved_text }
import ../rules/books { Books }
import ../rules/fixtures { account_with, arrive, date, dock_nine, month, withdraw }

with test_tabs

// Lot A of Tea came on 1 January. The rest of the entries are of rice, which came and went in June.
fn with_many_entries() -> BrowserTab {
  leaving = List.filled_by(few_entries, i => withdraw(i + 2, "2026-06-02", :oldest("Rice"), 1))
  var account = account_with([arrive(1, "2026-06-01", "Rice", few_entries)] + leaving)
  expect account.issue(month("2026-06"), date("2026-07-01"), dock_nine)

  tab = open_tab("/")
  tab.store(:unsent, "books", json.encode(Books { warehouse: dock_nine, accounts: [account] }))
  enter_lot(tab, "A", "Tea", "2027-01-01")
  tab
}

fn said(tab: BrowserTab) -> List<Text> { tab.texts(css("dialog .alert")) }

fn said_soon(tab: BrowserTab) -> List<Text> {
  expect said(tab) == ["Working out the figures…"]
  wait(1s)
  said(tab)
}

test "the figures follow the fields and another tab, and old ones are never shown" {
  set_time_limit(2m)
  tab = with_many_entries()
  fill_in_withdrawal(tab, "2027-01-20", "Tea (400)", "401")
  expect said_soon(tab) == ["On 20 Jan 2027 you can take only 400 cartons from Tea."]
  tab.type("Cartons", "120")
  expect said_soon(tab) == ["Takes 120 from A. January's total goes from AED 834.75 to AED 819.00."]
  tab.type("Cartons", "")
  expect said(tab).is_empty()
  tab.type("Cartons", "400")
  expect said_soon(tab)[0].starts_with("Takes 400 from A.")

  tab.store(:unsent, "books", saved_text(tab).replace(`"cartons":400`, `"cartons":399`))
  expect said_soon(tab) == ["On 20 Jan 2027 you can take only 399 cartons from Tea."]
  tab.click("Cancel")

  tab.click("Tariff")
  tab.type("Rate of step 1", "3.50")
  expect said_soon(tab)
    == ["January's total goes from AED 834.75 to AED 1,076.25. Issued invoices keep their prices."]
}

test "Save takes what's in the fields, whatever the figures last said" {
  set_time_limit(2m)
  tab = with_many_entries()
  before = saved_text(tab)
  fill_in_lot(tab, "B", "Tea", "2027-01-10", "400")
  expect said_soon(tab)[0].starts_with("January's total goes from")
  tab.type("Lot", "a")
  tab.press("enter")
  expect said_soon(tab) == ["There's already a lot A. Give this one its own code."]
  expect saved_text(tab) == before

  tab.type("Lot", "B from Kandy")
  tab.press("enter")
  expect tab.count(css("dialog")) == 0 and saved_text(tab).contains(`"B from Kandy"`)
}

test "Rename goods saves what's in its fields, whatever the figures last said" {
  set_time_limit(2m)
  tab = with_many_entries()
  enter_lot(tab, "B", "Dates", "2027-01-10")
  fill_in_withdrawal(tab, "2027-01-20", "Dates (400)", "10")
  tab.press("enter")
  before = saved_text(tab)

  tab.click("Movements")
  tab.click("Rename goods")
  tab.type("Goods", "Dates")
  for (typed, refusal) in [("\u{200b}", "The name is blank."), ("Tea", "from other lots.")] {
    tab.type("New name", typed)
    tab.press("enter")
    expect said_soon(tab)[0].contains(refusal) and saved_text(tab) == before
  }

  tab.type("New name", "Medjool dates")
  tab.press("enter")
  expect saved_text(tab) == before.replace(`"Dates"`, `"Medjool dates"`)
}
