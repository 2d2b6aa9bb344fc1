import json
import test_tabs { css, open_tab }
import ../clerk { saved_books, with_lot_a }
import ../rules/books { Books }
import ../rules/calendar { month_after }
import ../rules/fixtures { account_with, arrive, date, dock_nine, month, serve, withdraw }
import ../words/formats { aed, month_name, month_title }

with test_tabs

test "a new tariff reprices open months, and leaves issued ones and free days alone" {
  tab = open_tab("/")
  tab.click("Tariff")
  tab.type("Rate of step 3", "7.50")
  tab.type("Handling in, AED a pallet", "20")
  tab.type("Handling out, AED a carton", "0")
  tab.type("Monthly minimum, AED", "3000")
  tab.type("VAT, percent", "0")
  tab.type("Free days for new arrivals", "30")

  // That's 55 more for storage, 28 more for handling in, and 436.20 less for handling out.
  expect tab.has_text(css(".effect"), "February's total goes from AED 3,613.79 to AED 3,088.50.")
  tab.click("Save tariff")
  expect tab.texts(css(".totals dd")) == ["3,088.50", "0.00", "AED 3,088.50"]
  expect tab.has_text(
    css(".terms"),
    "AED 2.50 a day, then 4.00 from day 31, then 7.50 from day 61,",
  )
  expect tab.has_text(css(".terms"), "The monthly minimum is AED 3,000.00.")

  tab.click("Previous month")
  tab.click("Previous month")
  expect tab.texts(css(".total dd")) == ["AED 787.50"]
  tab.click("Add arrival")
  expect tab.value("Free days") == "30"
}

test "a step that's left blank stops the form, and Escape forgets it" {
  tab = open_tab("/")
  tab.click("Tariff")
  tab.click("Add a step")
  expect not tab.is_visible("Add a step")
  tab.click("Save tariff")
  expect tab.stored(:unsent, "books") is none

  tab.press("escape")
  tab.click("Tariff")
  expect tab.count(css(".step")) == 3 and tab.is_visible("Add a step")
}

test "the form starts from the tariff, so saving it untouched changes nothing" {
  tab = open_tab("/")
  tab.click("Tariff")
  expect tab.has_text(css(".effect"), "February's total stays at AED 3,613.79.")
  tab.click("Save tariff")
  expect tab.count(css("dialog")) == 0 and tab.is_disabled("Undo last change")
}

test "the form gives both totals for each open month that would change, up to today's" {
  set_time_limit(2m)
  tab = with_lot_a()
  tab.click("Next month")
  tab.click("Tariff")
  tab.type("Rate of step 1", "3.50")
  expect tab.texts(css(".effect")) == [
    "January's total goes from AED 834.75 to AED 1,076.25. February's total stays at AED 1,176.00. "
      + "Issued invoices keep their prices.",
  ]

  later = "February's total goes from AED 1,176.00 to AED 1,470.00. "
    + "March's total goes from AED 2,089.50 to AED 2,100.00."
  tab.click("Cancel")
  tab.click("Previous month")
  tab.click("Tariff")
  tab.type("Rate of step 2", "5.00")
  expect tab.texts(css(".effect")) == [
    "January's total goes from AED 834.75 to AED 845.25. {later} Issued invoices keep their prices.",
  ]

  tab.click("Cancel")
  tab.click("Issue invoice")
  tab.click("Tariff")
  tab.type("Rate of step 2", "5.00")
  expect tab.texts(css(".effect"))
    == ["January 2027 is closed, so its invoice won't change. Open months will. {later}"]
}

type Few = Int where 0 <= it <= 4

const proposals: List<(Text, Text)> = [
  ("Rate of step 1", "3.50"), ("Rate of step 3", "7"), ("Handling out, AED a carton", "9"),
  ("Monthly minimum, AED", "900"), ("VAT, percent", "0"),
]

// The months from September to today's have a service, nothing, an arrival, and then its storage.
fn books_with_issued(count: Few) -> Books {
  var account = account_with([
    serve(1, "2026-09-10", 1, 10),
    arrive(2, "2026-11-20", "Tea", 200),
    withdraw(3, "2027-02-10", :oldest("Tea"), 150),
  ])
  for _ in 0..count {
    expect account.next_to_issue() is some(due)
      and account.issue(due, date("2027-03-01"), dock_nine)
  }

  Books { warehouse: dock_nine, accounts: [account] }
}

test "saving a tariff changes just the totals that its form said, whichever month is showing" (
  issued: Few,
  turns: Few,
  is_backward: Bool,
  proposal: Few,
) {
  set_time_limit(3m)
  before = books_with_issued(issued)
  tab = open_tab("/")
  tab.store(:unsent, "books", json.encode(before))
  for _ in 0..turns {
    tab.click(if is_backward { "Previous month" } else { "Next month" })
  }

  shown = tab.texts(css(".month-picker strong"))[0]
  tab.click("Tariff")
  tab.type(proposals[proposal].0, proposals[proposal].1)
  sentences = tab.texts(css(".effect"))[0] + " "
  said = sentences.split_text(". ").list().filter(it => it.contains("goes from")).map(it => copy it)
  tab.click("Save tariff")

  after = saved_books(tab)
  expect said == List.filled_by(12, i => month_after(month("2026-08"), count: i)).filter_map(it => {
    (was, now) = (
      before.accounts[0].invoice_as_issued(it).total(),
      after.accounts[0].invoice_as_issued(it).total(),
    )
    if was == now or (it > month("2027-03") and month_title(it) != shown) { return none }
    "{month_name(it)}'s total goes from {aed(was)} to {aed(now)}"
  })
}

test "months that are a year apart are given their years" {
  account = account_with([serve(1, "2026-02-10", 1, 10), serve(2, "2027-02-10", 1, 10)])
  proposed = Tariff { ..account.tariff, minimum: 0 }
  expect effect_of(account, proposed, month("2027-02"), month("2027-03")).lines()[..2] == [
    "February 2026's total goes from AED 787.50 to AED 10.50.",
    "February 2027's total goes from AED 787.50 to AED 10.50.",
  ]
}
