import test_tabs { css, open_tab }
import ../clerk { enter_lot, start_afresh }

with test_tabs

test "a new tariff reprices open months, and leaves issued ones and free days alone" {
  tab = open_tab("/")
  tab.click("Tariff")
  tab.type("Rate of step 3", "7.50")
  tab.type("Handling in, AED a pallet", "20")
  tab.type("Handling out, AED a carton", "0")
  tab.type("Monthly minimum, AED", "3000")
  tab.type("VAT, percent", "0")
  tab.type("Free days for new arrivals", "30")

  // That's 55 more for storage, 28 more for handling in, and 436.20 less for handling out.
  expect tab.has_text(css(".effect"), "February's total goes from AED 3,613.79 to AED 3,088.50.")
  tab.click("Save tariff")
  expect tab.texts(css(".totals dd")) == ["3,088.50", "0.00", "AED 3,088.50"]
  expect tab.has_text(
    css(".terms"),
    "AED 2.50 a day, then 4.00 from day 31, then 7.50 from day 61,",
  )
  expect tab.has_text(css(".terms"), "The monthly minimum is AED 3,000.00.")

  tab.click("Previous month")
  tab.click("Previous month")
  expect tab.texts(css(".total dd")) == ["AED 787.50"]
  tab.click("Add arrival")
  expect tab.value("Free days") == "30"
}

test "a step that's left blank stops the form, and Escape forgets it" {
  tab = open_tab("/")
  tab.click("Tariff")
  tab.click("Add a step")
  expect not tab.is_visible("Add a step")
  tab.click("Save tariff")
  expect tab.stored(:unsent, "books") is none

  tab.press("escape")
  tab.click("Tariff")
  expect tab.count(css(".step")) == 3 and tab.is_visible("Add a step")
}

test "the form starts from the tariff, so saving it untouched changes nothing" {
  tab = open_tab("/")
  tab.click("Tariff")
  expect tab.has_text(css(".effect"), "February's total stays at AED 3,613.79.")
  tab.click("Save tariff")
  expect tab.count(css("dialog")) == 0 and tab.is_disabled("Undo last change")
}

test "the form gives both totals for each open month that would change, up to today's" {
  set_time_limit(2m)
  tab = open_tab("/")
  start_afresh(tab)
  enter_lot(tab, "A", "Tea", "2027-01-01")
  tab.click("Next month")
  tab.click("Tariff")
  tab.type("Rate of step 1", "3.50")
  expect tab.texts(css(".effect")) == [
    "January's total goes from AED 834.75 to AED 1,076.25. February's total stays at AED 1,176.00. "
      + "Issued invoices keep their prices.",
  ]

  later = "February's total goes from AED 1,176.00 to AED 1,470.00. "
    + "March's total goes from AED 2,089.50 to AED 2,100.00."
  tab.click("Cancel")
  tab.click("Previous month")
  tab.click("Tariff")
  tab.type("Rate of step 2", "5.00")
  expect tab.texts(css(".effect")) == [
    "January's total goes from AED 834.75 to AED 845.25. {later} Issued invoices keep their prices.",
  ]

  tab.click("Cancel")
  tab.click("Issue invoice")
  tab.click("Tariff")
  tab.type("Rate of step 2", "5.00")
  expect tab.texts(css(".effect"))
    == ["January 2027 is closed, so its invoice won't change. Open months will. {later}"]
}
