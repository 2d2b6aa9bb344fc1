import test_tabs { css, open_tab }
import ../clerk { correct, fill_in_lot, fill_in_withdrawal, with_two_months_issued }

with test_tabs

test "the button and the figures follow the date into a closed month, and out again" {
  tab = with_two_months_issued()
  fill_in_withdrawal(tab, "2027-01-20", "Tea (400)", "120")
  expect tab.is_visible("Save as a correction") and not tab.is_visible("Save withdrawal")
  expect tab.texts(css(".effect")) == [
    "Takes 120 from A. January 2027 would be credited AED 15.75. February 2027 would be credited AED 352.80.",
  ]

  tab.type("Date", "2027-03-01")
  expect tab.is_visible("Save withdrawal") and not tab.has_text(css(".effect"), "credited")
}

test "moving an entry out of a closed month is a correction, which the floor follows" {
  tab = with_two_months_issued()
  expect correct(tab, "Tea arrival of 1 Jan 2027", [("Date", "2027-03-01")])
    == "January 2027 would be credited AED 834.75. February 2027 would be credited AED 1,176.00. "
      + "March's total goes from AED 2,089.50 to AED 834.75."

  tab.click("Invoice")
  tab.click("Previous month")
  expect tab.texts(css(".due strong")) == ["AED 1,176.00"]
  expect tab.is_visible("No pallets were here this month.")
  tab.click("Another month")
  expect tab.is_visible("Nothing is left at the end of February 2027")
}

test "a correction can't repeat a code, but codes that differ in their spaces are different" {
  tab = with_two_months_issued()
  expect correct(tab, "Tea arrival of 1 Jan 2027", [("Lot", "A 1")])
    == "No closed month would be credited or debited."
  fill_in_lot(tab, "a 1", "Rice", "2027-01-05", "40")
  tab.click("Save as a correction")
  expect tab.is_visible("There's already a lot A 1. Give this one its own code.")
  tab.type("Lot", "A  1")
  tab.click("Save as a correction")
  expect tab.count(css("dialog")) == 0
  expect tab.texts(css(".row-buttons")) == ["Corrected", "Corrected"]
}

test "removing an entry from a closed month asks first, with the figures" {
  tab = with_two_months_issued()
  tab.click("Movements")
  tab.click("Remove Tea arrival of 1 Jan 2027")
  expect tab.is_visible(
    "January 2027 would be credited AED 834.75. February 2027 would be credited AED 1,176.00."
  )

  is_agreed = each(false, true)
  tab.click(if is_agreed { "Remove as a correction" } else { "Cancel" })
  expect tab.is_visible("Nothing has moved yet. Start with an arrival.") == is_agreed
}

test "a removal that would leave a withdrawal short is refused without asking" {
  tab = open_tab("/")
  tab.click("Movements")
  tab.click("Remove Air fryers arrival of 10 Jan 2027")
  expect tab.count(css("dialog")) == 0 and tab.has_text(css(".toast"), "short by 100 cartons.")
}
