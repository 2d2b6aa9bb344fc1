import test_tabs { css, open_tab }
import ../clerk { choose, rename_warehouse }

with test_tabs

// At the end of February there are 5 pallets of L-102, 9 of L-103, 3 of L-104 and 9 of L-105.
test "the preview prices the month-end stock through the next month" {
  tab = open_tab("/")
  expect tab.texts(css(".teaser small")) == ["If it all stays through March"]
  expect tab.texts(css(".teaser strong")) == ["AED 3,890.78"]
  tab.click("See the cost of another month")
  expect tab.has_text(css(".premise"), "The 26 pallets left at the end of 28 Feb")
  expect tab.texts(css(".part")) == [
    "50 pallet-days × 4.00", "105 pallet-days × 6.50",
    "234 pallet-days × 4.00", "45 pallet-days × 6.50",
    "3 pallet-days × 5.00", "90 pallet-days × 8.00",
    "171 pallet-days × 2.50", "108 pallet-days × 4.00",
  ]
  expect tab.texts(css(".totals dd")) == ["3,705.50", "185.28", "AED 3,890.78"]
  expect tab.texts(css(".list small"))
    == ["L-102 · 98 cartons", "L-103 · 325 cartons", "L-104 · 180 cartons", "L-105 · 290 cartons"]
  expect tab.texts(css(".rise"))
    == ["6.50 from 11 Mar", "6.50 from 27 Mar", "8.00 from 2 Mar", "4.00 from 20 Mar"]

  // February has no 31st, but the preview's strips do.
  tab.click(css(".summary", showing: "L-102"))
  tab.click("Wed 31 Mar")
  expect tab.has_text(css(".story"), "Wed 31 Mar: 5 pallets × 6.50 = 32.50, day 81 of the stay")
}

test "a later month can be chosen, and the months are added up" {
  tab = open_tab("/")
  tab.click("Another month")
  tab.click(css(".month", showing: "April"))

  // April is 975 + 1,755 + 720 + 1,350 for the four lots, before VAT. From May, a day is 173.50.
  expect tab.texts(css(".cost"))
    == ["3,890.78", "5,040.00", "5,647.43", "5,465.25", "5,647.43", "5,647.43"]
  expect tab.texts(css(".preview h2")) == ["If it all stays through April 2027"]
  expect tab.texts(css(".total dd")) == ["AED 5,040.00"]

  // Its bar is drawn against May's 5,647.43, which is 31 days at the top rates.
  expect (tab.attribute(css(".month:nth-child(2) i"), "style") else "").contains("width: 89.2")
  expect tab.texts(css(".so-far")) == ["Staying 2 more months comes to AED 8,930.78 with VAT."]
}

test "the preview ignores what really moved afterward" {
  tab = open_tab("/")
  tab.click("Previous month")
  tab.click("Another month")
  tab.click(css(".summary", showing: "L-101"))
  tab.click("Sun 7 Feb")
  expect tab.texts(css(".story span")) == ["One pallet holds 30 of 40 cartons, and counts in full."]

  tab.click("Previous month")
  tab.click("Previous month")
  expect tab.is_visible("Nothing is left at the end of November 2026")
}

test "the rises after an issued month are at today's rates, and not at that month's" {
  tab = open_tab("/")
  tab.click("Tariff")
  tab.type("Rate of step 3", "7.50")
  tab.click("Save tariff")
  tab.click("Previous month")
  tab.click("Another month")
  expect tab.texts(css(".rise")) == ["7.50 from 12 Feb", "4.00 from 9 Feb", "2.50 from 9 Feb"]
}

test "a printed preview names the warehouse and the trader, and still bills nobody" {
  tab = open_tab("/")
  rename_warehouse(tab, "Dock Nine")
  choose(tab, "Traders", "Zanzibar Spice Company")
  is_empty = each(false, true)
  if is_empty { tab.click("Previous month") }
  tab.click("Another month")
  tab.set_printing(true)
  expect tab.texts(css(".party small, .party strong"))
    == ["Warehouse", "Dock Nine", "Trader", "Zanzibar Spice Company"]
  expect tab.has_text(css("main"), "This is a preview, and bills nobody.")
  expect tab.is_visible("Nothing is left at the end of January 2027") == is_empty
}
