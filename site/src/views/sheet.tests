// A page test's clock starts on 1 March 2027, so the sample opens at February. Its figures here
// were worked out by hand.
import test_tabs { css, open_tab }
import ../clerk { enter_lot, fill_in_withdrawal, start_afresh, top_of_sheet, turn_to }

with test_tabs

test "the first visit shows last month's invoice, line by line" {
  tab = open_tab("/")
  expect tab.texts(css(".reference")) == ["February 2027 · No. 2027-02-001"]
  expect tab.texts(css(".subject strong")) == [
    "Ceylon tea", "Air fryers", "Ceylon tea", "Medjool dates", "Solar lanterns",
    "Handling in", "Handling out", "Relabeling in Arabic",
  ]
  expect tab.texts(css(".part")) == [
    "83 pallet-days × 4.00", "55 pallet-days × 6.50",
    "96 pallet-days × 2.50", "145 pallet-days × 4.00",
    "80 pallet-days free", "158 pallet-days × 2.50", "36 pallet-days × 4.00",
    "15 pallet-days free", "83 pallet-days × 5.00",
    "63 pallet-days free", "36 pallet-days × 2.50",
    "14 pallets × 18.00", "727 cartons × 0.60", "160 units × 1.25",
  ]
  expect tab.texts(css(".line .amount"))
    == ["689.50", "820.00", "539.00", "415.00", "90.00", "252.00", "436.20", "200.00"]
  expect tab.texts(css(".totals dd")) == ["3,441.70", "172.09", "AED 3,613.79"]
  expect tab.texts(css(".due strong")) == ["AED 3,613.79"]
  expect tab.texts(css(".subject small")) == [
    "L-101 · in 14 Dec 2026", "L-102 · in 10 Jan 2027", "L-103 · in 26 Jan 2027",
    "L-104 · in 9 Feb 2027 · own rates", "L-105 · in 18 Feb 2027",
    "For each pallet received", "For each carton withdrawn", "11 Feb 2027",
  ]
  expect tab.texts(css(".totals dt")) == ["Subtotal", "VAT at 5%", "Total"]
  for i, band in ["free", "first", "second"] {
    swatch = css(".line:nth-of-type(3) .part:nth-child({i + 1}) .swatch")
    expect tab.attribute(swatch, "data-band") == band
  }
}

test "a quiet month is topped up, and an empty one isn't billed" {
  tab = open_tab("/")
  tab.click("Previous month")
  tab.click("Previous month")
  expect tab.texts(css(".line .amount")) == ["330.00", "216.00", "204.00"]
  expect tab.texts(css(".part")).last() == "750.00 − 546.00"
  expect tab.texts(css(".subject small")).last() == "The monthly minimum is AED 750.00"
  expect tab.texts(css(".total dd")) == ["AED 787.50"]

  tab.click("Previous month")
  expect tab.is_visible("Nothing to bill for November 2026") and tab.count(css(".totals")) == 0
}

test "free days are shown apart from days that are charged at nothing" {
  tab = open_tab("/")
  start_afresh(tab)
  tab.click("Add arrival")
  tab.click("This lot has its own rates")
  tab.click("Remove step 3")
  for (field, typed) in [
    ("Date", "2027-01-01"), ("Goods", "Saffron"), ("Cartons", "80"),
    ("Cartons on a full pallet", "40"), ("Free days", "3"),
    ("Rate of step 1", "0.00"), ("First day of step 2", "11"), ("Rate of step 2", "2.50"),
  ] {
    tab.type(field, typed)
  }

  tab.click("Save arrival")
  expect tab.texts(css(".line:nth-of-type(1) .part"))
    == ["6 pallet-days free", "14 pallet-days × 0.00", "42 pallet-days × 2.50"]
  expect tab.texts(css(".line .amount"))[0] == "105.00"
}

test "a first invoice has its lines and totals, and keeps the terms that it was issued with" {
  tab = open_tab("/")
  start_afresh(tab)
  enter_lot(tab, "A", "Tea", "2026-12-01")
  fill_in_withdrawal(tab, "2026-12-20", "Tea (400)", "120")
  tab.click("Save withdrawal")
  expect tab.texts(css(".subject strong")) == ["Tea", "Handling in", "Handling out"]
  expect tab.texts(css(".part")) == [
    "70 pallet-days free", "200 pallet-days × 2.50", "7 pallet-days × 4.00",
    "10 pallets × 18.00", "120 cartons × 0.60",
  ]
  expect tab.texts(css(".line .amount")) == ["528.00", "180.00", "72.00"]
  expect tab.texts(css(".totals dd")) == ["780.00", "39.00", "AED 819.00"]

  tab.click("Issue invoice")
  expect top_of_sheet(tab) == ["December 2026 · No. 2026-12-001", "Issued 1 Mar 2027", "AED 819.00"]
  rates = "After its free days, a pallet costs AED 2.50 a day, then 4.00 from day 31, then 6.50 from day 61, "
    + "unless its lot has its own rates. The day of arrival is day 1, and a pallet is charged through "
    + "the day that its last carton leaves."
  with_minimum = "{rates} The monthly minimum is AED 750.00."
  expect tab.texts(css(".terms")) == [with_minimum]

  tab.click("Tariff")
  tab.type("Monthly minimum, AED", "0")
  tab.click("Save tariff")
  expect tab.texts(css(".terms")) == [with_minimum]
  turn_to(tab, "January")
  expect tab.texts(css(".terms")) == [rates]
}
