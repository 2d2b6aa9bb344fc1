import test_tabs { BrowserTab, css, open_tab }
import ../clerk { fill_in_withdrawal }

with test_tabs

test "the form offers what's there on its date" {
  tab = open_tab("/")
  fill_in_withdrawal(tab, "2027-02-15", "Ceylon tea (565)", "1")
  expect tab.texts(css("dialog option")) == [
    "Choose…", "Ceylon tea (565)", "Air fryers (230)", "Medjool dates (250)",
    "Oldest first", "L-101, in 14 Dec (165)", "L-103, in 26 Jan (400)",
  ]

  tab.type("From", "L-103, in 26 Jan (400)")
  tab.type("Goods", "Air fryers (230)")
  expect tab.has_text(css(".effect"), "Takes 1 from L-102.")

  // What has already left that day isn't offered.
  tab.type("Date", "2027-02-17")
  expect tab.texts(css("dialog option")).has("Air fryers (98)")
  expect tab.texts(css("dialog option")).last() == "L-102, in 10 Jan (98)"
}

test "a withdrawal takes the oldest stock, and frees its pallets from the next day" {
  tab = open_tab("/")
  fill_in_withdrawal(tab, "2027-02-15", "Ceylon tea (565)", "170")
  expect tab.has_text(css(".effect"), "Takes 165 from L-101, 5 from L-103.")
  tab.click("Save withdrawal")

  // L-101 now pays 6.50 only from the 12th to the 15th.
  expect tab.texts(css(".part"))[1] == "20 pallet-days × 6.50"
  expect tab.is_visible("897 cartons × 0.60")
}

test "a named lot is used in place of the oldest" {
  tab = open_tab("/")
  fill_in_withdrawal(tab, "2027-02-15", "Ceylon tea (565)", "40")
  tab.type("From", "L-103, in 26 Jan (400)")
  expect tab.has_text(css(".effect"), "Takes 40 from L-103.")
}

test "too many cartons are refused, and so is leaving a later withdrawal short" {
  tab = open_tab("/")
  fill_in_withdrawal(tab, "2027-02-15", "Air fryers (230)", "231")
  tab.click("Save withdrawal")
  expect tab.is_visible("On 15 Feb 2027 you can take only 230 cartons from Air fryers.")

  tab.type("Cartons", "99")
  tab.click("Save withdrawal")
  expect tab.is_visible(
    "That would leave the withdrawal from Air fryers on 17 Feb 2027 short by 1 carton."
  )
  expect tab.stored(:unsent, "books") is none

  tab.type("Cartons", "98")
  tab.click("Save withdrawal")
  expect tab.count(css("dialog")) == 0 and tab.is_visible("825 cartons × 0.60")
}

test "two tabs can't both take the last cartons" {
  first = open_tab("/")
  fill_in_withdrawal(first, "2027-02-28", "Air fryers (98)", "98")
  second = open_tab("/")
  fill_in_withdrawal(second, "2027-02-28", "Air fryers (98)", "98")
  first.click("Save withdrawal")
  second.click("Save withdrawal")
  expect second.is_visible("On 28 Feb 2027 there's nothing to take from Air fryers.")
  expect second.is_visible("825 cartons × 0.60")
}

// A lot's id is used again once the newest entry has been removed.
test "a named lot that has gone isn't replaced by other goods that took its id" {
  second = open_tab("/")
  add_arrival(second, "Ceylon tea")
  first = open_tab("/")
  fill_in_withdrawal(first, "2027-03-01", "Ceylon tea (335)", "5")
  first.type("From", "L-106, in 1 Mar (10)")

  second.click("Movements")
  second.click("Remove Ceylon tea arrival of 1 Mar 2027")
  add_arrival(second, "Saffron")
  first.click("Save withdrawal")
  expect second.texts(css("tbody tr > :nth-child(5)"))[0] == "+10"
  expect first.is_visible("Something above is still blank, or needs mending.")
}

fn add_arrival(tab: BrowserTab, goods: Str) {
  tab.click("Add arrival")
  tab.type("Goods", goods)
  tab.type("Cartons", "10")
  tab.type("Cartons on a full pallet", "10")
  tab.click("Save arrival")
}
