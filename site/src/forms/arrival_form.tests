import test_tabs { BrowserTab, css, open_tab, role }
import ../clerk { enter_lot, restore, start_afresh }

fn start(day: Str) -> BrowserTab {
  tab = open_tab("/")
  tab.click("Add arrival")
  tab.type("Date", day)
  tab.type("Goods", "Saffron")
  tab.type("Cartons", "21")
  tab.type("Cartons on a full pallet", "10")
  tab
}

test "an arrival gets the next code and the usual free days" with test_tabs {
  tab = start("2027-02-20")
  expect (tab.value("Lot"), tab.value("Free days")) == ("L-106", "7")
  expect tab.texts(css(".stacking")) == ["That's 3 pallets, charged from 27 Feb."]

  tab.click("Save arrival")
  expect tab.is_visible("21 pallet-days free") and tab.is_visible("6 pallet-days × 2.50")
  expect tab.is_visible("17 pallets × 18.00")
}

test "an entry is priced in its own month, and saving it turns there" with test_tabs {
  tab = start("2027-04-02")

  // With 20 free days, three pallets pay 2.50 for 9 days, and 18.00 each to come in.
  tab.type("Free days", "20")
  expect tab.texts(css(".effect")) == ["April's total goes from AED 5,040.00 to AED 5,167.58."]
  tab.click("Save arrival")
  expect tab.is_visible("On the floor, Fri 2 Apr")
}

test "a lot's own rates have to rise" with test_tabs {
  tab = start("2027-02-20")
  tab.type("Free days", "0")
  tab.click("This lot has its own rates")
  tab.click("Remove step 3")
  tab.type("Rate of step 1", "10")
  tab.type("First day of step 2", "8")
  tab.click("Save arrival")
  expect tab.is_visible("Each step has to start later and cost more than the one above it.")

  tab.type("Rate of step 2", "12")
  tab.click("Save arrival")
  expect tab.is_visible("21 pallet-days × 10.00") and tab.is_visible("6 pallet-days × 12.00")
}

test "a code that's in use is refused, and so is a count of nothing" with test_tabs {
  tab = start("2027-02-20")
  tab.type("Lot", " l-101 ")
  expect tab.is_visible("There's already a lot L-101. Give this one its own code.")

  tab.type("Lot", "S-1")
  for count in ["0", "-3", "2.5", "100001", ""] {
    tab.type("Cartons on a full pallet", count)
    tab.click("Save arrival")
    expect tab.is_visible("New arrival") and tab.stored(:unsent, "books") is none
  }
}

test "goods that have come before bring their pallet size" with test_tabs {
  tab = start("2027-02-20")
  tab.type("Goods", "fry")
  tab.click(role(:option, "Air fryers"))
  expect tab.value("Cartons on a full pallet") == "24"
}

fn code_after(codes: [Str]) -> Text {
  unused_code(codes.map(lot => {
    Lot(1, 0, Arrival { lot, goods: "Tea", cartons: 1, per_pallet: 1, free_days: 0 })
  }))
}

expect code_after([]) == "L-101"
expect code_after(["A-010", "A-009"]) == "A-011"
expect code_after(["شاي"]) == "شاي1"
expect code_after(["l-2", "L-1"]) == "L-3"
expect code_after(["9223372036854775807", "9223372036854775806"]) == "0000000000000000001"

test "a date that's far off has its year, wherever it's given" with test_tabs {
  tab = start("2027-02-20")
  tab.type("Free days", "365")
  expect tab.texts(css(".stacking")) == ["That's 3 pallets, charged from 20 Feb 2028."]
  tab.click("Save arrival")
  tab.click("Another month")
  expect tab.texts(css(".rise")).last() == "6.50 from 20 Feb 2028"

  tab.click("Add withdrawal")
  tab.type("Date", "2028-02-21")
  tab.type("Goods", "Saffron (21)")
  expect tab.texts(css("dialog option")).last() == "L-106, in 20 Feb 2027 (21)"
}

type Code = Int where 0 <= it <= 5

test "the code that's offered is never one that would be refused" (taken: List<(Bool, Code)>) {
  codes = taken.map(((is_upper, number)) => "{if is_upper { "L" } else { "l" }}-{number}")
  offered = code_after(codes.map(code => code[..]))
  expect not codes.any(code => code.equals_no_case_ascii(offered))
}

test "a stray space doesn't make oldest-first pass over the older lot" with test_tabs {
  set_time_limit(2m)
  tab = open_tab("/")
  start_afresh(tab)
  spelling = each("Ceylon  tea", "Ceylon\u{a0}tea")
  enter_lot(tab, "A", spelling, "2027-01-01")
  enter_lot(tab, "B", "ceylon tea", "2027-02-10")

  tab.click("Add withdrawal")
  tab.type("Date", "2027-02-15")
  expect tab.texts(css("dialog select[required] option")) == ["Choose…", "Ceylon tea (800)"]
  tab.type("Goods", unicode.name_key(spelling))
  tab.type("Cartons", "400")
  expect tab.has_text(css(".effect"), "Takes 400 from A.")
  tab.click("Save withdrawal")
  expect tab.texts(css(".line .amount")) == ["600.00", "300.00", "180.00", "240.00"]
  expect tab.texts(css(".total dd")) == ["AED 1,386.00"]
}

// Version 1 of the page saved those two lots as different goods, and drew on B. Never write it
// again.
const two_teas: [u8] = embed "../rules/golden/two_teas.json"

test "entries that are already saved keep their goods and their draws" with test_tabs {
  set_time_limit(2m)
  tab = open_tab("/")
  older = two_teas.utf8_lossy()
  if each(true, false) { restore(tab, older) } else { tab.store(:unsent, "books", older) }
  tab.click("Next month")
  expect tab.texts(css(".total dd")) == ["AED 1,617.00"]

  for (entry, field, typed, save) in [
    ("ceylon tea arrival of 10 Feb 2027", "Lot", "B2", "Save arrival"),
    ("ceylon tea withdrawal of 15 Feb 2027", "Reference", "Dhow", "Save withdrawal"),
  ] {
    tab.click("Movements")
    tab.click("Edit {entry}")
    tab.type(field, typed)
    tab.click(save)
    expect tab.count(css("dialog")) == 0 and tab.has_text(css("tbody"), "400 from B2")
    tab.click("Invoice")
    expect tab.texts(css(".total dd")) == ["AED 1,617.00"]
  }
}
