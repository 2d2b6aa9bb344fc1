// Renaming goods, as it then shows in Movements, the forms, the papers and a backup.
import csv
import test_tabs { BrowserTab, css, open_tab }
import ../clerk {
  Reprint, backup_of, choose, enter_lot, fill_in_withdrawal, issue_notes, reprint, reprint_invoice,
  restore, start_afresh,
}

with test_tabs

fn with_mistyped_tea() -> BrowserTab {
  tab = open_tab("/")
  start_afresh(tab)
  enter_lot(tab, "A", "Ceylon tae", "2027-02-01")
  enter_lot(tab, "B", "ceylon TAE", "2027-02-10", cartons: "200")
  fill_in_withdrawal(tab, "2027-02-20", "Ceylon tae (600)", "450")
  tab.click("Save withdrawal")
  fill_in_withdrawal(tab, "2027-02-25", "Ceylon tae (150)", "30")
  tab.type("From", "B, in 10 Feb (150)")
  tab.type("Reference", "Ceylon tae for Muscat")
  tab.click("Save withdrawal")
  expect tab.texts(css(".due strong")) == ["AED 1,055.78"]
  tab
}

// Returns what the form then says.
fn fill_in(tab: BrowserTab, goods: Str, name: Str) -> List<Text> {
  tab.click("Movements")
  tab.click("Rename goods")
  tab.type("Goods", goods)
  tab.type("New name", name)
  tab.texts(css("dialog .alert"))
}

fn rename(tab: BrowserTab, goods: Str, name: Str) {
  _ = fill_in(tab, goods, name)
  tab.click("Save")
  expect tab.count(css("dialog")) == 0
}

// What each row of Movements is for, with the newest first.
fn named(tab: BrowserTab) -> List<Text> {
  tab.click("Movements")
  tab.texts(css("tbody tr > :nth-child(3)"))
}

fn lines(tab: BrowserTab) -> List<Text> {
  tab.click("Invoice")
  tab.texts(css(".subject strong, .line .amount")).chunks(2).map(it => it.join(" | "))
}

fn items_in_csv(tab: BrowserTab, lot: Str) -> Set<Text> {
  Set.of(csv.rows(reprint(tab).csv, ',').filter(row => row[2] == lot).map(row => row[1]))
}

const first_spellings: List<Text> = ["ceylon TAE", "Ceylon tae", "ceylon TAE", "Ceylon tae"]

fn expect_mended(tab: BrowserTab) {
  expect named(tab) == List.filled(4, Text("Ceylon tea"))
  expect tab.texts(css("tbody tr > :nth-child(4)")) == [
    "30 from B (named lot) · Ceylon tae for Muscat",
    "400 from A, 50 from B (oldest first)",
    "B · 5 pallets · 7 free days",
    "A · 10 pallets · 7 free days",
  ]
  expect lines(tab)[..2] == ["Ceylon tea | 325.00", "Ceylon tea | 122.50"]
  expect tab.texts(css(".due strong")) == ["AED 1,055.78"]
  for lot in ["A", "B"] {
    expect items_in_csv(tab, lot) == Set.of([Text("Ceylon tea")])
  }

  expect tab.texts(css(".bay .name")) == ["A Ceylon tea", "B Ceylon tea"]
  tab.click("Another month")
  expect tab.texts(css(".subject strong, .line .amount"))[..2] == ["Ceylon tea", "322.50"]
  expect not tab.screen().lower_ascii().contains("tae")
}

test "every lot and withdrawal takes the new name, and the forms offer no other" {
  tab = with_mistyped_tea()
  expect fill_in(tab, "Ceylon tae", " Ceylon tea ") == ["This covers 2 lots and 2 withdrawals."]
  expect tab.texts(css("dialog option")) == ["Ceylon tae"]
  tab.click("Save")
  expect_mended(tab)

  fill_in_withdrawal(tab, "2027-03-01", "Ceylon tea (120)", "121")
  expect tab.texts(css("dialog select[required] option")) == ["Choose…", "Ceylon tea (120)"]
  expect tab.is_visible("On 1 Mar 2027 you can take only 120 cartons from Ceylon tea.")
  tab.type("Cartons", "120")
  tab.click("Save withdrawal")
  expect named(tab).size == 5

  tab.click("Add arrival")
  tab.type("Goods", "ceylon")
  expect tab.texts(css("[role=option]")) == ["Ceylon tea"]
}

test "a renaming is one step to undo, and outlasts a reload and a backup" {
  set_time_limit(2m)
  tab = with_mistyped_tea()
  rename(tab, "Ceylon tae", " Ceylon tea ")
  tab.click("Undo last change")
  expect named(tab) == first_spellings
  tab.click("Redo")
  expect_mended(tab)
  tab.reload()
  expect_mended(tab)

  other = open_tab("/", browser: "another")
  restore(other, backup_of(tab))
  expect_mended(other)
}

test "a blank name is refused, new capitals aren't, and the same name again is no step" {
  tab = with_mistyped_tea()
  expect fill_in(tab, "Ceylon tae", "   ") == ["The name is blank."]
  tab.click("Save")
  tab.click("Cancel")
  expect named(tab) == first_spellings

  rename(tab, "Ceylon tae", "CEYLON TAE")
  expect named(tab) == List.filled(4, Text("CEYLON TAE"))
  rename(tab, "CEYLON TAE", "CEYLON TAE")
  tab.click("Undo last change")
  expect named(tab) == first_spellings
}

test "goods that have all left can be renamed, and a service of that name is left alone" {
  tab = with_mistyped_tea()
  enter_lot(tab, "C", "Rise", "2027-02-02", cartons: "40")
  fill_in_withdrawal(tab, "2027-02-12", "Rise (40)", "40")
  tab.click("Save withdrawal")
  tab.click("Add service")
  for (field, typed) in [
    ("Service", "Rise"), ("Date", "2027-02-12"), ("Quantity", "1"), ("Price each, AED", "10"),
  ] {
    tab.type(field, typed)
  }

  tab.click("Save service")
  expect tab.texts(css(".due strong")) == ["AED 1,120.88"]

  expect fill_in(tab, "Rise", "Rice") == ["This covers 1 lot and 1 withdrawal."]
  tab.click("Save")
  expect lines(tab) == [
    "Ceylon tae | 325.00", "Rice | 10.00", "ceylon TAE | 122.50",
    "Handling in | 288.00", "Handling out | 312.00", "Rise | 10.00",
  ]
  expect tab.texts(css(".due strong")) == ["AED 1,120.88"]
}

test "a trader needs a lot to rename, and another trader's goods are left alone" {
  tab = with_mistyped_tea()
  choose(tab, "Traders", "New trader…")
  tab.type("Name", "Sohar Stores")
  tab.click("Save")
  expect named(tab).all(it => it.is_empty()) and not tab.is_visible("Rename goods")
  enter_lot(tab, "A", "Ceylon tae", "2027-02-01")
  expect tab.is_visible("Rename goods")

  choose(tab, "Traders", "Muscat Marine")
  rename(tab, "Ceylon tae", "Ceylon tea")
  expect named(tab) == List.filled(4, Text("Ceylon tea"))
  choose(tab, "Traders", "Sohar Stores")
  expect named(tab) == ["Ceylon tae"]
}

test "goods can be given an Arabic name on a phone, and keep their own terms" {
  tab = open_tab("/")
  tab.resize(360, 740)
  tab.click("Movements")
  expect tab.is_visible("Rename goods") and not tab.overflows_horizontally(css("html"))
  expect fill_in(tab, "Medjool dates", "تمر مجهول") == ["This covers 1 lot and 1 withdrawal."]
  box = tab.bounding_box(css("dialog"))
  expect box.x >= 0 and box.x + box.width <= 360 and not tab.overflows_horizontally(css("dialog"))
  tab.click("Save")

  expect tab.is_visible("L-104 · 5 pallets · 3 free days")
  expect lines(tab)[3] == "تمر مجهول | 415.00"
  expect tab.is_visible("L-104 · in 9 Feb 2027 · own rates")
  expect tab.texts(css(".due strong")) == ["AED 3,613.79"]
  expect items_in_csv(tab, "L-104") == Set.of([Text("تمر مجهول")])
}

fn january_and_its_note(tab: BrowserTab) -> List<Reprint> {
  invoice = reprint_invoice(tab, "January")
  tab.click("Notes")
  [invoice, reprint(tab)]
}

test "an issued invoice and note keep the old name, and no note or question comes of it" {
  set_time_limit(2m)
  tab = open_tab("/")
  fill_in_withdrawal(tab, "2027-01-20", "Ceylon tea (350)", "40")
  tab.click("Save as a correction")
  issue_notes(tab, "Late delivery note")
  sent = january_and_its_note(tab)
  expect sent.all(paper => paper.csv.contains("Ceylon tea"))

  expect fill_in(tab, "Ceylon tea", "Black tea") == [
    "This covers 2 lots and 4 withdrawals. Issued invoices and notes keep the name that they were sent with.",
  ]
  tab.click("Save")
  expect named(tab).count(it => it == "Black tea") == 6 and not tab.is_visible("See the notes")
  expect january_and_its_note(tab) == sent
  tab.click("Undo last change")
  expect named(tab).count(it => it == "Ceylon tea") == 6
  tab.click("Redo")

  other = open_tab("/", browser: "another")
  restore(other, backup_of(tab))
  expect lines(other)[0].starts_with("Black tea") and other.is_visible("Issue invoice")
  expect january_and_its_note(other) == sent
  other.click("Invoice")
  expect other.texts(css(".bay .name"))[0] == "L-101 Black tea"
}

test "goods join others of the new name, unless a withdrawal would then change its lots" {
  set_time_limit(2m)
  tab = with_mistyped_tea()
  is_newest = each(true, false)
  enter_lot(tab, "C", "Ceylon tea", if is_newest { "2027-02-11" } else { "2027-02-09" })
  said = fill_in(tab, "Ceylon tae", each("Ceylon tea", "Ceylon  tea"))
  tab.click("Save")

  if is_newest {
    expect said == [
      "This covers 2 lots and 2 withdrawals. These goods will join those already called Ceylon tea. Each withdrawal keeps its lots.",
    ]
    tab.click("Rename goods")
    expect tab.texts(css("dialog option")) == ["Ceylon tea"]
  } else {
    expect said == [
      "These goods would join those already called Ceylon tea, and oldest first would draw on both. That would take a withdrawal on 20 Feb 2027 from other lots. Choose another name, or first edit the withdrawals to name their lots.",
    ]
  }

  tab.click("Cancel")
  expect named(tab).count(it => it == "Ceylon tea") == if is_newest { 5 } else { 1 }
  expect tab.is_visible("400 from A, 50 from B (oldest first)")
}

test "a renaming that would leave a named lot short says which" {
  tab = with_mistyped_tea()
  enter_lot(tab, "C", "Rice", "2027-01-20", cartons: "40")
  fill_in_withdrawal(tab, "2027-02-26", "Rice (40)", "5")
  tab.type("From", "C, in 20 Jan (40)")
  tab.click("Save withdrawal")
  expect fill_in(tab, "Rice", "Ceylon tae")[0]
    .contains("That would leave the withdrawal from lot C on 26 Feb 2027 short by 5 cartons.")
}

test "the sample is still untouched after goods are given the name that they have" {
  tab = open_tab("/")
  rename(tab, "Ceylon tea", "Ceylon tea ")
  expect tab.is_visible("Start your own books") and tab.is_disabled("Undo last change")
  expect tab.is_visible("The goods already have that name.")
}

type Meanwhile = rename_them | change_their_capitals | add_a_lot | rename_others

test "Rename goods doesn't write over what another tab has done to those goods" {
  set_time_limit(2m)
  (first, second) = (open_tab("/"), open_tab("/"))
  _ = fill_in(first, "Air fryers", "Fryers")
  meanwhile = each(Meanwhile.all)
  match meanwhile {
    :rename_them => rename(second, "Air fryers", "Ovens")
    :change_their_capitals => rename(second, "Air fryers", "AIR FRYERS")
    :add_a_lot => enter_lot(second, "Z", "Air fryers", "2027-02-27")
    :rename_others => rename(second, "Ceylon tea", "Tea")
  }

  before = named(second)
  first.click("Save")
  expect first.count(css("dialog .alert.danger")) == if meanwhile == :rename_others { 0 } else { 1 }
  expect named(second) == before.map(it => if meanwhile == :rename_others and it == "Air fryers" {
    Text("Fryers")
  } else {
    copy it
  })
}

test "a long name is taken whole, and the form still fits a phone" {
  tab = open_tab("/")
  tab.resize(360, 740)
  long = "x".repeat(120)
  rename(tab, "Ceylon tea", long)
  expect named(tab).count(it => it == long) == 5
  expect fill_in(tab, "Air fryers", long)[0].contains(long)
  expect not tab.overflows_horizontally(css("dialog"))
}
