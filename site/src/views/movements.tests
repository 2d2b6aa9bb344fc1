import test_tabs { BrowserTab, css, open_tab }
import ../clerk { fill_in_service }

with test_tabs

fn open_movements() -> BrowserTab {
  tab = open_tab("/")
  tab.click("Movements")
  tab
}

fn column(tab: BrowserTab, number: Int) -> List<Text> {
  tab.texts(css("tbody tr > :nth-child({number})"))
}

test "the newest entries are first, with where they came from and the stock after them" {
  tab = open_movements()
  expect column(tab, 1)[..6]
    == ["27 Feb 2027", "22 Feb 2027", "18 Feb 2027", "17 Feb 2027", "11 Feb 2027", "9 Feb 2027"]
  expect column(tab, 4)[..6] == [
    "70 from L-104 (named lot) · Air freight to Almaty",
    "165 from L-101, 75 from L-103 (oldest first) · Container to Umm Qasr",
    "L-105 · 9 pallets · 7 free days",
    "132 from L-102 (oldest first) · Container to Mombasa",
    "160 × 1.25",
    "L-104 · 5 pallets · 3 free days",
  ]
  expect column(tab, 5)[..3] == ["−70", "−240", "+290"]
  expect column(tab, 6)
    == ["893", "963", "1,203", "913", "1,045", "1,045", "795", "980", "1,080", "680", "350", "480"]
  expect column(tab, 7).count(it => it == "Invoiced") == 4
}

test "editing an entry starts from what it says, and offers its own cartons again" {
  tab = open_movements()
  tab.click("Edit Medjool dates withdrawal of 27 Feb 2027")
  expect tab.value("Cartons") == "70" and tab.value("Reference") == "Air freight to Almaty"
  expect tab.has_text(css("dialog"), "L-104, in 9 Feb (250)")
  tab.type("Cartons", "250")
  tab.click("Save withdrawal")
  expect column(tab, 4)[0] == "250 from L-104 (named lot) · Air freight to Almaty"
  expect column(tab, 6).size == 12
}

test "saving an entry unchanged leaves the invoice alone" {
  tab = open_movements()
  for (name, noun) in [
    ("Medjool dates arrival of 9 Feb", "arrival"),
    ("Relabeling in Arabic service of 11 Feb", "service"),
  ] {
    tab.click("Edit {name} 2027")
    expect tab.texts(css(".effect")) == ["February's total stays at AED 3,613.79."]
    tab.click("Save {noun}")
    expect tab.is_disabled("Undo last change")
  }
}

test "an arrival that has been drawn on can't be removed" {
  tab = open_movements()
  tab.click("Remove Medjool dates arrival of 9 Feb 2027")
  expect tab.has_text(
    css(".toast"),
    "That would leave the withdrawal from lot L-104 on 27 Feb 2027 short by 70 cartons.",
  )
  expect column(tab, 6).size == 12
}

test "a removal can be undone and redone" {
  tab = open_movements()
  tab.click("Remove Solar lanterns arrival of 18 Feb 2027")
  expect column(tab, 6)[0] == "603"
  tab.click("Undo")
  expect column(tab, 6)[0] == "893"
  tab.click("Redo")
  tab.reload()
  tab.click("Movements")
  expect column(tab, 6)[0] == "603"
}

test "a notice's Undo never takes back some other change" {
  tab = open_movements()
  tab.click("Remove Solar lanterns arrival of 18 Feb 2027")
  tab.click("Edit Medjool dates withdrawal of 27 Feb 2027")
  tab.type("Cartons", "71")
  tab.click("Save withdrawal")
  tab.click("Undo")
  expect column(tab, 6)[0] == "602"
}

test "undo can't erase what another tab has done" {
  (first, second) = (open_movements(), open_movements())
  first.click("Remove Solar lanterns arrival of 18 Feb 2027")
  expect first.is_enabled("Undo last change")
  second.click("Remove Medjool dates withdrawal of 27 Feb 2027")
  expect first.is_disabled("Undo last change") and column(first, 6)[0] == "673"
}

// An id is used again once the newest entry has been removed.
test "an edit can't overwrite the entry that another tab has put in its place" {
  (first, second) = (open_movements(), open_movements())
  first.click("Edit Medjool dates withdrawal of 27 Feb 2027")
  first.type("Cartons", "71")

  second.click("Remove Medjool dates withdrawal of 27 Feb 2027")
  fill_in_service(second, "4", "25")
  second.click("Save service")

  first.click("Save withdrawal")
  expect column(second, 3)[0] == "Fumigation"
  expect first.is_visible("This entry has been changed or removed in another tab.")
}
