// What a clerk does on the page, for the page's tests to share.
import test_tabs { BrowserTab, css }

pub fn choose(tab: BrowserTab, menu: Str, item: Str) {
  tab.click(menu)
  tab.click(item)
}

pub fn rename_trader(tab: BrowserTab, name: Str, address: Str) {
  choose(tab, "Traders", "Edit name and address…")
  tab.type("Name", name)
  tab.type("Address and tax number", address)
  tab.click("Save")
}

pub fn rename_warehouse(tab: BrowserTab, name: Str) {
  choose(tab, "Books", "Warehouse name and address…")
  tab.type("Name", name)
  tab.click("Save")
}

pub fn backup_of(tab: BrowserTab) -> Text {
  choose(tab, "Books", "Download a backup")
  tab.downloads().last()?.text() else panic("nothing was downloaded")
}

pub fn restore(tab: BrowserTab, contents: Str) {
  tab.add_file("books.json", "application/json", contents.bytes)
  choose(tab, "Books", "Restore a backup…")
  tab.drop_files(css(".drop-zone"), ["books.json"])
}

// Fresh books, whose one trader is on the standard tariff.
pub fn start_afresh(tab: BrowserTab) {
  tab.click("Start your own books")
  tab.type("Your warehouse", "Dock Nine")
  tab.type("Your first trader", "Muscat Marine")
  tab.click("Start")
}

// It's 400 cartons, at 40 a pallet.
pub fn enter_lot(tab: BrowserTab, code: Str, goods: Str, day: Str) {
  tab.click("Add arrival")
  tab.type("Date", day)
  tab.type("Goods", goods)
  tab.type("Cartons", "400")
  tab.type("Cartons on a full pallet", "40")
  tab.type("Lot", code)
  tab.click("Save arrival")
}

pub fn set_first_rate(tab: BrowserTab, rate: Str) {
  tab.click("Tariff")
  tab.type("Rate of step 1", rate)
  tab.click("Save tariff")
}
