// What a clerk does on the page, for the page's tests to share.
import test_tabs { BrowserTab, css, open_tab }
import ./rules/books { Books, read_backup }

pub fn choose(tab: BrowserTab, menu: Str, item: Str) {
  tab.click(menu)
  tab.click(item)
}

pub fn rename_trader(tab: BrowserTab, name: Str, address: Str) {
  choose(tab, "Traders", "Edit name and address…")
  tab.type("Name", name)
  tab.type("Address and tax number", address)
  tab.click("Save")
}

pub fn rename_warehouse(tab: BrowserTab, name: Str) {
  choose(tab, "Books", "Warehouse name and address…")
  tab.type("Name", name)
  tab.click("Save")
}

pub fn saved_text(tab: BrowserTab) -> Text { tab.stored(:unsent, "books") else "" }

pub fn saved_books(tab: BrowserTab) -> Books { read_backup(saved_text(tab)) }

pub fn backup_of(tab: BrowserTab) -> Text {
  choose(tab, "Books", "Download a backup")
  tab.downloads().last()?.text() else panic("nothing was downloaded")
}

pub fn restore(tab: BrowserTab, contents: Str) {
  tab.add_file("books.json", "application/json", contents.bytes)
  choose(tab, "Books", "Restore a backup…")
  tab.drop_files(css(".drop-zone"), ["books.json"])
}

// Fresh books, whose one trader is on the standard tariff.
pub fn start_afresh(tab: BrowserTab) {
  tab.click("Start your own books")
  name_new_books(tab, "Muscat Marine")
}

// Once the sample has been changed, only the menu offers this.
pub fn start_empty_books(tab: BrowserTab, trader: Str) {
  choose(tab, "Books", "Start empty books…")
  name_new_books(tab, trader)
}

fn name_new_books(tab: BrowserTab, trader: Str) {
  tab.type("Your warehouse", "Dock Nine")
  tab.type("Your first trader", trader)
  tab.click("Start")
}

pub fn fill_in_lot(tab: BrowserTab, code: Str, goods: Str, day: Str, cartons: Str) {
  tab.click("Add arrival")
  tab.type("Date", day)
  tab.type("Goods", goods)
  tab.type("Cartons", cartons)
  tab.type("Cartons on a full pallet", "40")
  tab.type("Lot", code)
}

pub fn enter_lot(tab: BrowserTab, code: Str, goods: Str, day: Str, cartons: Str = "400") {
  fill_in_lot(tab, code, goods, day, cartons)
  tab.click("Save arrival")
}

pub fn set_first_rate(tab: BrowserTab, rate: Str) {
  tab.click("Tariff")
  tab.type("Rate of step 1", rate)
  tab.click("Save tariff")
}

// Fresh books, in which lot A of Tea came on 1 January. January is showing.
pub fn with_lot_a(cartons: Str = "400") -> BrowserTab {
  tab = open_tab("/")
  start_afresh(tab)
  enter_lot(tab, "A", "Tea", "2027-01-01", cartons: cartons)
  tab
}

pub fn with_january_issued(cartons: Str = "400") -> BrowserTab {
  tab = with_lot_a(cartons: cartons)
  tab.click("Issue invoice")
  tab
}

// February is showing.
pub fn with_two_months_issued(cartons: Str = "400") -> BrowserTab {
  tab = with_january_issued(cartons: cartons)
  tab.click("Next month")
  tab.click("Issue invoice")
  tab
}

pub fn fill_in_withdrawal(tab: BrowserTab, day: Str, goods: Str, cartons: Str) {
  tab.click("Add withdrawal")
  tab.type("Date", day)
  tab.type("Goods", goods)
  tab.type("Cartons", cartons)
}

pub fn fill_in_service(tab: BrowserTab, quantity: Str, price: Str) {
  tab.click("Add service")
  tab.type("Service", "Fumigation")
  tab.type("Quantity", quantity)
  tab.type("Price each, AED", price)
}

// Edits an entry, and returns what the form said that would do.
pub fn correct(tab: BrowserTab, entry: Str, fields: [(Str, Str)]) -> Text {
  tab.click("Movements")
  tab.click("Edit {entry}")
  for (field, typed) in fields { tab.type(field, typed) }
  effect = tab.texts(css(".effect"))[0]
  tab.click("Save as a correction")
  effect
}

// The month of `day` has to be closed.
pub fn add_late_service(tab: BrowserTab, quantity: Str, price: Str, day: Str = "2027-01-15") {
  fill_in_service(tab, quantity, price)
  tab.type("Date", day)
  tab.click("Save as a correction")
}

pub fn issue_notes(tab: BrowserTab, reason: Str) {
  tab.click("Issue the notes")
  tab.type("Reason", reason)
  tab.click("Issue")
}

// `words` are all that's printed of an invoice or a note.
pub data Reprint { words: List<Text>, csv: Text, csv_name: Text }

pub fn reprint(tab: BrowserTab) -> Reprint {
  tab.click("Download the days as CSV")
  file = tab.downloads().last() else panic("nothing was downloaded")
  words = tab.texts(css(".sheet > :not(.screen-only)"))
  Reprint { words, csv: file.text(), csv_name: file.name }
}

// Each note's kind and number, its amount, and whether it's issued.
pub fn listed(tab: BrowserTab) -> List<Text> {
  tab.click("Notes")
  tab.texts(css(".listed-note > *")).chunks(3).map(it => it.join(" | "))
}

// The months that the tests turn to, in order.
const months: List<Text> = ["December 2026", "January 2027", "February 2027", "March 2027"]

fn place_of(month: Str) -> Int {
  months.find_where(it => it.starts_with(month)) else panic("{month} isn't among the tests' months")
}

pub fn turn_to(tab: BrowserTab, month: Str) {
  turns = place_of(month) - place_of(tab.texts(css(".month-picker strong"))[0])
  for _ in 0..turns.abs() {
    tab.click(if turns > 0 { "Next month" } else { "Previous month" })
  }
}

pub fn open_invoice(tab: BrowserTab, month: Str) {
  tab.click("Invoice")
  turn_to(tab, month)
  expect tab.has_text(css(".reference"), month)
}

pub fn reprint_invoice(tab: BrowserTab, month: Str) -> Reprint {
  open_invoice(tab, month)
  reprint(tab)
}

pub fn top_of_sheet(tab: BrowserTab) -> List<Text> {
  tab.texts(css(".reference, .refers-to, .stamp, .due strong"))
}

pub fn reopen_month(tab: BrowserTab) {
  tab.click("Reopen")
  tab.click("Reopen the month")
}
