// Marks that can't be seen, which pasted Arabic can carry.
import test_tabs { BrowserTab, css, open_tab }
import ../clerk {
  add_late_service, backup_of, choose, enter_lot, fill_in_lot, restore, start_afresh,
}
import ../rules/fixtures { direction_marks, spaces }

with test_tabs

const dates = "تمر مجهول"

test "a direction mark doesn't make oldest-first pass over the older lot" {
  set_time_limit(2m)
  tab = open_tab("/")
  start_afresh(tab)
  enter_lot(tab, "A", dates, "2027-01-01")
  enter_lot(tab, "B", each("\u{200f}{dates}", "\u{202b}{dates}\u{202c}"), "2027-01-10")

  tab.click("Add withdrawal")
  tab.type("Date", "2027-01-20")
  expect tab.texts(css("dialog select[required] option")) == ["Choose…", "{dates} (800)"]
  tab.type("Goods", "{dates} (800)")
  tab.type("Cartons", "400")
  expect tab.has_text(css(".effect"), "Takes 400 from A.")
  tab.click("Save withdrawal")
  expect tab.texts(css(".total dd")) == ["AED 1,365.00"]
}

// An earlier version saved lot B with its mark, and drew on it. Never write it again.
const marked_goods: [u8] = embed "../rules/golden/marked_goods.json"

test "a backup whose goods differ by a mark keeps them apart, with their draws" {
  tab = open_tab("/")
  restore(tab, marked_goods.utf8_lossy())
  expect tab.texts(css(".reference, .total dd"))
    == ["January 2027 · No. 2027-01-001", "AED 1,380.75"]
  tab.click("Movements")
  expect tab.is_visible("400 from B (oldest first)")
}

test "goods can't be renamed to what can't be seen" {
  tab = open_tab("/")
  tab.click("Movements")
  tab.click("Rename goods")
  tab.type("New name", each("\u{200b}", " \u{200f}"))
  tab.click("Save")
  expect tab.is_visible("The name is blank.") and tab.stored(:unsent, "books") is none
}

test "a backup with a name that can't be seen still restores, and its goods can be renamed" {
  tab = open_tab("/")
  restore(tab, backup_of(tab).replace("Solar lanterns", "\u{200b}"))
  tab.click("Movements")
  tab.click("Rename goods")
  tab.type("Goods", "\u{200b}")
  tab.type("New name", "Tea")
  tab.click("Save")
  tab.click("Invoice")
  expect tab.texts(css(".subject strong"))[4] == "Tea"
}

// Every field that has to have a name, a code or a reason.
table Naming    | field: Str          | refusal: Str {
  goods         | "Goods"             | "Something above is still blank, or needs mending."
  lot           | "Lot"               | "Something above is still blank, or needs mending."
  service       | "Service"           | "Something above is still blank, or needs mending."
  new_name      | "New name"          | "The name is blank."
  new_trader    | "Name"              | "The name is blank."
  trader        | "Name"              | "The name is blank."
  warehouse     | "Name"              | "The name is blank."
  first_trader  | "Your first trader" | "Both need a name."
  new_warehouse | "Your warehouse"    | "Both need a name."
  reason        | "Reason"            | "The reason is blank."
}

fn begin(naming: Naming, tab: BrowserTab) {
  match naming {
    :goods | :lot => fill_in_lot(tab, "S", "Saffron", "2027-02-20", "40")
    :service => {
      tab.click("Add service")
      tab.type("Quantity", "1")
      tab.type("Price each, AED", "9")
    }
    :new_name => {
      tab.click("Movements")
      tab.click("Rename goods")
    }
    :new_trader => choose(tab, "Traders", "New trader…")
    :trader => choose(tab, "Traders", "Edit name and address…")
    :warehouse => choose(tab, "Books", "Warehouse name and address…")
    :first_trader | :new_warehouse => {
      tab.click("Start your own books")
      tab.type("Your warehouse", "Dock Nine")
      tab.type("Your first trader", "Muscat Marine")
    }
    :reason => {
      add_late_service(tab, "1", "10")
      tab.click("Issue the notes")
    }
  }
}

test "every form refuses spaces and marks as blank, and takes them with one letter" {
  set_time_limit(3m)
  naming = each(Naming.all)
  tab = open_tab("/")
  begin(naming, tab)
  before = tab.stored(:unsent, "books")
  unseen = (direction_marks[..6] + spaces + direction_marks[6..]).join("")
  for typed in [unseen, "\u{200b}"] {
    tab.type(naming.field, typed)
    tab.press("enter")
    expect tab.texts(css("dialog .danger")) == [naming.refusal]
    expect tab.stored(:unsent, "books") == before
  }

  tab.type(naming.field, "{unseen}ش")
  tab.press("enter")
  expect tab.count(css("dialog")) == 0 and tab.stored(:unsent, "books") != before
}
