import test_tabs { BrowserTab, css, open_tab }

with test_tabs

fn start_afresh(tab: BrowserTab) {
  tab.click("Start your own books")
  tab.type("Your warehouse", "Dock Nine")
  tab.type("Your first trader", "Muscat Marine")
  tab.click("Start")
}

fn restore(tab: BrowserTab, contents: Str) {
  tab.add_file("books.json", "application/json", contents.bytes)
  tab.click("Books")
  tab.click("Restore a backup…")
  tab.drop_files(css(".drop-zone"), ["books.json"])
}

fn backup_of(tab: BrowserTab) -> Text {
  tab.click("Books")
  tab.click("Download a backup")
  tab.downloads()[0].text()
}

test "empty books have a sentence on each tab, and a backup brings the old ones back" {
  tab = open_tab("/")
  backup = backup_of(tab)
  start_afresh(tab)
  expect not tab.is_visible("Start your own books")
  expect tab.is_visible("No pallets were here this month.")
  tab.click("Movements")
  expect tab.is_visible("Nothing has moved yet. Start with an arrival.")

  restore(tab, backup)
  tab.reload()
  expect tab.texts(css(".total dd")) == ["AED 3,613.79"]
  expect tab.is_visible("Issue invoice")
}

test "a backup that overdraws its stock is refused" {
  tab = open_tab("/")
  restore(tab, backup_of(tab).replace(`"cartons":132`, `"cartons":231`))
  expect tab.has_text(css("dialog"), "Nothing was changed.")
  expect tab.stored(:local, "books") is none
}

test "saved books that can't be read are reported, and not lost" {
  tab = open_tab("/")
  tab.store(:local, "books", "damaged")
  expect tab.has_text(css(".notice"), "couldn't be read")
  start_afresh(tab)
  expect tab.stored(:local, "books.unread") == "damaged"
}

test "if the browser can't save, the change can still be downloaded" {
  tab = open_tab("/")
  tab.set_storage_full(true)
  start_afresh(tab)
  tab.click("Download the books now")
  expect tab.downloads()[0].text().contains("Muscat Marine")
}
