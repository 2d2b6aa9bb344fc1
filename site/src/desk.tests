import test_tabs { BrowserTab, css, open_tab }

with test_tabs

fn pick(tab: BrowserTab, item: Str) {
  tab.click("Traders")
  tab.click(item)
}

fn fill_in_service(tab: BrowserTab) {
  tab.click("Add service")
  tab.type("Service", "Fumigation")
  tab.type("Quantity", "4")
  tab.type("Price each, AED", "25")
}

test "a notice's Undo doesn't hand the open form to another trader" {
  tab = open_tab("/")
  tab.click("Movements")
  tab.click("Remove Solar lanterns arrival of 18 Feb 2027")
  pick(tab, "Zanzibar Spice Company")
  fill_in_service(tab)
  tab.click("Undo")
  tab.click("Save service")
  expect tab.texts(css("h1")) == ["Zanzibar Spice Company"] and tab.is_visible("Fumigation")

  pick(tab, "Al Noor General Trading")
  expect tab.is_visible("Solar lanterns") and not tab.is_visible("Fumigation")
}

test "a tariff that was left open doesn't put back a price that another tab has changed" {
  (first, second) = (open_tab("/"), open_tab("/"))
  first.click("Tariff")
  first.type("VAT, percent", "0")
  second.click("Tariff")
  second.type("Monthly minimum, AED", "4000")
  second.click("Save tariff")

  first.click("Save tariff")
  expect second.texts(css(".total dd")) == ["AED 4,200.00"]
}

test "a yes to reopening one trader's month doesn't reopen another's" {
  tab = open_tab("/")
  tab.click("Issue invoice")
  pick(tab, "Zanzibar Spice Company")
  tab.click("Issue invoice")
  tab.click("Reopen")

  // Another tab restores a backup from before the second trader came.
  tab.store(:local, "books", saved_text(tab).cut_text(`,{"name":"Zanzibar`).0 + "]}")
  tab.click("Reopen the month")
  expect tab.texts(css("h1")) == ["Al Noor General Trading"]
  expect tab.texts(css(".stamp")) == ["Issued 1 Mar 2027"]
}

fn saved_text(tab: BrowserTab) -> Text { tab.stored(:local, "books") else "" }
