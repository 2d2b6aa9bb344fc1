import test_tabs { css, open_tab }
import ../clerk { choose, rename_warehouse }

with test_tabs

test "each trader has their own invoice, and stays open after a reload" {
  tab = open_tab("/")
  choose(tab, "Traders", "Zanzibar Spice Company")
  tab.reload()

  // Storage is 9 days of 3 pallets and 8 days of 2. Then come handling and the shrink-wrapping.
  expect tab.texts(css(".line .amount")) == ["107.50", "54.00", "46.80", "66.00", "475.70"]
  expect tab.texts(css(".reference")) == ["February 2027 · No. 2027-02-002"]
}

test "a new trader starts empty, and undo turns back to the one before" {
  tab = open_tab("/")
  choose(tab, "Traders", "New trader…")
  tab.type("Name", " ")
  tab.click("Save")
  expect tab.is_visible("The name is blank.")

  tab.type("Name", "Muscat Marine")
  tab.click("Save")
  expect tab.texts(css("h1")) == ["Muscat Marine"]
    and tab.is_visible("Nothing to bill for March 2027")
  tab.click("Add withdrawal")
  expect tab.has_text(css("dialog"), "Nothing is here on that day")
  tab.click("Cancel")

  tab.click("Undo last change")
  expect tab.texts(css("h1")) == ["Al Noor General Trading"]
}

test "names and addresses show on the invoice" {
  tab = open_tab("/")
  choose(tab, "Traders", "Edit name and address…")
  tab.type("Address and tax number", "TRN 100200300")
  tab.click("Save")
  rename_warehouse(tab, "Dock Nine")
  expect tab.texts(css(".party strong")) == ["Dock Nine", "Al Noor General Trading"]
  expect tab.texts(css(".party span"))[0].starts_with("Warehouse 14, South Zone")
  expect tab.texts(css(".party span"))[1] == "TRN 100200300"
}

test "a change is made to the trader who's open, whose tariff a new trader then copies" {
  tab = open_tab("/")
  choose(tab, "Traders", "Zanzibar Spice Company")
  tab.click("Tariff")
  tab.type("Monthly minimum, AED", "4000")
  tab.click("Save tariff")
  expect tab.texts(css(".total dd")) == ["AED 4,200.00"]

  choose(tab, "Traders", "New trader…")
  tab.type("Name", "Muscat Marine")
  tab.click("Save")
  tab.click("Tariff")
  expect tab.value("Monthly minimum, AED") == "4000.00"
  tab.click("Cancel")

  choose(tab, "Traders", "Al Noor General Trading")
  expect tab.texts(css(".total dd")) == ["AED 3,613.79"]
}
