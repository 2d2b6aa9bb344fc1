import test_tabs { css, open_tab, role }
import ../clerk { choose, fill_in_service }

with test_tabs

test "a service is priced before it's saved, and is still there after a reload" {
  tab = open_tab("/")
  tab.type("Day", "16")
  tab.click("Add service")
  expect tab.value("Date") == "2027-02-16"
  tab.type("Service", "Fumigation")
  tab.type("Quantity", "4")
  tab.type("Price each, AED", "25")
  expect tab.texts(css(".effect")) == ["February's total goes from AED 3,613.79 to AED 3,718.79."]

  tab.click("Save service")
  tab.reload()
  expect tab.texts(css(".part")).last() == "4 units × 25.00"
  expect tab.texts(css(".total dd")) == ["AED 3,718.79"]
}

test "a service that was done before brings its price" {
  tab = open_tab("/")
  tab.click("Add service")
  expect tab.value("Date") == "2027-03-01"
  tab.type("Service", "arabic")
  tab.click(role(:option, "Relabeling in Arabic"))
  expect tab.value("Price each, AED") == "1.25"
}

test "a blank name stops the form, and Cancel saves nothing" {
  tab = open_tab("/")
  tab.click("Add service")
  tab.type("Service", "  ")
  tab.type("Quantity", "1")
  tab.type("Price each, AED", "9")
  tab.click("Save service")
  expect tab.is_visible("Something above is still blank, or needs mending.")

  tab.type("Service", "Fumigation")
  tab.type("Date", "2027-01-31")
  tab.click("Cancel")
  expect tab.stored(:unsent, "books") is none
}

test "an entry for today doesn't date the next trader's a month back" {
  tab = open_tab("/")
  fill_in_service(tab, "4", "25")
  tab.click("Save service")
  choose(tab, "Traders", "Zanzibar Spice Company")
  tab.click("Add arrival")
  expect tab.value("Date") == "2027-03-01"
}
