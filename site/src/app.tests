import test_tabs { css, open_tab }
import ./clerk { add_late_service }

with test_tabs

test "keys open the forms, turn the month and undo" {
  tab = open_tab("/")
  for (key, title) in [
    ("a", "New arrival"), ("w", "New withdrawal"), ("s", "New service"),
    ("?", "Keyboard shortcuts"),
  ] {
    tab.press(key)
    expect tab.texts(css("dialog h2")) == [title]
    tab.press("escape")
  }

  tab.click("Issue invoice")
  tab.press("]")
  expect tab.texts(css(".month-picker strong")) == ["March 2027"]
  tab.press("ctrl+z")
  tab.click("Go ahead")
  expect tab.texts(css(".month-picker strong")) == ["February 2027"]
  expect tab.texts(css(".stamp")) == ["Draft"]
}

test "a shortcut's letter isn't typed into the form that it opens" {
  tab = open_tab("/")
  tab.press("a")
  expect tab.is_focused("Goods") and tab.value("Goods") == ""
}

test "typing in the search box or a menu isn't a shortcut" {
  tab = open_tab("/")
  tab.click("Movements")
  tab.press_in("Search", "a")
  tab.click("Books")
  tab.press("s")
  expect tab.count(css("dialog")) == 0
}

test "every tab and the longest form fit a phone" {
  tab = open_tab("/")
  tab.resize(360, 740)
  tab.click(css(".summary", showing: "Handling out"))
  for it in Tab.all {
    tab.click(it.label)
    expect not tab.overflows_horizontally(css("html"))
  }

  // The sample has no notes of its own.
  add_late_service(tab, "1", "10")
  tab.click("Notes")
  expect tab.is_visible(css(".differences")) and not tab.overflows_horizontally(css("html"))

  tab.click("Tariff")
  expect not tab.overflows_horizontally(css("dialog"))
}

test "clicking and typing at random never breaks the page" {
  set_time_limit(3m)
  open_tab("/").run_random_steps(150)
}
