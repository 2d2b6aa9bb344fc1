import test_tabs { css, open_tab }
import ../clerk { add_late_service, choose, issue_notes }

with test_tabs

test "waiting notes show in any month, and hold up only their own trader's invoice" {
  tab = open_tab("/")
  add_late_service(tab, "1", "10")
  tab.click("Next month")
  expect tab.is_visible("1 note waiting, to be issued before the next invoice.")
  expect tab.is_visible("The notes that wait have to be issued first.")
    and not tab.is_visible("Issue invoice")

  choose(tab, "Traders", "Zanzibar Spice Company")
  expect tab.is_visible("Issue invoice") and not tab.is_visible("See the notes")
  tab.click("Notes")
  expect tab.is_visible("No credit or debit notes")
}

test "a blank reason is refused, and any other is kept on the note" {
  tab = open_tab("/")
  add_late_service(tab, "1", "10")
  tab.click("See the notes")
  issue_notes(tab, " \u{a0}")
  expect tab.is_visible("The reason is blank.") and tab.texts(css(".stamp")) == ["Draft"]

  tab.type("Reason", " Missed job ")
  tab.click("Issue")
  expect tab.texts(css(".sheet h2, .stamp, .due strong, .reason span"))
    == ["Debit note", "Issued 1 Mar 2027", "AED 10.50", "Missed job"]
  tab.click("Invoice")
  tab.click("Next month")
  expect tab.is_visible("Issue invoice") and not tab.is_visible("See the notes")
}

test "two tabs can't both issue a note, and neither issues one that it hasn't shown" {
  (first, second) = (open_tab("/"), open_tab("/"))
  add_late_service(first, "1", "10")
  first.click("Issue the notes")
  first.type("Reason", "First")

  is_issued = each(true, false)
  if is_issued { issue_notes(second, "Second") } else { add_late_service(second, "1", "10") }
  first.click("Issue")
  expect first.has_text(css("dialog"), "has changed since")
  second.click("Notes")
  expect second.texts(css(".listed-note > *"))
    == if is_issued {
      ["Debit note 2027-01-001-N1", "10.50", "Issued 1 Mar 2027"]
    } else {
      ["Debit note 2027-01-001-N1", "21.00", "Draft"]
    }
}
