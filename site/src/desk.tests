import test_tabs { css, open_tab, wait }
import ./clerk { choose, fill_in_service }

with test_tabs

type Picking = slider | strip | saved_entry

// What may come between picking 16 February and opening a form, and the date that it then offers.
table Interlude | offered: Str {
  nothing       | "2027-02-16"
  same_month    | "2027-02-16"
  next_month    | "2027-03-01"
  playing       | "2027-03-01"
  preview_strip | "2027-03-01"
  issuing       | "2027-03-01"
  a_night       | "2027-03-02"
}

test "a form offers today, or a day that was picked today and is still showing and open" {
  tab = open_tab("/")
  match each(Picking.all) {
    :slider => tab.type("Day", "16")
    :strip => {
      tab.click(css(".summary", showing: "L-103"))
      tab.click("Tue 16 Feb")
    }
    :saved_entry => {
      fill_in_service(tab, "4", "25")
      tab.type("Date", "2027-02-16")
      tab.click("Save service")
    }
  }

  interlude = each(Interlude.all)
  match interlude {
    :nothing => {}
    :same_month => choose(tab, "Traders", "Zanzibar Spice Company")
    :next_month => tab.click("Next month")
    :playing => {
      tab.click("Play the month")
      wait(1m)
    }
    :preview_strip => {
      tab.click("Another month")
      tab.click(css(".summary", showing: "L-102"))
      tab.click("Sat 20 Mar")
    }
    :issuing => tab.click("Issue invoice")
    :a_night => wait(24h)
  }

  tab.click("Add withdrawal")
  expect tab.value("Date") == interlude.offered
}
