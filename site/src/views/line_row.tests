import test_tabs { BrowserTab, css, open_tab }

with test_tabs

fn open_line(tab: BrowserTab, showing: Str) { tab.click(css(".summary", showing: showing)) }

fn story_of(tab: BrowserTab, day: Str) -> List<Text> {
  tab.click(css(".strip input[aria-label='{day}']"))
  tab.texts(css(".story > *"))
}

test "a storage line opens into the pallets that were occupied on each day" {
  tab = open_tab("/")
  open_line(tab, "L-101")
  expect tab.texts(css(".day .date")) == List<Text>.filled_by(28, i => "{i + 1}")
  expect tab.texts(css(".weekend .date")) == ["6", "7", "13", "14", "20", "21", "27", "28"]
  expect tab.texts(css(".count")).filter(it => it != "")
    == List<Text>.filled(7, "9") + List<Text>.filled(15, "5")

  // Day 61 of its stay is the 12th.
  expect tab.attribute(css(".day:nth-child(11) .bar"), "data-band") == "second"
  expect tab.attribute(css(".day:nth-child(12) .bar"), "data-band") == "third"
  expect (tab.attribute(css(".day:nth-child(12) .bar"), "style") else "").contains("height: 55.5")

  open_line(tab, "L-101")
  expect tab.count(css(".day")) == 0
}

test "each day of a strip explains its charge" {
  tab = open_tab("/")
  open_line(tab, "L-101")
  expect story_of(tab, "Sun 7 Feb") == [
    "Sun 7 Feb: 9 pallets × 4.00 = 36.00, day 56 of the stay",
    "One pallet holds 30 of 40 cartons, and counts in full. 185 cartons left. It's the last day for 4 pallets.",
  ]
  expect story_of(tab, "Tue 23 Feb")[0] == "Tue 23 Feb: Every carton has left"
}

test "a lot's first day says what came in, and so does its handling" {
  tab = open_tab("/")
  open_line(tab, "L-104")
  expect story_of(tab, "Mon 8 Feb")[0] == "Mon 8 Feb: Not here yet"
  expect story_of(tab, "Tue 9 Feb") == [
    "Tue 9 Feb: 5 pallets, free day 1 of 3",
    "250 cartons came in. One pallet holds 10 of 60 cartons, and counts in full.",
  ]

  open_line(tab, "L-104")
  open_line(tab, "Handling in")
  expect story_of(tab, "Thu 18 Feb")
    == ["Thu 18 Feb: 9 pallets × 18.00 = 162.00", "Lot L-105, Solar lanterns."]
}

test "free days carry on from the month before" {
  tab = open_tab("/")
  open_line(tab, "L-103")
  expect story_of(tab, "Mon 1 Feb")[0] == "Mon 1 Feb: 10 pallets, free day 7 of 14"
  expect story_of(tab, "Tue 9 Feb")[0] == "Tue 9 Feb: 10 pallets × 2.50 = 25.00, day 15 of the stay"
}

test "handling, a service and the minimum open into days too" {
  tab = open_tab("/")
  open_line(tab, "Handling out")
  expect story_of(tab, "Mon 22 Feb")
    == ["Mon 22 Feb: 240 cartons × 0.60 = 144.00", "165 from L-101, 75 from L-103."]
  open_line(tab, "Handling out")

  open_line(tab, "Relabeling")
  expect story_of(tab, "Thu 11 Feb")[0] == "Thu 11 Feb: 160 units × 1.25 = 200.00"

  tab.click("Previous month")
  tab.click("Previous month")
  open_line(tab, "Top-up")
  expect story_of(tab, "Mon 21 Dec")
    == ["Mon 21 Dec: 246.00 charged so far", "That's AED 504.00 short of the minimum."]
  expect (tab.attribute(css(".day:nth-child(21) .bar"), "style") else "").contains("height: 32.8")
}

test "the 31st becomes the last day of a shorter month" {
  tab = open_tab("/")
  open_line(tab, "L-103")
  tab.click("Previous month")
  _ = story_of(tab, "Sun 31 Jan")
  tab.click("Next month")
  expect tab.has_text(css(".story"), "Sun 28 Feb: 9 pallets × 4.00")
}
