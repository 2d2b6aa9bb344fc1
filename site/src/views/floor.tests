import test_tabs { BrowserTab, css, open_tab, wait }

with test_tabs

fn loads(tab: BrowserTab, bay: Int) -> List<Text> {
  pallets = ".bay:nth-child({bay}) .pallet"
  List.filled_by(tab.count(css(pallets)), i => {
    tab.attribute(css("{pallets}:nth-child({i + 1})"), "data-cartons") else "?"
  })
}

test "the floor shows each lot's pallets on the chosen day" {
  tab = open_tab("/")
  expect tab.texts(css(".tally")) == ["30 pallets · AED 122.50 for the day"]
  expect tab.texts(css(".holding")) == [
    "165 cartons · 6.50 a pallet", "230 cartons · 4.00 a pallet", "400 cartons · 2.50 a pallet",
    "250 cartons · 5.00 a pallet", "arrives 18 Feb",
  ]
  expect loads(tab, 1) == ["40", "40", "40", "40", "5", "0", "0", "0", "0"]
  for i, (pallets, band) in [
    (5, "third"), (10, "second"), (10, "first"), (5, "first"), (0, "free"),
  ] {
    bay = css(".bay:nth-child({i + 1}) .pallets")
    expect tab.attribute(bay, "aria-label") == "{pallets} pallets"
    expect tab.attribute(bay, "data-band") == band
  }

  tab.type("Day", "23")
  expect tab.is_visible("On the floor, Tue 23 Feb")
  expect tab.texts(css(".tally")) == ["28 pallets · AED 67.50 for the day"]
  expect tab.texts(css(".holding"))[0] == "all gone"
  expect tab.texts(css(".holding"))[4] == "290 cartons · free"
}

test "the chart stacks a day's pallets by their rate, against the busiest day" {
  tab = open_tab("/")

  // From the 18th to the 22nd, the lots have 5, 5, 10, 5 and 9 pallets.
  expect tab.texts(css(".axis span"))
    == ["1 Feb", "Drag to pick a day · peak of 34 pallets", "28 Feb"]

  // On the 9th, 15 pallets are on the second step, 10 on the first and 5 are free.
  for i, (band, height) in [("second", "44.1"), ("first", "29.4"), ("free", "14.7")] {
    layer = css(".tower:nth-child(9) i:nth-child({i + 1})")
    expect tab.attribute(layer, "data-band") == band
    expect (tab.attribute(layer, "style") else "").contains("height: {height}")
  }
}

test "a day that's picked on a strip is shown on the floor" {
  tab = open_tab("/")
  tab.click(css(".summary", showing: "L-102"))
  tab.click("Thu 4 Feb")
  expect tab.is_visible("On the floor, Thu 4 Feb")
}

test "playing stops at the month's end, or when a day is picked" {
  tab = open_tab("/")
  tab.click("Play the month")
  wait(1m)
  expect tab.is_visible("On the floor, Sun 28 Feb")

  tab.click("Play the month")
  wait(900ms)
  expect tab.is_visible("On the floor, Wed 3 Feb")
  tab.type("Day", "10")
  wait(5s)
  expect tab.is_visible("On the floor, Wed 10 Feb")
}

test "the largest lot is billed in full, though only its last pallets are drawn" {
  tab = open_tab("/")
  tab.click("Add arrival")
  tab.type("Date", "2027-02-15")
  tab.type("Goods", "Saffron")
  tab.type("Cartons", "100000")
  tab.type("Cartons on a full pallet", "1")
  tab.click("Save arrival")
  expect tab.is_visible("700,000 pallet-days × 2.50")
  expect tab.texts(css(".more")) == ["99,960 +"] and tab.count(css(".more ~ .pallet")) == 40

  // A strip of such long numbers shows just the chosen day's.
  tab.click(css(".summary", showing: "Saffron"))
  expect tab.texts(css(".count")) == ["100000"]
}
