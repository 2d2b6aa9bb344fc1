// The books that a first visit opens with. They're dated so that last month is ready to issue.
import time { Date }
import ./rules/account { Account, Party }
import ./rules/books { Books }
import ./rules/calendar { month_after }
import ./rules/entries { Arrival, Count, Movement, Service, Source, Withdrawal }
import ./rules/tariff { FreeDays, Price, Rates, Step, standard_tariff }

data Event { months_ago: Int, day: Int, movement: Movement }

const warehouse = Party {
  name: "Gate Seven Logistics FZE",
  address: "Warehouse 14, South Zone\nJebel Ali Free Zone, Dubai",
}

pub fn sample_books(today: Date) -> Books {
  Books {
    warehouse,
    accounts: [
      played("Al Noor General Trading", "Al Ras, Deira, Dubai", general_trader(), today),
      played("Zanzibar Spice Company", "Stone Town, Zanzibar", spice_trader(), today),
    ],
  }
}

fn general_trader() -> List<Event> {
  cool_room = Rates { steps: [Step { from_age: 1, rate: 5.00 }, Step { from_age: 22, rate: 8.00 }] }
  var dates = Arrival {
    lot: "L-104",
    goods: "Medjool dates",
    cartons: 250,
    per_pallet: 60,
    free_days: 3,
  }

  dates.own_rates = cool_room

  [
    at(3, 14, arrival("L-101", "Ceylon tea", 480, 40, 7)),
    at(2, 6, withdrawal(:oldest("Ceylon tea"), 130, "Dhow to Bosaso")),
    at(2, 10, arrival("L-102", "Air fryers", 330, 24, 7)),
    at(2, 26, arrival("L-103", "Ceylon tea", 400, 40, 14)),
    at(1, 4, withdrawal(:oldest("Air fryers"), 100, "Truck to Muscat")),
    at(1, 7, withdrawal(:oldest("Ceylon tea"), 185, "Dhow to Berbera")),
    at(1, 9, :arrival(dates)),
    at(1, 11, service("Relabeling in Arabic", 160, 1.25)),
    at(1, 17, withdrawal(:oldest("Air fryers"), 132, "Container to Mombasa")),
    at(1, 18, arrival("L-105", "Solar lanterns", 290, 36, 7)),
    at(1, 22, withdrawal(:oldest("Ceylon tea"), 240, "Container to Umm Qasr")),
    at(1, 27, withdrawal(:lot(7), 70, "Air freight to Almaty")),
    at(0, 3, withdrawal(:oldest("Solar lanterns"), 110, "Container to Dar es Salaam")),
  ]
}

// This trader keeps so little that the minimum applies.
fn spice_trader() -> List<Event> {
  [
    at(1, 5, arrival("Z-1", "Cloves", 130, 50, 7)),
    at(1, 15, service("Shrink-wrapping", 3, 22.00)),
    at(1, 20, withdrawal(:oldest("Cloves"), 78, "Courier to Kochi")),
  ]
}

fn played(name: Str, address: Str, events: [Event], today: Date) -> Account {
  var account = Account(name, standard_tariff)
  account.address = address
  for event in events {
    date = month_after(today.year_month(), count: -event.months_ago).first_day().with_day(event.day)
    if date <= today {
      account.add(date, event.movement) catch _ { panic("the sample is wrong") }
    }
  }

  for months_ago in [3, 2] {
    month = month_after(today.year_month(), count: -months_ago)
    _ = account.issue(month, month_after(month).first_day(), warehouse)
  }

  account
}

fn at(months_ago: Int, day: Int, movement: Movement) -> Event {
  Event { months_ago, day, movement }
}

fn arrival(
  lot: Str,
  goods: Str,
  cartons: Count,
  per_pallet: Count,
  free_days: FreeDays,
) -> Movement {
  :arrival(Arrival { lot, goods, cartons, per_pallet, free_days })
}

fn withdrawal(source: Source, cartons: Count, reference: Str) -> Movement {
  :withdrawal(Withdrawal { source, cartons, reference })
}

fn service(name: Str, quantity: Count, price: Price) -> Movement {
  :service(Service { name, quantity, price })
}

test "on any day of a year, the sample has last month ready to issue" {
  today = Date { year: 2028, month: 1, day: 1 }.plus_days(each(0..366)) else panic("it's in 2028")
  last_month = month_after(today.year_month(), count: -1)
  expect sample_books(today).accounts.all(account => account.can_issue(last_month, today))
}
