// Short ways for the rules' tests to write entries.
import time { Date, YearMonth }
import ./account { Account, Party }
import ./entries { Arrival, Count, Entry, Service, Source, Withdrawal }
import ./tariff { FreeDays, Price, standard_tariff }

pub const dock_nine = Party { name: "Dock Nine", address: "Jebel Ali" }

pub fn date(text: Str) -> Date { Date.parse(text) else panic("that's not a date") }

pub fn month(text: Str) -> YearMonth { YearMonth.parse(text) else panic("that's not a month") }

// The lot is called L1, L2 and so on, after its id, and has ten cartons to a pallet.
pub fn arrive(id: Int, day: Str, goods: Str, cartons: Count, free_days: FreeDays = 0) -> Entry {
  arrival = Arrival { lot: "L{id}", goods, cartons, per_pallet: 10, free_days }
  Entry { id, date: date(day), movement: :arrival(arrival) }
}

pub fn withdraw(id: Int, day: Str, source: Source, cartons: Count) -> Entry {
  Entry { id, date: date(day), movement: :withdrawal(Withdrawal { source, cartons }) }
}

pub fn serve(id: Int, day: Str, quantity: Count, price: Price) -> Entry {
  Entry { id, date: date(day), movement: :service(Service { name: "Relabeling", quantity, price }) }
}

pub fn account_with(entries: [Entry]) -> Account {
  var account = Account("Noor", standard_tariff)
  for entry in entries { account.add(entry.date, entry.movement) }
  account
}

// These are the marks that README.md lists, written out apart from the code that ignores them.
pub const direction_marks: List<Text> = [
  "\u{61c}", "\u{200e}", "\u{200f}", "\u{202a}", "\u{202b}", "\u{202c}", "\u{202d}", "\u{202e}",
  "\u{2066}", "\u{2067}", "\u{2068}", "\u{2069}",
]

pub const spaces: List<Text> = [" ", "\u{a0}", "\u{2009}", "\u{200b}", "\u{3000}", "\u{feff}"]
