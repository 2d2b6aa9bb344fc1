// What the clerk writes down. Everything else is worked out from these.
import json { Json }
import time { Date }
import unicode
import ./calendar { Day }
import ./tariff { FreeDays, Price, Rates }

pub type Count = Int where 1 <= it <= 100_000, "Enter a whole number from 1 to 100,000."

// Goods that came in together, and so share an age.
pub data Arrival {
  lot: Text,
  goods: Text,
  cartons: Count,
  per_pallet: Count,
  free_days: FreeDays,
  own_rates: Rates? = none,  // Without these, the lot follows its trader's tariff.
}

// How the claims compare names. It's only none if making the key would use up the memory.
pub spec fn key_of(name: Str) -> Text? {
  has_key = unicode.name_key(name) returns _
  if has_key { unicode.name_key(name) } else { none }
}

// A lot is named by its arrival's id, so correcting its code doesn't lose its withdrawals.
pub type Source = oldest(goods: Text) | lot(id: Int)

pub data Withdrawal { source: Source, cartons: Count, reference: Text = "" }

pub data Service { name: Text, quantity: Count, price: Price }

pub type Movement = arrival(Arrival) | withdrawal(Withdrawal) | service(Service)

pub data Entry { id: Int, date: Date, movement: Movement } where is_bookable(date)
Entry is Json

// A date outside this century is a slip of the keyboard, such as the year 27.
pub fn is_bookable(date: Date) -> Bool { 2000 <= date.year <= 2099 }

pub fn Entry.day(self) -> Day { @date.day_number() }
