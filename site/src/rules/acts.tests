// What a clerk might do from 20 January to 29 March 2028, for tests to draw at random. The numbers
// are small, so that acts run into one another.
import time { Date }
import ./account { Account }
import ./entries { Arrival, Entry, Movement, Service, Withdrawal }
import ./fixtures { date }
import ./slow_warehouse { Goods }
import ./tariff { Aed, Rates, Step, Tariff }

pub type Offset = Int where 0 <= it < 70
pub type Few = Int where 1 <= it <= 12
pub type Days = Int where 0 <= it <= 40
pub type Fils = Int where 0 <= it <= 999
pub type Vat = Int where 0 <= it <= 100

pub data Ladder { first: Fils, rises: List<(Days, Fils)> } where rises.size <= 3

pub data Terms { ladder: Ladder, handling_in: Fils, handling_out: Fils, minimum: Fils, vat: Vat }

pub data Delivery { goods: Goods, cartons: Few, per_pallet: Few, free_days: Days, own: Ladder? }

// `nth` counts around the entries that there are.
pub type Move =
  | arrive(Delivery)
  | arrive_with_code_of(nth: Few, Delivery)
  | take_oldest(Goods, Few)
  | take_goods_of(nth: Few, Few)
  | take_from(nth: Few, Few)
  | take_all_from(nth: Few)
  | relabel(Few, Fils)

pub type Act =
  | record(Offset, Move)
  | record_on_day_of(nth: Few, Move)
  | rewrite(nth: Few, Move)
  | redate(nth: Few, Offset)
  | remove(nth: Few)

pub fn day_at(offset: Int) -> Date {
  date("2028-01-20").plus_days(offset) else panic("it's in 2028")
}

fn rates_of(ladder: Ladder) -> Rates {
  var steps: List<Step> = [Step { from_age: 1, rate: Aed.units(ladder.first) }]
  for (days, fils) in ladder.rises {
    last = steps[steps.size - 1]
    steps.push(Step { from_age: last.from_age + days + 1, rate: last.rate + Aed.units(fils + 1) })
  }

  Rates { steps }
}

pub fn tariff_of(terms: Terms) -> Tariff {
  Tariff {
    free_days: 0,
    rates: rates_of(terms.ladder),
    handling_in: Aed.units(terms.handling_in),
    handling_out: Aed.units(terms.handling_out),
    minimum: Aed.units(terms.minimum * 31),
    vat_percent: terms.vat,
  }
}

fn nth_of(entries: [Entry], nth: Int) -> Entry? { entries.get(nth % max(1, entries.size)) }

fn nth_arrival(entries: [Entry], nth: Int) -> (Int, Arrival)? {
  entry = try nth_of(entries.filter(it => it.movement is :arrival(_)), nth)
  :arrival(arrival) = entry.movement else return none
  (entry.id, arrival)
}

fn arrival_of(delivery: Delivery, code: Str) -> Movement {
  :arrival(Arrival {
    lot: code,
    goods: delivery.goods.spelling,
    cartons: delivery.cartons * 3,
    per_pallet: delivery.per_pallet,
    free_days: delivery.free_days,
    own_rates: delivery.own.map(ladder => rates_of(ladder)),
  })
}

fn movement_of(move: Move, id: Int, entries: [Entry]) -> Movement? {
  match move {
    :arrive(delivery) => arrival_of(delivery, "L{id}")
    :arrive_with_code_of(nth, delivery) =>
      arrival_of(delivery, (try nth_arrival(entries, nth)).1.lot.lower_ascii())
    :take_oldest(goods, cartons) =>
      :withdrawal(Withdrawal { source: :oldest(goods.spelling), cartons })
    :take_goods_of(nth, cartons) =>
      :withdrawal(Withdrawal { source: :oldest((try nth_arrival(entries, nth)).1.goods), cartons })
    :take_from(nth, cartons) =>
      :withdrawal(Withdrawal { source: :lot((try nth_of(entries, nth)).id), cartons })
    :take_all_from(nth) => {
      (lot, arrival) = try nth_arrival(entries, nth)
      :withdrawal(Withdrawal { source: :lot(lot), cartons: arrival.cartons })
    }
    :relabel(quantity, fils) =>
      :service(Service { name: "Labels", quantity, price: Aed.units(fils) })
  }
}

pub type Change = add(Entry) | amend(Entry) | remove(Entry)

// It's none if the act needs an entry that isn't there. `id` is for an entry that it adds.
pub fn change_for(act: Act, entries: [Entry], id: Int) -> Change? {
  match act {
    :record(offset, move) =>
      :add(Entry { id, date: day_at(offset), movement: try movement_of(move, id, entries) })
    :record_on_day_of(nth, move) =>
      :add(Entry { ..(try nth_of(entries, nth)), id, movement: try movement_of(move, id, entries) })
    :rewrite(nth, move) => {
      was = try nth_of(entries, nth)
      :amend(Entry { ..was, movement: try movement_of(move, was.id, entries) })
    }
    :redate(nth, offset) => :amend(Entry { ..(try nth_of(entries, nth)), date: day_at(offset) })
    :remove(nth) => :remove(try nth_of(entries, nth))
  }
}

// Returns whether the account accepted it.
pub fn submit(edit account: Account, change: Change) -> Bool {
  match change {
    :add(entry) => account.add(entry.date, entry.movement) catch _ { return false }
    :amend(entry) => account.amend(entry) catch _ { return false }
    :remove(entry) => account.remove(entry.id) catch _ { return false }
  }

  true
}

// A history starts with some stock, or most of its withdrawals would be refused.
pub data History { terms: Terms, opening: List<(Days, Delivery)>, acts: List<Act> }
  where opening.size <= 4

pub fn History.all_acts(self) -> List<Act> {
  @opening.map(((offset, delivery)) => Act.record(offset, :arrive(delivery))) + @acts
}

pub fn account_after(history: History) -> Account {
  var account = Account("Noor", tariff_of(history.terms))
  for act in history.all_acts() {
    if change_for(act, account.journal.entries, account.next_id()) is some(change) {
      _ = submit(edit account, change)
    }
  }

  account
}
