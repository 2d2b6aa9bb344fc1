// A trader's entries in the order that they happened, with the stock that they leave.
import time { YearMonth }
import unicode
import ./calendar { Day, period_of }
import ./entries { Arrival, Entry, Withdrawal, key_of }
import ./holding { Holding, drawn_on, held_after, holding_of, is_covered, share_of, spare_in }
import ./lot { Lot, Pick }
import ./stock { Order, Shortage, Stock, could_give, due_from, gave_to, is_source }

part proofs/journal

pub type Journal { pub readonly entries: List<Entry>, pub readonly stock: Stock }
  // Every carton that came in has either been withdrawn or is still there.
  claim @stock.left() == @entries.sum(cartons_gained)

  // The stock is just what the plain version in holding.stet leaves, and nothing is overdrawn.
  claim is_in_order(@entries) and is_covered(@entries)
  claim identical(@stock.lots.map(holding_of), held_after(@entries))
  claim have_own_ids(@entries)

pub const max_id = 1_000_000_000

pub spec fn have_own_ids(entries: [Entry]) -> Bool {
  every later, entry in entries {
    entry.id <= max_id and every earlier in 0..later { entries[earlier].id != entry.id }
  }
}

pub spec fn have_own_codes(entries: [Entry]) -> Bool {
  every a in entries {
    every b in entries { a.id == b.id or not share_a_code(a, b) }
  }
}

pub spec fn share_a_code(a: Entry, b: Entry) -> Bool {
  a.movement is :arrival(first)
    and b.movement is :arrival(second)
    and key_of(first.lot) == key_of(second.lot)
}

// Goods can leave on the day that they come, so a day's arrivals go first. Otherwise, a day's
// entries are in the order that they were made.
pub spec fn goes_before(a: Entry, b: Entry) -> Bool {
  if a.day() != b.day() { return a.day() < b.day() }
  (a_is_arrival, b_is_arrival) = (a.movement is :arrival(_), b.movement is :arrival(_))
  if a_is_arrival != b_is_arrival { a_is_arrival } else { a.id < b.id }
}

pub spec fn is_in_order(entries: [Entry]) -> Bool {
  every later in 0..entries.size {
    every earlier in 0..later { not goes_before(entries[later], entries[earlier]) }
  }
}

// Once they're put in order, some withdrawal asks for more than is there.
pub spec fn overdraws(entries: [Entry]) -> Bool {
  any ordered: List<Entry> {
    is_permutation(ordered, entries) and is_in_order(ordered) and not is_covered(ordered)
  }
}

pub fn cartons_gained(entry: Entry) -> Int {
  match entry.movement {
    :arrival(arrival) => arrival.cartons
    :withdrawal(withdrawal) => -withdrawal.cartons
    :service(_) => 0
  }
}

pub fn Journal.empty() -> Journal { Journal { entries: [], stock: Stock() } }

// Plays the entries from the first day, so a backdated one can't use goods that hadn't come yet,
// or leave a later withdrawal short. It fails with the first Shortage.
pub fn Journal.of(take entries: List<Entry>) -> Journal {
  proved require have_own_ids(entries)
  claim fails == overdraws(old entries)
  claim if succeeds { is_permutation(result.entries, old entries) }

  entries.sort_by(
    entry => (entry.day(), if entry.movement is :arrival(_) { 0 } else { 1 }, entry.id)
  )

  prove is_in_order(entries) and is_permutation(entries, old entries)

  var stock = Stock()
  for at, entry in entries {
    invariant stock.left() == entries[..at].sum(cartons_gained)
    invariant identical(stock.lots.map(holding_of), held_after(entries[..at]))
    invariant is_covered(entries[..at])
    invariant every lot in stock.lots { at > 0 and lot.arrived <= entries[at - 1].day() }

    match entry.movement {
      :arrival(arrival) => stock.receive(Lot(entry.id, entry.day(), arrival))
      :withdrawal(withdrawal) => {
        (source, cartons) = (withdrawal.source, withdrawal.cartons)
        order = Order { id: entry.id, day: entry.day(), source, cartons }
        spec before = stock.lots
        proof offers_are_spare(before, order)
        stock.withdraw(order)
        proof withdrawing_is_drawing(before, stock.lots, entry, withdrawal, order)
      }
      :service(_) => {}
    }
  }

  proof there_is_one_order(entries, old entries)
  Journal { entries, stock }
}

// Each arrival is a lot of its own, from its own date, and there are no other lots.
pub proof fn each_arrival_is_a_lot(journal: Journal) {
  claim journal.stock.lots.map(lot => (lot.id, lot.arrived, lot.arrival))
    == journal.entries.flat_map(lots_brought_by)

  lots_follow_arrivals(journal.entries)
}

spec fn lots_brought_by(entry: Entry) -> List<(Int, Day, Arrival)> {
  if entry.movement is :arrival(arrival) { [(entry.id, entry.day(), arrival)] } else { [] }
}

// No carton leaves a lot except on the date of a withdrawal that names that lot or its goods.
pub proof fn each_pick_was_ordered(journal: Journal, at: Int, pick: Pick) {
  require 0 <= at < journal.stock.lots.size and journal.stock.lots[at].picks.has(pick)
  claim any entry in journal.entries { calls_for(entry, pick, holding_of(journal.stock.lots[at])) }

  picks_follow_withdrawals(journal.entries, at, pick)
}

spec fn calls_for(entry: Entry, pick: Pick, from: Holding) -> Bool {
  :withdrawal(withdrawal) = entry.movement else return false
  (pick.withdrawal, pick.day) == (entry.id, entry.day())
    and is_source(withdrawal.source, from.id, from.arrival)
}

// The cartons that leave under a withdrawal's id are as many as it asked for.
pub proof fn each_withdrawal_is_met(journal: Journal, id: Int) {
  claim journal.stock.lots.sum(lot => picked_for(id, lot.picks))
    == journal.entries.sum(entry => asked_by(id, entry))

  withdrawals_are_met(journal.entries, id)
}

spec fn picked_for(id: Int, picks: [Pick]) -> Int {
  picks.sum(pick => if pick.withdrawal == id { pick.cartons } else { 0 })
}

spec fn asked_by(id: Int, entry: Entry) -> Int {
  if entry.id == id and entry.movement is :withdrawal(withdrawal) { withdrawal.cartons } else { 0 }
}

// Whether anything was kept or done in a month. It's much quicker than making the invoice.
pub fn Journal.is_busy_in(self, month: YearMonth) -> Bool {
  period = period_of(month)
  @stock.lots.any(lot => lot.pallets_on(period.first) > 0)
    or @entries.any(entry => period.has(entry.day()))
}

pub fn Journal.entry(self, id: Int) -> read Entry? { @entries.first_where(entry => entry.id == id) }

pub data Share { lot: Text, cartons: Int }

// The lots that a withdrawal came from, with the oldest first.
pub fn Journal.shares_of(self, withdrawal: Int) -> List<Share> {
  @stock.lots.filter_map(lot => {
    pick = try lot.picks.first_where(it => it.withdrawal == withdrawal)
    Share { lot: lot.arrival.lot, cartons: pick.cartons }
  })
}

pub fn Journal.next_id(self) -> Int {
  claim every entry in @entries { entry.id < result }
  claim if @entries.is_empty() {
    result == 1
  } else {
    @entries.any(entry => entry.id == result - 1)
  }

  (@entries.map(entry => entry.id).max() else 0) + 1
}

// Only the entries are saved. Loading plays them again, so it rejects any that overdraw the stock.
pub Journal is StandIn {
  fn stand_in(self) -> List<Entry> { @entries }

  fn from_stand_in(take entries: List<Entry>) -> Journal? {
    if not are_ids_usable(entries) { return none }
    Journal.of(entries) catch Shortage(_) { return none }
  }
}

fn are_ids_usable(entries: [Entry]) -> Bool {
  claim result == have_own_ids(entries)

  var ids = Set<Int>()
  for at, entry in entries {
    invariant every id: Int {
      ids.has(id) == any it in entries[..at] { it.id == id }
    }

    if entry.id > max_id or not ids.add(entry.id) { return false }
  }

  true
}

// A code that two lots share.
pub fn Journal.repeated_code(self) -> Text? {
  claim (result is none) == have_own_codes(@entries)

  var codes = Set<Text>()
  for at, entry in @entries {
    invariant have_own_codes(@entries[..at])
    invariant every code: Text {
      codes.has(code) == any it in @entries[..at] {
        it.movement is :arrival(arrival) and key_of(arrival.lot) == code
      }
    }

    :arrival(arrival) = entry.movement else continue
    if not codes.add(unicode.name_key(arrival.lot)) { return arrival.lot }
  }

  none
}

pub spec fn Journal.entries_through(self, last: Day) -> List<Entry> {
  @entries.filter(entry => entry.day() <= last)
}

pub spec fn agree_through(month: YearMonth, then: Journal, now: Journal) -> Bool {
  last = period_of(month).last
  identical(then.entries_through(last), now.entries_through(last))
}
