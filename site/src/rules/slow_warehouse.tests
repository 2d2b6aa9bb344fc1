// A slow warehouse that walks through the days and moves one carton at a time between real
// pallets. It's written from README.md, and shares only its plain records with the rules.
import time { Date, YearMonth }
import ./entries { Arrival, Entry, Withdrawal }
import ./fixtures { date }
import ./tariff { Rates, Tariff }

// Spellings on one shelf are the same goods, and those with one look differ at most in their spaces
// and direction marks too. The second café has its accent as a separate mark.
pub table Goods | spelling: Str | shelf: Int | look: Int {
  tea           | "Tea"         | 1          | 1
  loud_tea      | "TEA"         | 1          | 1
  teak          | "Teak"        | 2          | 2
  coffee        | "Café"        | 3          | 3
  loud_coffee   | "CAFE\u{301}" | 3          | 3
  tea_k         | "Tea K"       | 4          | 4
  wide_tea_k    | "TEA  K"      | 5          | 4
  pasted_tea_k  | "tea\u{a0}k"  | 6          | 4
  marked_tea    | "\u{200f}Tea" | 7          | 1
  marked_teak   | "Tea\u{61c}k" | 8          | 2
}

fn spelled(spelling: Str) -> Goods {
  Goods.all.first_where(goods => goods.spelling == spelling) else panic("it isn't stocked")
}

fn shelf_of(spelling: Str) -> Int { spelled(spelling).shelf }

pub fn goods_in(entry: Entry) -> Goods? {
  if entry.movement is :arrival(arrival) { spelled(arrival.goods) } else { none }
}

// What's written down when the clerk types an entry. The entries are in the order that they were
// made.
pub fn written_down(take typed: Entry, entries: [Entry]) -> Entry {
  goods = goods_in(typed) else return typed
  if entries.any(it => it.id == typed.id and goods_in(it) == goods) { return typed }
  others = entries.filter(it => it.id != typed.id).sorted_by(it => it.day()).filter_map(goods_in)
  if others.any(it => it.shelf == goods.shelf) { return typed }
  if others.first_where(it => it.look == goods.look) is some(oldest) {
    if edit typed.movement is :arrival(arrival) { arrival.goods = oldest.spelling }
  }

  typed
}

// The entries once the `from` goods are called `to`.
pub fn with_new_name(entries: [Entry], from: Goods, to: Goods) -> List<Entry> {
  lots = entries.sorted_by(it => it.day()).filter_map(goods_in)
  others = lots.filter(it => it.shelf != from.shelf)
  is_kept = to.shelf == from.shelf or others.any(it => it.shelf == to.shelf)
  name = if is_kept { to } else { others.first_where(it => it.look == to.look) else to }

  var written: List<Entry> = copy entries
  for edit entry in written {
    if edit entry.movement is :arrival(it) {
      if shelf_of(it.goods) == from.shelf { it.goods = name.spelling }
    }

    if edit entry.movement is :withdrawal(it) {
      if it.source is :oldest(goods) and shelf_of(goods) == from.shelf {
        it.source = :oldest(name.spelling)
      }
    }
  }

  written
}

pub type Item = storage(lot: Int) | pallets_in | cartons_out | service(entry: Int) | top_up

// One item on one day. Money is in fils.
pub data Row { date: Date, item: Item, quantity: Int, rate: Int }

pub data Bill { rows: List<Row>, subtotal: Int, vat: Int, total: Int }

// `load` is the cartons on it, and `days` is how many it has been there.
data Pallet { lot: Int, arrival: Arrival, load: Int, days: Int }

fn unload(edit pallets: List<Pallet>, lot: Int, arrival: Arrival) {
  for carton in 0..arrival.cartons {
    if carton % arrival.per_pallet == 0 { pallets.push(Pallet { lot, arrival, load: 0, days: 0 }) }
    pallets[pallets.size - 1].load += 1
  }
}

// Takes a carton from the emptiest pallet of the first matching lot, and returns that lot.
fn take_carton(edit pallets: List<Pallet>, withdrawal: Withdrawal) -> Int? {
  first = pallets.first_where(
    pallet => pallet.load > 0 and match withdrawal.source {
      :oldest(goods) => shelf_of(pallet.arrival.goods) == shelf_of(goods)
      :lot(id) => pallet.lot == id
    }
  ) else return none

  lot = first.lot
  at = pallets.find_last_where(pallet => pallet.lot == lot and pallet.load > 0) else return none
  pallets[at].load -= 1
  lot
}

fn rent(pallet: Pallet, usual: Rates) -> Int {
  if pallet.days <= pallet.arrival.free_days { return 0 }
  var fils = 0
  for step in (pallet.arrival.own_rates else usual).steps {
    if pallet.days >= step.from_age { fils = step.rate.units }
  }

  fils
}

fn tally(edit rows: List<Row>, date: Date, item: Item, rate: Int) {
  if rows.find_last_where(row => (row.date, row.item) == (date, item)) is some(at) {
    rows[at].quantity += 1
  } else {
    rows.push(Row { date, item, quantity: 1, rate })
  }
}

// `sources` has the lot of each carton that left, in turn.
pub data Walked { rows: List<Row>, sources: List<Int> }

// All that's charged from January to April 2028, or none if a picker ever finds no carton to take.
// The entries are in the order that they were made.
pub fn walk(entries: [Entry], tariff: Tariff) -> Walked? {
  var pallets = List<Pallet>(), all_rows = List<Row>(), sources = List<Int>()
  (rate_in, rate_out) = (tariff.handling_in.units, tariff.handling_out.units)
  for today in date("2028-01-01").through(date("2028-04-30")) {
    var rows = List<Row>()
    todays = entries.filter(entry => entry.date == today)
    for entry in todays {
      if entry.movement is :arrival(arrival) { unload(edit pallets, entry.id, arrival) }
    }

    for edit pallet in pallets {
      pallet.days += 1
      tally(edit rows, today, :storage(pallet.lot), rent(pallet, tariff.rates))
      if pallet.days == 1 and rate_in > 0 { tally(edit rows, today, :pallets_in, rate_in) }
    }

    for entry in todays {
      if entry.movement is :service(service) {
        for _ in 0..service.quantity {
          tally(edit rows, today, :service(entry.id), service.price.units)
        }
      }

      :withdrawal(withdrawal) = entry.movement else continue
      for _ in 0..withdrawal.cartons {
        sources.push(try take_carton(edit pallets, withdrawal))
        if rate_out > 0 { tally(edit rows, today, :cartons_out, rate_out) }
      }
    }

    pallets.retain(pallet => pallet.load > 0)
    all_rows.append(rows)
  }

  Walked { rows: all_rows, sources }
}

pub fn bill_for(entries: [Entry], tariff: Tariff, month: YearMonth) -> Bill {
  walked = walk(entries, tariff) else panic("these entries were accepted")
  var rows = walked.rows.filter(row => row.date.month == month.month)
  shortfall = tariff.minimum.units - rows.sum(row => row.quantity * row.rate)
  if shortfall > 0 and not rows.is_empty() {
    rows.push(Row { date: month.last_day(), item: :top_up, quantity: 1, rate: shortfall })
  }

  subtotal = rows.sum(row => row.quantity * row.rate)
  vat = (subtotal * tariff.vat_percent + 50) / 100
  Bill { rows: in_order(rows), subtotal, vat, total: subtotal + vat }
}

pub fn in_order(rows: [Row]) -> List<Row> {
  rows.sorted_by(
    row => (
      row.date.day,
      match row.item {
        :storage(id) | :service(id) => id
        :pallets_in => -1
        :cartons_out => -2
        :top_up => -3
      },
    )
  )
}
