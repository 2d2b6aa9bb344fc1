// Compares the invoices with a slow warehouse that walks through the days and moves one carton at
// a time between real pallets. It shares no code with the rules.
import time { Date }
import ./account { Account }
import ./entries { Arrival, Entry, Movement, Service, Withdrawal }
import ./fixtures { date, month }
import ./preview { preview_after }
import ./tariff { Aed, Rates, Step, Tariff }

type Goods = tea | rice
type Offset = Int where 0 <= it < 70
type Few = Int where 1 <= it <= 12
type Free = Int where 0 <= it <= 40

type Act =
  | arrive(Offset, Goods, cartons: Few, per_pallet: Few, Free)
  | take_oldest(Offset, Goods, Few)
  | take_from(Offset, nth: Few, Few)
  | relabel(Offset, Few)
  | remove(nth: Few)

const odd_tariff = Tariff {
  free_days: 0,
  rates: Rates {
    steps: [
      Step { from_age: 1, rate: 1.10 },
      Step { from_age: 9, rate: 2.03 },
      Step { from_age: 35, rate: 7 },
    ],
  },
  handling_in: 3.01,
  handling_out: 0.17,
  minimum: 40,
  vat_percent: 0,
}

fn day_at(offset: Int) -> Date {
  date("2028-01-20").plus_days(offset) else panic("it's in 2028")
}

// `load` is the cartons on it, and `days` is how many it has been there.
data Pallet { lot: Int, goods: Text, load: Int, days: Int, free_days: Int }

fn unload(edit pallets: List<Pallet>, lot: Int, arrival: Arrival) {
  for carton in 0..arrival.cartons {
    if carton % arrival.per_pallet == 0 {
      pallets.push(Pallet {
        lot,
        goods: arrival.goods,
        load: 0,
        days: 0,
        free_days: arrival.free_days,
      })
    }

    pallets[pallets.size - 1].load += 1
  }
}

// Takes a carton from the emptiest pallet of the first matching lot.
fn take_carton(edit pallets: List<Pallet>, withdrawal: Withdrawal) -> Bool {
  first = pallets.first_where(
    pallet => pallet.load > 0 and match withdrawal.source {
      :oldest(goods) => pallet.goods == goods
      :lot(id) => pallet.lot == id
    }
  ) else return false

  lot = first.lot
  at = pallets.find_last_where(pallet => pallet.lot == lot and pallet.load > 0) else return false
  pallets[at].load -= 1
  true
}

fn rent(pallet: Pallet) -> Aed {
  if pallet.days <= pallet.free_days { return 0 }
  if pallet.days < 9 { 1.10 } else if pallet.days < 35 { 2.03 } else { 7 }
}

// The subtotals from January to April, or none if a picker ever finds no carton to take.
fn walk(entries: [Entry]) -> List<Aed>? {
  var pallets = List<Pallet>(), bills: List<Aed?> = [none, none, none, none]
  for today in date("2028-01-01").through(date("2028-04-30")) {
    var charges = List<Aed>()
    todays = entries.filter(entry => entry.date == today)
    for entry in todays {
      if entry.movement is :arrival(arrival) { unload(edit pallets, entry.id, arrival) }
    }

    for edit pallet in pallets {
      pallet.days += 1
      charges.push(rent(pallet))
      if pallet.days == 1 { charges.push(3.01) }
    }

    for entry in todays {
      if entry.movement is :service(service) { charges.push(service.price * service.quantity) }
      :withdrawal(withdrawal) = entry.movement else continue
      for _ in 0..withdrawal.cartons {
        if not take_carton(edit pallets, withdrawal) { return none }
        charges.push(0.17)
      }
    }

    pallets.retain(pallet => pallet.load > 0)
    for charge in charges {
      bills[today.month - 1] = (bills[today.month - 1] else 0) + charge
    }
  }

  bills.map(bill => if bill is some(earned) { max(earned, 40) } else { 0 })
}

fn entry_for(act: Act, id: Int, earlier: [Entry]) -> Entry? {
  (offset, movement): (Int, Movement) = match act {
    :arrive(offset, goods, cartons, per_pallet, free_days) => (
      offset,
      :arrival(Arrival {
        lot: "L{id}",
        goods: goods.name,
        cartons: cartons * 3,
        per_pallet,
        free_days,
      }),
    )
    :take_oldest(offset, goods, cartons) =>
      (offset, :withdrawal(Withdrawal { source: :oldest(goods.name), cartons }))
    :take_from(offset, nth, cartons) => {
      named = try earlier.get(nth % max(1, earlier.size))
      (offset, :withdrawal(Withdrawal { source: :lot(named.id), cartons }))
    }
    :relabel(offset, quantity) =>
      (offset, :service(Service { name: "Labels", quantity, price: 0.75 }))
    :remove(_) => return none
  }

  Entry { id, date: day_at(offset), movement }
}

// Tries the act on both, and expects them to agree on whether it can be done.
fn apply(act: Act, edit account: Account, edit entries: List<Entry>) {
  var proposed = copy entries, is_accepted = true
  if entry_for(act, account.journal.next_id(), entries) is some(entry) {
    proposed.push(entry)
    account.add(entry.date, entry.movement) catch _ { is_accepted = false }
  } else if act is :remove(nth) and not entries.is_empty() {
    removed = proposed.remove(nth % entries.size)
    account.remove(removed.id) catch _ { is_accepted = false }
  }

  expect is_accepted == (walk(proposed) is not none)
  if is_accepted { entries = proposed }
}

test "invoices, previews and refusals agree with the slow warehouse" (acts: List<Act>) {
  set_time_limit(2m)
  var account = Account("Noor", odd_tariff), entries = List<Entry>()
  for act in acts { apply(act, edit account, edit entries) }

  months = ["2028-01", "2028-02", "2028-03", "2028-04"]
  expect walk(entries) == months.map(it => account.invoice(month(it)).subtotal())

  left_alone = walk(entries.filter(entry => entry.date.month <= 2)) else panic("it was accepted")
  preview = preview_after(account, month("2028-02"), 2)
  expect left_alone[2..] == preview.invoices.map(it => it.subtotal())
}

test "nothing that's done later changes an issued invoice" (before: List<Act>, after: List<Act>) {
  set_time_limit(2m)
  var account = Account("Noor", odd_tariff), entries = List<Entry>()
  for act in before { apply(act, edit account, edit entries) }

  due = account.next_to_issue() else return
  invoice = account.invoice(due)
  expect account.issue(due, date("2029-01-01"))

  account.tariff.handling_in = 99
  for act in after {
    if act is :remove(id) {
      account.remove(id) catch _ {}
    }

    entry = entry_for(act, account.journal.next_id(), entries) else continue
    account.add(entry.date, entry.movement) catch _ {}
  }

  expect account.invoice(due) == invoice
}
