// Compares invoices, previews and refusals with the slow warehouse's.
import ./account { Account }
import ./acts { Act, Change, History, account_after, change_for, submit, tariff_of }
import ./calendar { date_of }
import ./entries { Entry }
import ./fixtures { date, month }
import ./invoice { Invoice }
import ./preview { preview_after }
import ./slow_warehouse { Bill, Item, Row, bill_for, in_order, walk }

const months: List<Text> = ["2028-01", "2028-02", "2028-03", "2028-04"]

fn as_bill(invoice: Invoice) -> Bill {
  var rows = List<Row>()
  for line in invoice.lines() {
    item: Item = match line.subject {
      :storage(id) => :storage(id)
      :handling_in => :pallets_in
      :handling_out => :cartons_out
      :service(id) => :service(id)
      :minimum => :top_up
    }

    expect line.is_used()
    for i, charge in line.days {
      if charge.quantity == 0 { continue }
      day = date_of(line.period.first + i)
      rows.push(Row { date: day, item, quantity: charge.quantity, rate: charge.rate.units })
    }
  }

  Bill {
    rows: in_order(rows),
    subtotal: invoice.subtotal().units,
    vat: invoice.vat().units,
    total: invoice.total().units,
  }
}

// The entries stay in the order that they were made, even when one is amended.
fn changed(entries: [Entry], change: Change) -> List<Entry> {
  match change {
    :add(added) => entries + [added]
    :amend(amended) => entries.map(entry => if entry.id == amended.id { amended } else { entry })
    :remove(removed) => entries.filter(entry => entry != removed)
  }
}

fn shares_a_code(entries: [Entry]) -> Bool {
  codes = entries.filter_map(entry => {
    if entry.movement is :arrival(arrival) { some(arrival.lot.upper_ascii()) } else { none }
  })

  codes.any(code => codes.count(other => other == code) > 1)
}

// Tries the act on both, and expects them to agree on whether it can be done.
fn apply(act: Act, edit account: Account, edit entries: List<Entry>) {
  change = change_for(act, entries) else return
  proposed = changed(entries, change)
  is_valid = walk(proposed, account.tariff) is not none and not shares_a_code(proposed)
  expect submit(edit account, change) == is_valid
  if is_valid { entries = proposed }
  expect account.journal.entries.sorted_by(entry => entry.id) == entries
}

test "invoices, previews and refusals agree with the slow warehouse" (history: History) {
  set_time_limit(2m)
  tariff = tariff_of(history.terms)
  var account = Account("Noor", tariff), entries = List<Entry>()
  for act in history.all_acts() { apply(act, edit account, edit entries) }

  for it in months {
    expect as_bill(account.invoice(month(it))) == bill_for(entries, tariff, month(it))
  }

  left_alone = entries.filter(entry => entry.date.month <= 2)
  expect preview_after(account, month("2028-02"), 2).invoices.map(as_bill)
    == months[2..].map(it => bill_for(left_alone, tariff, month(it)))
}

test "nothing that's done later changes an issued invoice" (before: History, after: List<Act>) {
  set_time_limit(2m)
  var account = account_after(before)
  due = account.next_to_issue() else return
  invoice = account.invoice(due)
  expect account.issue(due, date("2029-01-01"))

  account.tariff.handling_in = 99
  for act in after {
    if change_for(act, account.journal.entries) is some(change) { _ = submit(edit account, change) }
  }

  expect account.invoice(due) == invoice
}
