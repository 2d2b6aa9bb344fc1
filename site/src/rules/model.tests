// Compares invoices, previews, issuing, notes and refusals with the slow warehouse's.
import json
import time { YearMonth }
import unicode
import ./account { Account, Party }
import ./acts { Act, Change, Few, History, Offset, Terms, change_for, submit, tariff_of }
import ./books { Books, read_backup }
import ./calendar { date_of }
import ./comparison { comparison_for }
import ./entries { Entry }
import ./fixtures { dock_nine }
import ./invoice { Invoice }
import ./preview { preview_after }
import ./slow_warehouse {
  Bill, Goods, Item, Row, bill_for, goods_in, in_order, walk, with_new_name, written_down,
}
import ./tariff { Tariff }

const months = List.filled_by(4, i => YearMonth { year: 2028, month: i + 1 })

fn as_bill(invoice: Invoice) -> Bill {
  var rows = List<Row>()
  for line in invoice.lines() {
    item: Item = match line.subject {
      :storage(id) => :storage(id)
      :handling_in => :pallets_in
      :handling_out => :cartons_out
      :service(id) => :service(id)
      :minimum => :top_up
    }

    expect line.is_used()
    for i, charge in line.days {
      if charge.quantity == 0 { continue }
      day = date_of(line.period.first + i)
      rows.push(Row { date: day, item, quantity: charge.quantity, rate: charge.rate.units })
    }
  }

  Bill {
    rows: in_order(rows),
    subtotal: invoice.subtotal().units,
    vat: invoice.vat().units,
    total: invoice.total().units,
  }
}

// The entries stay in the order that they were made, even when one is amended.
fn changed(entries: [Entry], change: Change) -> List<Entry> {
  match change {
    :add(added) => entries + [written_down(added, entries)]
    :amend(amended) => entries.map(entry => if entry.id == amended.id {
      written_down(amended, entries)
    } else {
      entry
    })
    :remove(removed) => entries.filter(entry => entry != removed)
  }
}

fn shares_a_code(entries: [Entry]) -> Bool {
  codes = entries.filter_map(entry => {
    if entry.movement is :arrival(arrival) { some(arrival.lot.upper_ascii()) } else { none }
  })

  codes.any(code => codes.count(other => other == code) > 1)
}

// `entries` are those up to the end of its month, which its lines get their names from.
data Paper { invoice: Invoice, entries: List<Entry>, revision: Int, from: Party, to: Party }

fn through(month: YearMonth, entries: [Entry]) -> List<Entry> {
  entries.filter(it => it.date.year_month() <= month).sorted_by(it => it.id)
}

// A credit or debit note, with the month's bill before and after it.
data Slip {
  month: YearMonth,
  billed: Bill,
  right: Bill,
  entries: List<Entry>,
  from: Party,
  to: Party,
}

// `sent` has each issued invoice as it was on the day, with the earliest first.
data Ledger {
  entries: List<Entry> = [],
  tariff: Tariff,
  warehouse: Party = dock_nine,
  trader: Party = Party { name: "Noor", address: "" },
  sent: List<Paper> = [],
  withdrawn: List<Paper> = [],
  slips: List<Slip> = [],
}

fn Ledger.paper(self, invoice: Invoice) -> Paper {
  replaced = @withdrawn.last_where(it => it.invoice.month == invoice.month)
  Paper {
    invoice,
    entries: through(invoice.month, @entries),
    revision: replaced.map(it => it.revision + 1) else 0,
    from: @warehouse,
    to: @trader,
  }
}

fn printed(account: Account, month: YearMonth, warehouse: Party) -> Paper {
  parties = account.parties_for(month, warehouse)
  shown = account.reckoning_as_issued(month)
  Paper {
    invoice: shown.invoice,
    entries: through(month, shown.journal.entries),
    revision: account.revision(month),
    from: parties.from,
    to: parties.to,
  }
}

fn Ledger.is_closed(self, month: YearMonth) -> Bool {
  @sent.any(sent => sent.invoice.month >= month)
}

// What a closed month costs, by the tariff of its invoice, or else of the next one.
fn Ledger.right_bill(self, month: YearMonth) -> Bill {
  paper = @sent.first_where(it => it.invoice.month >= month) else panic("the month is closed")
  bill_for(@entries, paper.invoice.tariff, month)
}

fn Ledger.invoiced(self, month: YearMonth) -> Bill {
  paper = @sent.first_where(it => it.invoice.month == month)
  paper.map(it => as_bill(it.invoice)) else Bill { rows: [], subtotal: 0, vat: 0, total: 0 }
}

fn Ledger.net_total(self, month: YearMonth) -> Int {
  @invoiced(month).total
    + @slips.sum(it => if it.month == month { it.right.total - it.billed.total } else { 0 })
}

fn Ledger.waiting(self) -> List<Slip> {
  months.filter(it => @is_closed(it)).filter_map(month => {
    right = @right_bill(month)
    if right.total == @net_total(month) { return none }
    billed = @slips.last_where(it => it.month == month)?.right else @invoiced(month)
    Slip { month, billed, right, entries: through(month, @entries), from: @warehouse, to: @trader }
  })
}

fn Ledger.allows(self, proposed: [Entry]) -> Bool {
  not shares_a_code(proposed) and walk(proposed, @tariff) is not none
}

// Tries the act on both, and expects them to agree on whether it can be done.
fn apply(act: Act, edit account: Account, edit ledger: Ledger) {
  change = change_for(act, ledger.entries, account.next_id()) else return
  proposed = changed(ledger.entries, change)
  is_valid = ledger.allows(proposed)
  expect submit(edit account, change) == is_valid
  if is_valid { ledger.entries = proposed }
  expect account.journal.entries.sorted_by(entry => entry.id) == ledger.entries
}

fn opened(history: History) -> (Account, Ledger) {
  tariff = tariff_of(history.terms)
  var account = Account("Noor", tariff), ledger = Ledger { tariff }
  for act in history.all_acts() { apply(act, edit account, edit ledger) }
  (account, ledger)
}

test "invoices, previews and refusals agree with the slow warehouse" (history: History) {
  set_time_limit(2m)
  (account, ledger) = opened(history)
  for it in months {
    expect as_bill(account.invoice_as_issued(it)) == bill_for(ledger.entries, ledger.tariff, it)
  }

  left_alone = ledger.entries.filter(entry => entry.date.month <= 2)
  expect preview_after(account, months[1], 2).invoices.map(as_bill)
    == months[2..].map(it => bill_for(left_alone, ledger.tariff, it))
}

type Nth = Int where 0 <= it < 4
type Lateness = Int where -1 <= it <= 3

type Step =
  | act(Act)
  | agree(Terms)
  | rename_goods(of_lot: Nth, to: Goods)
  | rename_trader(Nth, address: Nth)
  | rename_warehouse(Nth, address: Nth)
  | issue(month: Nth, Lateness)
  | issue_next
  | issue_notes(has_reason: Bool)
  | reopen(month: Nth)
  | reload

fn Ledger.due(self) -> YearMonth? {
  months.first_where(month => {
    was_reopened = @withdrawn.any(it => it.invoice.month == month)
    not @is_closed(month)
      and (was_reopened or not bill_for(@entries, @tariff, month).rows.is_empty())
  })
}

fn issue(month: YearMonth, lateness: Lateness, edit account: Account, edit ledger: Ledger) {
  today = month.last_day().plus_days(lateness) else panic("it's in 2028")
  draft = account.invoice_as_issued(month)
  is_valid = ledger.due() == month and lateness >= 0 and ledger.waiting().is_empty()
  expect account.issue(month, today, ledger.warehouse) == is_valid
  if not is_valid { return }

  expect as_bill(draft) == bill_for(ledger.entries, ledger.tariff, month)
  ledger.sent.push(ledger.paper(draft))
}

// It's allowed exactly when every carton would still leave the same lot.
fn rename_goods(nth: Nth, to: Goods, edit account: Account, edit ledger: Ledger) {
  lots = ledger.entries.filter_map(goods_in)
  from = lots.get(nth % max(1, lots.size)) else return
  proposed = with_new_name(ledger.entries, from, to)
  is_valid = walk(proposed, ledger.tariff)?.sources == walk(ledger.entries, ledger.tariff)?.sources

  before = copy account
  account.rename_goods(unicode.name_key(from.spelling), " {to.spelling} ") catch _ {
    expect not is_valid and account == before
    return
  }

  expect is_valid and account.waiting() == before.waiting()
  expect (account == before) == (proposed == ledger.entries)
  expect account.journal.entries.sorted_by(entry => entry.id) == proposed
  for it in months {
    expect account.invoice_as_corrected(it) == before.invoice_as_corrected(it)
  }

  ledger.entries = proposed
}

fn take_step(step: Step, edit account: Account, edit ledger: Ledger) {
  match step {
    :act(act) => apply(act, edit account, edit ledger)
    :agree(terms) => (account.tariff, ledger.tariff) = (tariff_of(terms), tariff_of(terms))
    :rename_goods(nth, to) => rename_goods(nth, to, edit account, edit ledger)
    :rename_trader(name, address) => {
      ledger.trader = Party { name: "Noor {name}", address: "TRN {address}" }
      (account.name, account.address) = (copy ledger.trader.name, copy ledger.trader.address)
    }
    :rename_warehouse(name, address) => ledger.warehouse = Party {
      name: "Dock {name}",
      address: "TRN {address}",
    }
    :issue(nth, lateness) => issue(months[nth], lateness, edit account, edit ledger)
    :issue_next => if ledger.due() is some(due) { issue(due, 0, edit account, edit ledger) }
    :issue_notes(has_reason) => {
      slips = if has_reason { ledger.waiting() } else { [] }
      reason = if has_reason { "Late" } else { " \u{a0}\u{200f}" }
      expect account.issue_notes(reason, months[3].last_day(), ledger.warehouse)
        == not slips.is_empty()
      ledger.slips.append(slips)
    }
    :reopen(nth) => {
      is_latest = ledger.sent.last()?.invoice.month == months[nth]
      after = Ledger { ..ledger, sent: ledger.sent.filter(it => it.invoice.month != months[nth]) }
      is_valid = is_latest and ledger.slips.all(it => after.is_closed(it.month))
      expect account.reopen(months[nth]) == is_valid
      if is_valid and ledger.sent.pop() is some(paper) { ledger.withdrawn.push(paper) }
    }
    :reload => {
      books = Books { warehouse: ledger.warehouse, accounts: [account] }
      loaded = read_backup(json.encode(books))
      expect loaded == books
      account = loaded.accounts[0]
    }
  }
}

fn expect_same_notes(account: Account, ledger: Ledger) {
  expect account.waiting().map(it => (it.month, it.amount.units))
    == ledger.waiting().map(it => (it.month, it.right.total - it.billed.total))
  expect account.notes.map(it => (it.month, it.amount.units, it.parties.from, it.parties.to))
    == ledger.slips.map(it => (it.month, it.right.total - it.billed.total, it.from, it.to))
  for it in months { expect account.net_total(it).units == ledger.net_total(it) }
}

// Each note, whether it's issued or waits, still shows the two bills that it was made from.
fn expect_same_comparisons(account: Account, ledger: Ledger) {
  slips = ledger.slips + ledger.waiting()
  for month in months {
    for i, slip in slips.filter(it => it.month == month) {
      shown = comparison_for(account, month, i + 1)
      expect (as_bill(shown.billed.invoice), as_bill(shown.right.invoice))
        == (slip.billed, slip.right)
      expect through(month, shown.right.journal.entries) == slip.entries
      rows = shown.rows()
      expect rows.sum(row => row.difference()).units == slip.right.subtotal - slip.billed.subtotal
      expect rows.all(row => rows.count(it => it.right.subject == row.billed.subject) == 1)
    }
  }
}

fn play(before: History, after: [Step]) {
  (first_account, first_ledger) = opened(before)
  var account = first_account, ledger = first_ledger
  for step in [Step.issue_next] + after {
    take_step(step, edit account, edit ledger)
    expect account.issued.map(it => printed(account, it.month, ledger.warehouse)) == ledger.sent
    expect_same_notes(account, ledger)
  }

  expect_same_comparisons(account, ledger)

  // A month that has been reopened takes today's tariff and names, like any other that's open.
  for it in months.filter(it => not ledger.is_closed(it)) {
    expect as_bill(account.invoice_as_issued(it)) == bill_for(ledger.entries, ledger.tariff, it)
    expect printed(account, it, ledger.warehouse) == ledger.paper(account.invoice_as_issued(it))
  }
}

test "nothing that's done later changes an issued invoice" (before: History, after: List<Step>) {
  set_time_limit(2m)
  play(before, after)
}

// Steps that are drawn freely seldom give a month a second note, so each round makes way for one.
type Rounds = List<(Act, Act, Step)> where it.size <= 6

test "notes keep up with corrections, and never change" (before: History, rounds: Rounds) {
  set_time_limit(2m)
  var steps: List<Step> = [:issue_next]
  for (first, second, step) in rounds {
    steps.extend([Step.act(first), :act(second), :issue_notes(true), step])
  }

  play(before, steps + [Step.reload])
}

// Nor do they often leave a reopened month with nothing in it.
type Moves = List<(Few, Offset?)> where it.size <= 6

test "a reopened month is issued again in its turn, whatever is left in it" (
  before: History,
  reopenings: Nth,
  moves: Moves,
  rounds: Rounds,
) {
  set_time_limit(2m)
  var steps: List<Step> = [:issue_next, :issue_next]
  for nth in reverse 0..3 {
    if nth + reopenings >= 2 { steps.push(:reopen(nth)) }
  }

  for (nth, day) in moves {
    steps.push(:act(if day is some(to) { :redate(nth, to) } else { :remove(nth) }))
  }

  for nth in reverse 0..4 { steps.push(:issue(nth, 0)) }
  for (first, second, step) in rounds {
    steps.extend([Step.issue_next, :act(first), :act(second), :issue_notes(true), step])
  }

  play(History { ..before, acts: [] }, steps + [Step.reload])
}

// Freely drawn histories seldom withdraw from two kinds of goods, which is when joining them
// matters.
type Withdrawals = List<(Offset, Few, Few)> where it.size <= 6
type Renamings = List<(Nth, Goods, Step)> where it.size <= 4

test "a renaming moves no carton, and changes nothing that was issued" (
  before: History,
  withdrawals: Withdrawals,
  renamings: Renamings,
) {
  set_time_limit(2m)
  acts = withdrawals.map(((day, nth, cartons)) => Act.record(day, :take_goods_of(nth, cartons)))
  steps = renamings.flat_map(((nth, to, step)) => [Step.rename_goods(nth, to), step])
  play(History { ..before, acts }, steps + [Step.reload])
}
