// One trader's business with the warehouse. Issuing an invoice closes its month to changes.
import json { Json }
import time { Date, YearMonth }
import unicode
import ./calendar { month_after }
import ./entries { Entry, Movement, is_bookable }
import ./invoice { Invoice, invoice_for }
import ./journal { Journal, are_told_apart, max_id, share_a_code }
import ./stock { Shortage }
import ./tariff { Tariff }

// An issued invoice keeps the tariff that it was priced by.
pub data Issued { month: YearMonth, on: Date, tariff: Tariff } where is_bookable(month.first_day())

pub type Account {
  pub name: Text,
  pub address: Text = "",
  pub tariff: Tariff,
  pub readonly journal: Journal,
  pub readonly issued: List<Issued>,
}
  // Each issued month is later than the last, so none is issued twice.
  claim every i in 1..@issued.size { @issued[i - 1].month < @issued[i].month }

pub Account is Json

pub type Refusal =
  | short(Shortage)
  | month_closed(through: YearMonth)
  | lot_code_taken(Text)
  | entry_gone
  | out_of_ids

pub fn Account.new(name: Str, tariff: Tariff) -> Account {
  Account { name, tariff, journal: Journal.empty(), issued: [] }
}

pub fn Account.closed_through(self) -> YearMonth? { @issued.last()?.month }

pub fn Account.is_closed(self, month: YearMonth) -> Bool {
  @closed_through() is some(latest) and month <= latest
}

pub fn Account.add(edit self, date: Date, movement: Movement) {
  @rewrite(@journal.next_id(), Entry { id: @journal.next_id(), date, movement })
}

pub fn Account.amend(edit self, take entry: Entry) {
  if @journal.entry(entry.id) is none { fail Refusal.entry_gone }
  @rewrite(entry.id, entry)
}

pub fn Account.remove(edit self, id: Int) { @rewrite(id, none) }

// Every change to the entries comes through here.
fn Account.rewrite(edit self, id: Int, replacement: Entry?) {
  proved require if replacement is some(entry) { entry.id == id }
  claim if fails { identical(self, old self) }
  claim @issued == old @issued

  // A closed month neither loses an entry nor gains one.
  claim every entry in old @journal.entries {
    if @is_closed(entry.date.year_month()) { @journal.entries.has(entry) }
  }

  claim every entry in @journal.entries {
    if @is_closed(entry.date.year_month()) { (old @journal.entries).has(entry) }
  }

  var entries = @journal.entries.filter(entry => entry.id != id)
  prove are_told_apart(entries)
  for entry in @journal.entries {
    if entry.id == id { @require_open(entry.date) }
  }

  if replacement is some(entry) {
    @require_open(entry.date)
    if id > max_id { fail Refusal.out_of_ids }
    require_new_code(entries, entry)
    entries.push(entry)
  }

  @journal = Journal.of(entries) catch shortage { fail Refusal.short(shortage) }
}

fn Account.require_open(self, date: Date) {
  if @closed_through() is some(latest) and date.year_month() <= latest {
    fail Refusal.month_closed(latest)
  }
}

fn require_new_code(entries: [Entry], added: Entry) {
  claim fails == any entry in entries { share_a_code(entry, added) }

  :arrival(arrival) = added.movement else return
  key = unicode.name_key(arrival.lot)
  for entry in entries {
    if entry.movement is :arrival(other) and unicode.name_key(other.lot) == key {
      fail Refusal.lot_code_taken(other.lot)
    }
  }
}

pub fn Account.issue_of(self, month: YearMonth) -> read Issued? {
  @issued.first_where(issued => issued.month == month)
}

pub fn Account.tariff_for(self, month: YearMonth) -> Tariff {
  @issue_of(month)?.tariff else @tariff
}

pub fn Account.invoice(self, month: YearMonth) -> Invoice {
  invoice_for(@journal, @tariff_for(month), month)
}

// The earliest open month that has anything to bill.
pub fn Account.next_to_issue(self) -> YearMonth? {
  if @closed_through() is some(latest) and not @invoice(month_after(latest)).is_empty() {
    return month_after(latest)
  }

  first_open = try @journal.entries.first_where(entry => not @is_closed(entry.date.year_month()))
  first_open.date.year_month()
}

// Months are issued in order, each once it has reached its last day.
pub fn Account.can_issue(self, month: YearMonth, today: Date) -> Bool {
  not @is_closed(month)
    and @next_to_issue() == month
    and month.last_day() <= today
    and is_bookable(month.first_day())
}

pub fn Account.issue(edit self, month: YearMonth, today: Date) -> Bool {
  if not @can_issue(month, today) { return false }
  @issued.push(Issued { month, on: today, tariff: @tariff })
  true
}

// Only the latest invoice can be taken back, since later months rest on the earlier ones.
pub fn Account.reopen(edit self, month: YearMonth) -> Bool {
  if @closed_through() != month { return false }
  @issued.pop()
  true
}
