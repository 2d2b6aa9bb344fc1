// One trader's business with the warehouse. Issuing an invoice closes its month, and any change to
// that month's entries is then a correction.
import json { Json }
import time { Date, YearMonth }
import unicode
import ./calendar { days_follow_months, month_after, months_from, period_of }
import ./corrections { Correction, entries_before, is_past, stood_before }
import ./entries { Entry, Movement, is_bookable }
import ./holding { held_after, holding_of }
import ./invoice {
  Invoice, Reckoning, busy_months_have_lines, invoice_for, later_entries_change_no_invoice,
}
import ./journal {
  Journal, agree_through, each_lot_arrived, goes_before, have_own_codes, have_own_ids, max_id,
  overdraws, share_a_code, the_past_can_be_replayed, the_past_is_settled,
}
import ./lot { pallets_are_settled, pallets_never_grow }
import ./renaming { after_renaming, are_same_lots, keeps_draws, renamed, with_goods_renamed }
import ./spelling { as_saved, is_blank, new_name }
import ./stock { Shortage }
import ./tariff { Aed, Tariff }

part notes
part older_account
part proofs/account

// A tax number is written in the address.
pub data Party { name: Text, address: Text }

pub data Parties { from: Party, to: Party }

// An issued invoice keeps the tariff that it was priced by, and the names that it was sent with.
// `as_of` is how many corrections had been made by then.
pub data Issued { month: YearMonth, on: Date, tariff: Tariff, parties: Parties, as_of: Size = 0 }
  where is_bookable(month.first_day())

pub type Account {
  pub name: Text,
  pub address: Text = "",
  pub tariff: Tariff,
  pub readonly journal: Journal,
  pub readonly issued: List<Issued>,
  pub readonly reopened: List<YearMonth> = [],  // A month is here once for each of its reopenings.
  pub readonly corrections: List<Correction> = [],
  pub readonly notes: List<Note> = [],

  // The total of each issued invoice that a correction has followed. Without these, finding the
  // notes that wait would rebuild a journal for every month.
  totals: List<Aed> = [],
}
  // Each issued month is later than the last, so none is issued twice.
  claim every i in 1..@issued.size { @issued[i - 1].month < @issued[i].month }
  claim every i in 1..@issued.size { @issued[i - 1].as_of <= @issued[i].as_of }
  claim every it in @issued { it.as_of <= @corrections.size }
  claim @totals.size <= @issued.size

  // A month that has a note stays closed.
  // allow(slow-guard): a century has only 1,200 months to issue.
  claim every note in @notes {
    note.as_of <= @corrections.size
      and @issued.any(it => note.month <= it.month and it.as_of <= note.as_of)
  }

  // A new account is sound and so is a restored one, so they all stay that way. It isn't asked of
  // the books in the browser, where an earlier version may have restored some that aren't.
  claim every method {
    if is_sound(old @journal, old @issued, old @reopened, old @corrections) {
      is_sound(@journal, @issued, @reopened, @corrections)
    }
  }

  claim every method {
    if are_true(old @totals, old @journal, old @issued, old @corrections) {
      are_true(@totals, @journal, @issued, @corrections)
    }
  }

  // Whatever a closed month's entries were at any time, they can still be found.
  claim every method {
    @corrections.size >= old @corrections.size and every as_of in 0..=old @corrections.size {
      every entry: Entry {
        if (old @issued).any(it => entry.date.year_month() <= it.month) {
          stood_before(@corrections[as_of..], @journal.entries, entry)
            == stood_before((old @corrections)[as_of..], old @journal.entries, entry)
        }
      }
    }
  }

  // Nothing takes back a note, or changes its place, which gives it its number.
  claim every method {
    @notes.size >= old @notes.size and identical(@notes[..old @notes.size], old @notes[..])
  }

  // Nor does anything take back the invoice whose tariff priced it.
  claim every method {
    every note in old @notes {
      @issued.first_where(it => it.month >= note.month)
        == (old @issued).first_where(it => it.month >= note.month)
    }
  }

  // Only reopening takes an invoice back.
  claim every method except [reopen] {
    every it in old @issued { @issued.has(it) }
  }

  // An invoice keeps its revision for as long as it stands, and then leaves it behind for good. So
  // no number is issued twice.
  claim every method {
    every it in old @issued {
      @issued.has(it) == (revision_in(@reopened, it.month) == revision_in(old @reopened, it.month))
    }
  }

  claim every method {
    every month: YearMonth {
      revision_in(@reopened, month) >= revision_in(old @reopened, month)
    }
  }

  // The trader still holds an invoice that's been taken back. So its month never closes without
  // another in its place, or a note could bill those days again.
  claim every method {
    every month: YearMonth {
      if is_left_unreplaced(month, @issued, @reopened) {
        is_left_unreplaced(month, old @issued, old @reopened)
      }
    }
  }

spec fn is_left_unreplaced(month: YearMonth, issued: [Issued], reopened: [YearMonth]) -> Bool {
  reopened.has(month)
    and issued.any(it => month < it.month)
    and not issued.any(it => it.month == month)
}

// That's all it takes to keep an invoice as it was, whatever happens to the tariff, the names
// or later entries.
pub proof fn an_issued_invoice_never_changes(issued: Issued, then: Account, now: Account) {
  require then.issued.has(issued) and now.issued.has(issued)
  require agree_as_of(issued.as_of, issued.month, then, now)
  require then.invoice_as_issued(issued.month) returns _
    and now.invoice_as_issued(issued.month) returns _
  claim now.invoice_as_issued(issued.month) == then.invoice_as_issued(issued.month)
  claim now.invoice_as_issued(issued.month).tariff == issued.tariff
  claim every warehouse: Party { now.parties_for(issued.month, warehouse) == issued.parties }

  // Its lines get their names from the same entries, too.
  claim agree_through(
    issued.month,
    then.reckoning_as_issued(issued.month).journal,
    now.reckoning_as_issued(issued.month).journal,
  )

  prove then.tariff_for(issued.month) == issued.tariff
    and now.tariff_for(issued.month) == issued.tariff

  prove then.issue_of(issued.month) == issued and now.issue_of(issued.month) == issued

  spec (first, second) = (then.journal_as_issued(issued.month), now.journal_as_issued(issued.month))
  pasts_agree(first, second, then, now, issued.as_of, issued.month)
  later_entries_change_no_invoice(first, second, issued.tariff, issued.month)
}

pub spec fn agree_as_of(as_of: Size, through: YearMonth, then: Account, now: Account) -> Bool {
  as_of <= then.corrections.size and as_of <= now.corrections.size and every entry: Entry {
    if entry.date.year_month() <= through {
      stood_before(then.corrections[as_of..], then.journal.entries, entry)
        == stood_before(now.corrections[as_of..], now.journal.entries, entry)
    }
  }
}

pub Account is Json

// No two lots share a code, and each invoice was issued in its turn.
pub spec fn is_sound(
  journal: Journal,
  issued: [Issued],
  reopened: [YearMonth],
  corrections: [Correction],
) -> Bool {
  have_own_codes(journal.entries) and every at, it in issued {
    it.month.last_day() <= it.on and it.as_of <= corrections.size and any past: Journal {
      is_past(past, corrections[it.as_of..], journal, it.month)
        and is_due(it.month, past, issued[..at], reopened)
    }
  }
}

// It has something to bill or to replace, and nothing since the `earlier` invoices has gone
// unbilled. An earlier version could leave an empty month unreplaced, and such books still have to
// restore.
spec fn is_due(
  month: YearMonth,
  journal: Journal,
  earlier: [Issued],
  reopened: [YearMonth],
) -> Bool {
  (journal.is_busy_in(month) or reopened.has(month)) and every other: YearMonth {
    if other < month and journal.is_busy_in(other) { earlier.any(it => other <= it.month) }
  }
}

// Each is what its invoice's entries came to.
spec fn are_true(
  totals: [Aed],
  journal: Journal,
  issued: [Issued],
  corrections: [Correction],
) -> Bool {
  totals.size <= issued.size
    and every at, total in totals { is_total_of(issued[at], total, journal, corrections) }
}

spec fn is_total_of(
  issued: Issued,
  total: Aed,
  journal: Journal,
  corrections: [Correction],
) -> Bool {
  issued.as_of <= corrections.size and any past: Journal {
    is_past(past, corrections[issued.as_of..], journal, issued.month)
      and comes_to(total, past, issued.tariff, issued.month)
  }
}

spec fn comes_to(total: Aed, journal: Journal, tariff: Tariff, month: YearMonth) -> Bool {
  opaque
  invoice_for(journal, tariff, month) returns _
    and invoice_for(journal, tariff, month).total() returns _
    and invoice_for(journal, tariff, month).total() == total
}

pub spec fn Account.has_true_totals(self) -> Bool {
  are_true(@totals, @journal, @issued, @corrections)
}

fn revision_in(reopened: [YearMonth], month: YearMonth) -> Size {
  reopened.count(it => it == month)
}

pub type Refusal = short(Shortage) | lot_code_taken(Text) | entry_gone | out_of_ids

pub fn Account.new(name: Str, tariff: Tariff) -> Account {
  claim is_sound(result.journal, result.issued, result.reopened, result.corrections)
    and result.has_true_totals()

  Account { name, tariff, journal: Journal.empty(), issued: [] }
}

pub fn Account.closed_through(self) -> YearMonth? { @issued.last()?.month }

pub fn Account.is_closed(self, month: YearMonth) -> Bool {
  claim result == any it in @issued { month <= it.month }

  @closed_through() is some(latest) and month <= latest
}

// A corrected entry's id isn't used again, or a new entry would be taken for one that was billed.
pub fn Account.next_id(self) -> Int {
  claim every entry in @journal.entries { entry.id < result }
  claim every correction in @corrections { correction.id < result }

  next = @journal.next_id()
  if @corrections.map(it => it.id).max() is some(id) { max(next, id + 1) } else { next }
}

pub fn Account.add(edit self, date: Date, movement: Movement) {
  require is_bookable(date)
  spec entry = as_saved(Entry { id: (old self).next_id(), date, movement }, old @journal.stock)
  spec proposed = old @journal.entries + [entry]
  claim succeeds == (may_enter(old self, entry) and not overdraws(proposed))
  claim if succeeds {
    is_permutation(@journal.entries, proposed)
  } else {
    identical(self, old self)
  }

  id = @next_id()
  proof filter_all(@journal.entries, it => it.id != id)
  @rewrite(id, as_saved(Entry { id, date, movement }, @journal.stock))
}

pub fn Account.amend(edit self, entry: Entry) {
  spec amended = as_saved(entry, old @journal.stock)
  spec proposed = others(old self, amended.id) + [amended]
  claim succeeds
    == ((old @journal.entries).any(it => it.id == amended.id)
      and may_enter(old self, amended)
      and not overdraws(proposed))
  claim if succeeds {
    is_permutation(@journal.entries, proposed)
  } else {
    identical(self, old self)
  }

  if @journal.entry(entry.id) is none { fail Refusal.entry_gone }
  @rewrite(entry.id, as_saved(entry, @journal.stock))
}

pub fn Account.remove(edit self, id: Int) {
  spec proposed = others(old self, id)
  claim succeeds == not overdraws(proposed)
  claim if succeeds {
    is_permutation(@journal.entries, proposed)
  } else {
    identical(self, old self)
  }

  @rewrite(id, none)
}

spec fn others(account: Account, id: Int) -> List<Entry> {
  account.journal.entries.filter(entry => entry.id != id)
}

spec fn may_enter(account: Account, entry: Entry) -> Bool {
  entry.id <= max_id and not any other in others(account, entry.id) { share_a_code(other, entry) }
}

// Every change to a single entry comes through here.
fn Account.rewrite(edit self, id: Int, replacement: Entry?) {
  proved require if replacement is some(entry) { entry.id == id }
  spec proposed = others(old self, id) + if replacement is some(entry) { [entry] } else { [] }
  spec is_allowed = if replacement is some(entry) { may_enter(old self, entry) } else { true }
  claim succeeds == (is_allowed and not overdraws(proposed))
  claim if succeeds {
    is_permutation(@journal.entries, proposed)
  } else {
    identical(self, old self)
  }

  claim identical(self, Account {
    ..old self,
    journal: @journal,
    corrections: @corrections,
    totals: @totals,
  })

  // Only a change to a closed month takes any more room.
  claim if @corrections != old @corrections {
    any entry in old @journal.entries + @journal.entries {
      entry.id == id and @is_closed(entry.date.year_month())
    }
  }

  var entries = @journal.entries.filter(entry => entry.id != id)
  prove have_own_ids(entries)
  if replacement is some(entry) {
    if id > max_id { fail Refusal.out_of_ids }
    require_new_code(entries, entry)
    entries.push(entry)
  }

  prove identical(entries, proposed)
  journal = Journal.of(entries) catch shortage { fail Refusal.short(shortage) }
  was: Entry? = @journal.entry(id)
  spec before = self
  prove every entry: Entry {
    journal.entries.has(entry)
      == if entry.id == id { replacement == entry } else { @journal.entries.has(entry) }
  }

  prove every entry: Entry {
    if entry.id == id { @journal.entries.has(entry) == (was == entry) }
  }

  if was != replacement and @is_correction(was?.date, replacement?.date) {
    @totals = @invoice_totals()
    @corrections.push(Correction { id, was })
  }

  proof the_past_is_kept(before, journal, @corrections, @totals)
  @journal = journal
}

// In a closed month it's a correction, so that what has been issued keeps the old name.
pub fn Account.rename_goods(edit self, key: Str, typed: Str) {
  spec saved = new_name(key, typed, old @journal.stock)
  claim succeeds == (not is_blank(saved) and keeps_draws(old @journal.entries, key, saved))
  claim if is_blank(unicode.trim(typed)) { fails }

  // It reaches every entry of those goods and no other, or else it changes nothing.
  claim if succeeds {
    identical(@journal.entries, (old @journal.entries).map(it => after_renaming(it, key, saved)))
  } else {
    identical(self, old self)
  }

  claim identical(self, Account {
    ..old self,
    journal: @journal,
    corrections: @corrections,
    totals: @totals,
  })

  // No carton is gained or lost, or leaves another lot or on another day.
  claim @journal.stock.left() == old @journal.stock.left()
  claim are_same_lots(
    (old @journal.stock.lots).map(holding_of),
    @journal.stock.lots.map(holding_of),
  )

  name = new_name(key, typed, @journal.stock)
  journal = with_goods_renamed(@journal, key, name)
  corrected = @journal.entries.filter(
    entry => @is_closed(entry.date.year_month()) and renamed(entry, key, name) != entry
  )

  spec before = self
  if not corrected.is_empty() {
    @totals = @invoice_totals()
    @corrections.append(corrected.map(entry => Correction { id: entry.id, was: entry }))
  }

  // Taking back these corrections gives the closed months' old entries, so every past is as it was.
  spec added = @corrections[before.corrections.size..]
  proof a_renaming_can_be_taken_back(before, journal, added, key, name)
  prove every as_of in 0..=before.corrections.size {
    every entry: Entry {
      if before.is_closed(entry.date.year_month()) {
        stood_before(@corrections[as_of..], journal.entries, entry)
          == stood_before(before.corrections[as_of..], before.journal.entries, entry)
      }
    }
  }

  proof the_past_is_kept(before, journal, @corrections, @totals)
  @journal = journal
}

fn Account.invoice_totals(self) -> List<Aed> {
  claim result.size == @issued.size
  claim if @has_true_totals() { are_true(result, @journal, @issued, @corrections) }

  var totals = copy @totals
  for at in @totals.size..@issued.size {
    invariant totals.size == at

    // Each new total is true, since it's priced from the entries as its invoice had them.
    invariant if @has_true_totals() { are_true(totals, @journal, @issued, @corrections) }

    issued = @issued[at]
    past = @journal_as_issued(issued.month)
    total = invoice_for(past, issued.tariff, issued.month).total()
    proof a_past_gives_the_total(self, issued, past, total)
    totals.push(total)
  }

  totals
}

// An entry that's added has no date to come `from`, and one that's removed has none to go `to`.
pub fn Account.is_correction(self, from: Date?, to: Date?) -> Bool {
  (from is some(left) and @is_closed(left.year_month()))
    or (to is some(entered) and @is_closed(entered.year_month()))
}

fn require_new_code(entries: [Entry], added: Entry) {
  claim fails == any entry in entries { share_a_code(entry, added) }

  :arrival(arrival) = added.movement else return
  key = unicode.name_key(arrival.lot)
  for entry in entries {
    if entry.movement is :arrival(other) and unicode.name_key(other.lot) == key {
      fail Refusal.lot_code_taken(other.lot)
    }
  }
}

pub fn Account.issue_of(self, month: YearMonth) -> read Issued? {
  @issued.first_where(issued => issued.month == month)
}

// It's 0 until the month is first reopened.
pub fn Account.revision(self, month: YearMonth) -> Size { revision_in(@reopened, month) }

// A closed month that had no invoice takes the tariff of the next one that did.
pub fn Account.tariff_for(self, month: YearMonth) -> Tariff {
  @issued.first_where(it => it.month >= month)?.tariff else @tariff
}

pub fn Account.parties_today(self, warehouse: Party) -> Parties {
  claim result.from == warehouse and (result.to.name, result.to.address) == (@name, @address)

  Parties { from: warehouse, to: Party { name: @name, address: @address } }
}

pub fn Account.parties_for(self, month: YearMonth, warehouse: Party) -> Parties {
  claim if not @issued.any(it => it.month == month) { result == @parties_today(warehouse) }

  @issue_of(month)?.parties else @parties_today(warehouse)
}

pub fn Account.entries_as_of(self, as_of: Size, through: YearMonth) -> List<Entry> {
  require as_of <= @corrections.size
  claim have_own_ids(result) and every entry: Entry {
    result.has(entry)
      == (entry.date.year_month() <= through
        and stood_before(@corrections[as_of..], @journal.entries, entry))
  }

  entries_before(@corrections[as_of..], @journal.entries, through)
}

// The journal after that many corrections, for the months that were closed by then. It's only none
// for books that have been edited by hand.
fn Account.try_journal_after_corrections(self, as_of: Size) -> Journal? {
  require as_of <= @corrections.size
  claim every month: YearMonth {
    if @issued.any(it => month <= it.month and it.as_of <= as_of) and result is some(past) {
      is_past(past, @corrections[as_of..], @journal, month)
    }
  }

  claim if is_sound(@journal, @issued, @reopened, @corrections)
      and @issued.any(it => it.as_of == as_of) {
    result is not none
  }

  if as_of == @corrections.size { return @journal }
  at = try @issued.find_last_where(it => it.as_of <= as_of)
  entries = @entries_as_of(as_of, @issued[at].month)
  prove if is_sound(@journal, @issued, @reopened, @corrections) and @issued[at].as_of == as_of {
    not overdraws(entries)
  } by {
    an_invoices_entries_can_be_replayed(self, at, entries)
  }

  Journal.from_stand_in(entries)
}

pub fn Account.journal_after_corrections(self, as_of: Size) -> Journal {
  @try_journal_after_corrections(as_of) else panic("those entries were accepted at the time")
}

// What a month's invoice is made from. A closed month that had none never gains one.
pub fn Account.journal_as_issued(self, month: YearMonth) -> Journal {
  claim every it in @issued {
    if it.month == month { is_past(result, @corrections[it.as_of..], @journal, month) }
  }

  if @issue_of(month) is some(issued) { return @journal_after_corrections(issued.as_of) }
  if @is_closed(month) { Journal.empty() } else { @journal }
}

// What the page shows. The entries that name the lines come too, since they're slow to rebuild.
pub fn Account.reckoning_as_issued(self, month: YearMonth) -> Reckoning {
  claim result.invoice == invoice_for(result.journal, result.invoice.tariff, month)
  claim if not @is_closed(month) { identical(result.journal, @journal) }

  journal = @journal_as_issued(month)
  Reckoning { invoice: invoice_for(journal, @tariff_for(month), month), journal }
}

pub fn Account.invoice_as_issued(self, month: YearMonth) -> Invoice {
  claim result.tariff == (@issued.first_where(it => it.month >= month)?.tariff else @tariff)
  claim if not @is_closed(month) { result == invoice_for(@journal, @tariff, month) }

  // So whatever is proved of this invoice is proved of the one that the page shows.
  claim result == @reckoning_as_issued(month).invoice

  @reckoning_as_issued(month).invoice
}

// What a month's entries cost as they now stand, whatever was billed.
pub fn Account.invoice_as_corrected(self, month: YearMonth) -> Invoice {
  claim result == invoice_for(@journal, result.tariff, month)
  claim result.tariff == (@issued.first_where(it => it.month >= month)?.tariff else @tariff)

  invoice_for(@journal, @tariff_for(month), month)
}

// It's open, and has either something to bill or an invoice to replace.
spec fn Account.awaits_invoice(self, month: YearMonth) -> Bool {
  not @is_closed(month) and (@reopened.has(month) or @journal.is_busy_in(month))
}

pub fn Account.next_to_issue(self) -> YearMonth? {
  claim if result is some(due) { @awaits_invoice(due) }
  claim every month: YearMonth {
    if @awaits_invoice(month) { result is some(due) and due <= month }
  }

  var months = @reopened.filter(month => not @is_closed(month))
  if @next_to_bill() is some(month) { months.push(month) }
  months.min()
}

// The earliest open month that has anything to bill.
fn Account.next_to_bill(self) -> YearMonth? {
  claim if result is some(due) { not @is_closed(due) and @journal.is_busy_in(due) }
  claim every month: YearMonth {
    if not @is_closed(month) and @journal.is_busy_in(month) { result is some(due) and due <= month }
  }

  prove every month: YearMonth {
    if not @is_closed(month) and @journal.is_busy_in(month) {
      has_open_entry_by(self, month)
        or (@closed_through() is some(latest) and @journal.is_busy_in(month_after(latest)))
    }
  } by {
    business_starts_somewhere(self, month)
  }

  proof months_are_in_order(@journal)

  if @closed_through() is some(latest) and @journal.is_busy_in(month_after(latest)) {
    return month_after(latest)
  }

  first_open = try @journal.entries.first_where(entry => not @is_closed(entry.date.year_month()))
  first_open.date.year_month()
}

// Months are issued in order, each once it has reached its last day, and after any notes that wait.
pub fn Account.can_issue(self, month: YearMonth, today: Date) -> Bool {
  // The earliest open month with anything to bill or to replace can be issued, and no other can.
  spec is_next = @awaits_invoice(month) and every earlier: YearMonth {
    if earlier < month { not @awaits_invoice(earlier) }
  }

  claim result
    == (is_next
      and month.last_day() <= today
      and 2000 <= month.year <= 2099
      and @waiting().is_empty())

  not @is_closed(month)
    and @next_to_issue() == month
    and month.last_day() <= today
    and is_bookable(month.first_day())
    and @waiting().is_empty()
}

pub fn Account.issue(edit self, month: YearMonth, today: Date, warehouse: Party) -> Bool {
  spec parties = (old self).parties_today(warehouse)
  claim result == (old self).can_issue(month, today)
  claim @issued
    == old @issued
      + if result {
        [Issued { month, on: today, tariff: @tariff, parties, as_of: @corrections.size }]
      } else {
        []
      }

  claim identical(self, Account { ..old self, issued: @issued })

  if not @can_issue(month, today) { return false }
  proof the_present_is_its_own_past(self, month)
  @issued.push(Issued {
    month,
    on: today,
    tariff: @tariff,
    parties: @parties_today(warehouse),
    as_of: @corrections.size,
  })

  true
}

// Only the latest invoice can be taken back, since later months rest on the earlier ones.
pub fn Account.reopen(edit self, month: YearMonth) -> Bool {
  claim result
    == (old @closed_through() == month and every note in @notes {
      any it in old @issued { note.month <= it.month and it.month < month }
    })

  claim every it in old @issued {
    if result and it.month == month { not @is_closed(month) } else { @issued.has(it) }
  }

  claim every other: YearMonth {
    @revision(other) == (old self).revision(other) + if result and other == month { 1 } else { 0 }
  }

  claim identical(self, Account {
    ..old self,
    issued: @issued,
    reopened: @reopened,
    totals: @totals,
  })

  if @closed_through() != month or @note_opened_by(month) is not none { return false }
  @issued.pop()
  @totals.truncate(@issued.size)
  @reopened.push(month)
  true
}

// The first invoice that the clerk couldn't have issued, which is found by issuing them all again.
pub fn Account.issued_out_of_turn(self) -> YearMonth? {
  claim if have_own_codes(@journal.entries) {
    (result is none) == is_sound(@journal, @issued, @reopened, @corrections)
  }

  var again = Account { ..self, issued: [], notes: [], totals: [] }
  for at, it in @issued {
    invariant identical(again.issued, @issued[..at])
    invariant at == 0 or @try_journal_after_corrections(@issued[at - 1].as_of) == again.journal
    invariant if have_own_codes(@journal.entries) {
      is_sound(@journal, again.issued, @reopened, @corrections)
    }

    if at == 0 or it.as_of != @issued[at - 1].as_of {
      again.journal = @try_journal_after_corrections(it.as_of) else return it.month
    }

    proof a_turn_is_judged_by_any_past(self, at, again.journal)
    due = again.next_to_bill()
    is_skipping = due is some(unbilled) and unbilled < it.month
    is_needless = due != it.month and not @reopened.has(it.month)
    if is_skipping or is_needless or it.on < it.month.last_day() { return it.month }
    again.issued.push(it)
  }

  none
}
