// One trader's business with the warehouse. Issuing an invoice closes its month, and any change to
// that month's entries is then a correction. This file has the type and what every change to it has
// to keep true, and each part has one job.
import json { Json }
import time { Date, YearMonth }
import unicode
import ./calendar { days_follow_months, month_after, months_from, period_of }
import ./corrections { Correction, entries_before, is_past, stood_before }
import ./entries { Entry, Movement, is_bookable }
import ./holding { held_after, holding_of }
import ./invoice {
  Invoice, Reckoning, busy_months_have_lines, invoice_for, later_entries_change_no_invoice,
}
import ./journal {
  Journal, agree_through, each_lot_arrived, goes_before, have_own_codes, have_own_ids, max_id,
  overdraws, share_a_code, the_past_can_be_replayed, the_past_is_settled,
}
import ./lot { pallets_are_settled, pallets_never_grow }
import ./renaming { after_renaming, are_same_lots, keeps_draws, renamed, with_goods_renamed }
import ./spelling { as_saved, is_blank, new_name }
import ./stock { Shortage }
import ./tariff { Aed, Tariff }

part account/entering
part account/issuing
part account/versions
part account/notes
part account/audit
part account/older
part proofs/account

// A tax number is written in the address.
pub data Party { name: Text, address: Text }

pub data Parties { from: Party, to: Party }

// An issued invoice keeps the tariff that it was priced by, and the names that it was sent with.
// `as_of` is how many corrections had been made by then.
pub data Issued { month: YearMonth, on: Date, tariff: Tariff, parties: Parties, as_of: Size = 0 }
  where is_bookable(month.first_day())

pub type Account {
  pub name: Text,
  pub address: Text = "",
  pub tariff: Tariff,
  pub readonly journal: Journal,
  pub readonly issued: List<Issued>,
  pub readonly reopened: List<YearMonth> = [],  // A month is here once for each of its reopenings.
  pub readonly corrections: List<Correction> = [],
  pub readonly notes: List<Note> = [],

  // The total of each issued invoice that a correction has followed. Without these, finding the
  // notes that wait would rebuild a journal for every month.
  totals: List<Aed> = [],
}
  // Each issued month is later than the last, so none is issued twice.
  claim every i in 1..@issued.size { @issued[i - 1].month < @issued[i].month }
  claim every i in 1..@issued.size { @issued[i - 1].as_of <= @issued[i].as_of }
  claim every it in @issued { it.as_of <= @corrections.size }
  claim @totals.size <= @issued.size

  // A month that has a note stays closed.
  // allow(slow-guard): a century has only 1,200 months to issue.
  claim every note in @notes {
    note.as_of <= @corrections.size
      and @issued.any(it => note.month <= it.month and it.as_of <= note.as_of)
  }

  // A new account is sound and so is a restored one, so they all stay that way. It isn't asked of
  // the books in the browser, where an earlier version may have restored some that aren't.
  claim every method {
    if are_sound(old @journal, old @issued, old @reopened, old @corrections) {
      are_sound(@journal, @issued, @reopened, @corrections)
    }
  }

  claim every method {
    if are_true(old @totals, old @journal, old @issued, old @corrections) {
      are_true(@totals, @journal, @issued, @corrections)
    }
  }

  // Whatever a closed month's entries were at any time, they can still be found.
  claim every method {
    @corrections.size >= old @corrections.size and every as_of in 0..=old @corrections.size {
      every entry: Entry {
        if (old @issued).any(it => entry.date.year_month() <= it.month) {
          stood_before(@corrections[as_of..], @journal.entries, entry)
            == stood_before((old @corrections)[as_of..], old @journal.entries, entry)
        }
      }
    }
  }

  // Nothing takes back a note, or changes its place, which gives it its number.
  claim every method {
    @notes.size >= old @notes.size and identical(@notes[..old @notes.size], old @notes[..])
  }

  // Nor does anything take back the invoice whose tariff priced it.
  claim every method {
    every note in old @notes {
      @issued.first_where(it => it.month >= note.month)
        == (old @issued).first_where(it => it.month >= note.month)
    }
  }

  // Only reopening takes an invoice back.
  claim every method except [reopen] {
    every it in old @issued { @issued.has(it) }
  }

  // An invoice keeps its revision for as long as it stands, and then leaves it behind for good. So
  // no number is issued twice.
  claim every method {
    every it in old @issued {
      @issued.has(it) == (revision_in(@reopened, it.month) == revision_in(old @reopened, it.month))
    }
  }

  claim every method {
    every month: YearMonth {
      revision_in(@reopened, month) >= revision_in(old @reopened, month)
    }
  }

  // The trader still holds an invoice that's been taken back. So its month never closes without
  // another in its place, or a note could bill those days again.
  claim every method {
    every month: YearMonth {
      if is_left_unreplaced(month, @issued, @reopened) {
        is_left_unreplaced(month, old @issued, old @reopened)
      }
    }
  }

pub spec fn is_left_unreplaced(month: YearMonth, issued: [Issued], reopened: [YearMonth]) -> Bool {
  reopened.has(month)
    and issued.any(it => month < it.month)
    and not issued.any(it => it.month == month)
}

pub Account is Json

pub fn Account.new(name: Str, tariff: Tariff) -> Account {
  claim result.is_sound() and result.has_true_totals()

  Account { name, tariff, journal: Journal.empty(), issued: [] }
}

pub fn Account.closed_through(self) -> YearMonth? { @issued.last()?.month }

pub fn Account.is_closed(self, month: YearMonth) -> Bool {
  claim result == any it in @issued { month <= it.month }

  @closed_through() is some(latest) and month <= latest
}

pub fn Account.issue_of(self, month: YearMonth) -> read Issued? {
  @issued.first_where(issued => issued.month == month)
}

// It's 0 until the month is first reopened.
pub fn Account.revision(self, month: YearMonth) -> Size { revision_in(@reopened, month) }

fn revision_in(reopened: [YearMonth], month: YearMonth) -> Size {
  reopened.count(it => it == month)
}
