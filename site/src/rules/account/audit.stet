// Whether an account could have come from the page. A backup may have been edited by hand, so
// `read_backup` asks `issued_out_of_turn` and `misstated` of each account in it.
part of account

// No two lots share a code, and each invoice was issued in its turn.
pub spec fn Account.is_sound(self) -> Bool { are_sound(@journal, @issued, @reopened, @corrections) }

// It takes the fields apart for Account's own claims, which may not use the whole of `self`.
spec fn are_sound(
  journal: Journal,
  issued: [Issued],
  reopened: [YearMonth],
  corrections: [Correction],
) -> Bool {
  have_own_codes(journal.entries) and every at, it in issued {
    it.month.last_day() <= it.on and it.as_of <= corrections.size and any past: Journal {
      is_past(past, corrections[it.as_of..], journal, it.month)
        and is_due(it.month, past, issued[..at], reopened)
    }
  }
}

// It has something to bill or to replace, and nothing since the `earlier` invoices has gone
// unbilled. An earlier version could leave an empty month unreplaced, and such books still have to
// restore.
spec fn is_due(
  month: YearMonth,
  journal: Journal,
  earlier: [Issued],
  reopened: [YearMonth],
) -> Bool {
  (journal.is_busy_in(month) or reopened.has(month)) and every other: YearMonth {
    if other < month and journal.is_busy_in(other) { earlier.any(it => other <= it.month) }
  }
}

// Each is what its invoice's entries came to.
spec fn are_true(
  totals: [Aed],
  journal: Journal,
  issued: [Issued],
  corrections: [Correction],
) -> Bool {
  totals.size <= issued.size
    and every at, total in totals { is_total_of(issued[at], total, journal, corrections) }
}

spec fn is_total_of(
  issued: Issued,
  total: Aed,
  journal: Journal,
  corrections: [Correction],
) -> Bool {
  issued.as_of <= corrections.size and any past: Journal {
    is_past(past, corrections[issued.as_of..], journal, issued.month)
      and comes_to(total, past, issued.tariff, issued.month)
  }
}

spec fn comes_to(total: Aed, journal: Journal, tariff: Tariff, month: YearMonth) -> Bool {
  opaque
  invoice_for(journal, tariff, month) returns _
    and invoice_for(journal, tariff, month).total() returns _
    and invoice_for(journal, tariff, month).total() == total
}

pub spec fn Account.has_true_totals(self) -> Bool {
  are_true(@totals, @journal, @issued, @corrections)
}

// The first invoice that the clerk couldn't have issued, which is found by issuing them all again.
pub fn Account.issued_out_of_turn(self) -> YearMonth? {
  claim if have_own_codes(@journal.entries) { (result is none) == @is_sound() }

  var again = Account { ..self, issued: [], notes: [], totals: [] }
  for at, it in @issued {
    invariant identical(again.issued, @issued[..at])
    invariant at == 0 or @try_journal_after_corrections(@issued[at - 1].as_of) == again.journal

    // The invoices that have been issued again so far each came in their turn.
    invariant if have_own_codes(@journal.entries) {
      are_sound(@journal, again.issued, @reopened, @corrections)
    }

    if at == 0 or it.as_of != @issued[at - 1].as_of {
      again.journal = @try_journal_after_corrections(it.as_of) else return it.month
    }

    proof a_turn_is_judged_by_any_past(self, at, again.journal)
    due = again.next_to_bill()
    is_skipping = due is some(unbilled) and unbilled < it.month
    is_needless = due != it.month and not @reopened.has(it.month)
    if is_skipping or is_needless or it.on < it.month.last_day() { return it.month }
    again.issued.push(it)
  }

  none
}

// What a month is said to have come to, after that many corrections.
data Stated { as_of: Size, month: YearMonth, total: i128 }

fn Account.stated(self) -> List<Stated> {
  claim every at, total in @totals { result.any(it => states(it, @issued[at], total)) }

  var stated = List.filled_by(@totals.size, at => {
    Stated { as_of: @issued[at].as_of, month: @issued[at].month, total: @totals[at].units }
  })

  for note in @notes {
    billed = stated.last_where(it => it.month == note.month)?.total else 0
    stated.push(Stated { as_of: note.as_of, month: note.month, total: billed + note.amount.units })
  }

  stated
}

// A month whose saved total, or one of whose notes, isn't what the entries of the time came to.
pub fn Account.misstated(self) -> YearMonth? {
  claim if result is none { @has_true_totals() }

  if @notes.first_where(note => note.amount == 0) is some(note) { return note.month }

  stated = @stated().sorted_by(it => it.as_of)
  var journal = copy @journal
  for at, it in stated {
    invariant at == 0 or @try_journal_after_corrections(stated[at - 1].as_of) == journal
    invariant every done in stated[..at] { is_borne_out(done, self) }

    if at == 0 or it.as_of != stated[at - 1].as_of {
      journal = @try_journal_after_corrections(it.as_of) else return it.month
    }

    total = invoice_for(journal, @tariff_for(it.month), it.month).total()
    if total.units != it.total { return it.month }
    prove every issued in @issued {
      if (issued.as_of, issued.month) == (it.as_of, it.month) {
        is_total_of(issued, total, @journal, @corrections)
      }
    } by {
      prove @tariff_for(it.month) == issued.tariff
      a_past_gives_the_total(self, issued, journal, total)
    }
  }

  none
}

spec fn states(stated: Stated, issued: Issued, total: Aed) -> Bool {
  stated.as_of == issued.as_of and stated.month == issued.month and stated.total == total.units
}

spec fn is_borne_out(stated: Stated, account: Account) -> Bool {
  every at, total in account.totals {
    if states(stated, account.issued[at], total) {
      is_total_of(account.issued[at], total, account.journal, account.corrections)
    }
  }
}
