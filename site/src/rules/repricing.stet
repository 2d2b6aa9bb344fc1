// What another tariff would do to the months that haven't been issued.
import time { YearMonth }
import ./account { Account }
import ./calendar { months_from }
import ./invoice { busy_months_have_lines, invoice_for }
import ./tariff { Aed, Tariff }

pub data Repricing { month: YearMonth, before: Aed, after: Aed }

pub fn repricing_of(account: Account, proposed: Tariff, month: YearMonth) -> Repricing {
  // These are the totals that an open month's invoice has without the new tariff, and with it.
  claim result.month == month
  claim if not account.is_closed(month) {
    result.before == account.invoice_as_issued(month).total()
  }

  claim result.after == invoice_for(account.journal, proposed, month).total()

  Repricing {
    month,
    before: invoice_for(account.journal, account.tariff, month).total(),
    after: invoice_for(account.journal, proposed, month).total(),
  }
}

// The open months up to `last` whose totals would change.
pub fn repricings(account: Account, proposed: Tariff, last: YearMonth) -> List<Repricing> {
  claim every it in result {
    not account.is_closed(it.month)
      and it.month <= last
      and it.before != it.after
      and it == repricing_of(account, proposed, it.month)
  }

  claim every month: YearMonth {
    if not account.is_closed(month)
        and month <= last
        and repricing_of(account, proposed, month) returns it {
      it.before == it.after or result.has(it)
    }
  }

  prove every month: YearMonth {
    if not account.journal.is_busy_in(month) and repricing_of(account, proposed, month) returns it {
      it.before == it.after
    }
  } by {
    busy_months_have_lines(account.journal, account.tariff, month)
    busy_months_have_lines(account.journal, proposed, month)
  }

  first = account.next_to_issue() else return []
  if last < first { return [] }
  months_from(first, last)
    .map(month => repricing_of(account, proposed, month))
    .filter(it => it.before != it.after)
}
