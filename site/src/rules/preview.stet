// What it would cost to leave the stock where it is.
import time { YearMonth }
import ./account { Account }
import ./calendar { Day, month_after, period_of }
import ./invoice { Invoice, invoice_for }
import ./journal { Journal }
import ./lot { Lot, pallets_for }
import ./storage { rates_for, storage_charge }
import ./tariff { Price, Rates }

// `journal` has the entries that the invoices were made from.
pub data Preview { journal: Journal, invoices: List<Invoice> }

// The invoices for the `count` months after this one, if nothing came or went once it had ended.
// Later entries are ignored, and the lots keep their ages and what's left of their free days.
pub fn preview_after(account: Account, month: YearMonth, count: Size) -> Preview {
  claim is_permutation(
    result.journal.entries,
    account.journal.entries_through(period_of(month).last),
  )
  claim result.invoices.size == count
  claim every i, invoice in result.invoices {
    ahead = month_after(month, count: i + 1)
    invoice == invoice_for(result.journal, account.tariff_for(ahead), ahead)
  }

  last_day = period_of(month).last
  standing = Journal.of(account.journal.entries.filter(entry => entry.day() <= last_day)) catch _ {
    panic("dropping the latest entries can't leave an earlier one short")
  }

  invoices = List.filled_by(count, i => {
    ahead = month_after(month, count: i + 1)
    invoice_for(standing, account.tariff_for(ahead), ahead)
  })

  Preview { journal: standing, invoices }
}

pub fn Preview.lots_left(self) -> List<Lot> { @journal.stock.lots.filter(lot => lot.left > 0) }

pub fn Preview.pallets_left(self) -> Int {
  @journal.stock.lots.sum(lot => pallets_for(lot.left, lot.arrival.per_pallet))
}

pub data Rise { day: Day, rate: Price }

// The first day after `day` on which a pallet of this lot costs more.
pub fn next_rise(lot: Lot, usual: Rates, day: Day) -> Rise? {
  spec today = storage_charge(lot, usual, day).rate
  claim if result is some(rise) {
    rise.day > day and rise.rate > today and rise.rate == storage_charge(lot, usual, rise.day).rate
  }

  claim every later: Day {
    if later > day and storage_charge(lot, usual, later).rate != today {
      result is some(rise) and rise.day <= later
    }
  }

  (rates, age) = (rates_for(lot, usual), lot.age_on(day))
  first_paid = lot.arrival.free_days + 1
  rises_at = if age < first_paid and rates.rate_at(first_paid) > 0 {
    first_paid
  } else {
    (try rates.steps.first_where(step => step.from_age > max(age, first_paid))).from_age
  }

  Rise { day: lot.arrived + rises_at - 1, rate: rates.rate_at(rises_at) }
}
