// What a note shows: a month as it had been billed, beside the same month as it should be.
import time { YearMonth }
import ./account { Account }
import ./invoice { Reckoning, invoice_for }
import ./line { Line, Subject, flat_line, worth, worth_of }
import ./tariff { Aed }

pub data Comparison { billed: Reckoning, right: Reckoning }

// A month's notes are numbered from 1, and the number after its last is the draft's.
pub fn comparison_for(account: Account, month: YearMonth, number: Size) -> Comparison {
  Comparison {
    billed: reckoning_after(account, month, number - 1),
    right: reckoning_after(account, month, number),
  }
}

fn reckoning_after(account: Account, month: YearMonth, note_count: Size) -> Reckoning {
  journal = account.journal_after_notes(month, note_count)
  Reckoning { invoice: invoice_for(journal, account.tariff_for(month), month), journal }
}

// One line on both sides. A side that doesn't have it gets a line of empty days.
pub data Pair { billed: Line, right: Line }

pub fn Pair.difference(self) -> Aed { @right.amount() - @billed.amount() }

pub fn Comparison.pairs(self) -> List<Pair> {
  paired(@billed.invoice.lines(), @right.invoice.lines())
}

spec fn gap(pair: Pair) -> Int { worth(pair.right.days) - worth(pair.billed.days) }

pub fn Comparison.rows(self) -> List<Pair> {
  claim result.sum(gap) == @right.invoice.subtotal().units - @billed.invoice.subtotal().units
  claim every row in result { gap(row) != 0 }

  @pairs().filter(pair => pair.difference() != 0)
}

fn paired(billed: [Line], right: [Line]) -> List<Pair> {
  claim result.sum(gap) == worth_of(right) - worth_of(billed)
  claim every pair in result { pair.billed.subject == pair.right.subject }

  var pairs = List<Pair>(), unpaired: List<Line> = copy right
  for done, line in billed {
    invariant pairs.sum(gap) + worth_of(unpaired) == worth_of(right) - worth_of(billed[..done])

    if unpaired.find_where(it => it.subject == line.subject) is some(at) {
      pairs.push(Pair { billed: line, right: unpaired.remove(at) })
    } else {
      pairs.push(Pair { billed: line, right: emptied(line) })
    }
  }

  for done, line in unpaired {
    invariant pairs.sum(gap) + worth_of(unpaired[done..]) == worth_of(right) - worth_of(billed)

    pairs.push(Pair { billed: emptied(line), right: line })
  }

  pairs.sorted_by(pair => place_of(pair.right.subject))
}

fn emptied(line: Line) -> Line { flat_line(line.subject, line.period, 0, _ => 0) }

// They're in the same order as on an invoice.
table place_of(subject: Subject) -> Int {
  :storage(_)   => 0
  :handling_in  => 1
  :handling_out => 2
  :service(_)   => 3
  :minimum      => 4
}
