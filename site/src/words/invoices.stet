// How a paper refers to an invoice. `position` is the trader's place in the books.
import time { YearMonth }
import ../rules/account { Account }
import ./formats { month_title, number_of }

pub fn invoice_number(account: Account, position: Int, month: YearMonth) -> Text {
  number_of(month, position, account.revision(month))
}

pub fn what_it_replaces(account: Account, position: Int, month: YearMonth) -> Text? {
  revision = account.revision(month)
  if revision == 0 { return none }
  "Replaces No. {number_of(month, position, revision - 1)}"
}

pub fn what_it_corrects(account: Account, position: Int, month: YearMonth) -> Text {
  if not account.standing(month).has_invoice { return had_no_invoice(month) }
  "Corrects invoice No. {invoice_number(account, position, month)}"
}

pub fn had_no_invoice(month: YearMonth) -> Text { "{month_title(month)} had no invoice" }
