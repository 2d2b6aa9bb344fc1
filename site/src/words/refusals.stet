// Why a change was refused, and what would get it through.
import time { YearMonth }
import ../rules/account { Refusal }
import ../rules/books { Flaw, LostInvoice, LostNote }
import ../rules/calendar { date_of }
import ../rules/journal { Journal }
import ../rules/premise { Premise }
import ../rules/renaming { Obstacle }
import ../rules/stock { Shortage, Wanted, wanted_from }
import ./formats { counted, full_date, month_title }
import ./notes { note_number }

const entry_gone = "This entry has been changed or removed in another tab."

// `changed` is the id of the entry that was being added, amended or removed.
pub fn explain(refusal: Refusal, journal: Journal, changed: Int) -> Text {
  match refusal {
    :short(shortage) => explain_shortage(shortage, journal, changed)
    :lot_code_taken(code) => "There's already a lot {code}. Give this one its own code."
    :entry_gone => entry_gone
    :out_of_ids => "This trader's entries have used up their numbers. Add this under a new trader."
  }
}

// What a form says once this premise no longer holds.
pub fn explain_overtaken(premise: Premise) -> Text {
  match premise {
    :entry(_) => entry_gone
    :goods(_, _) => "These goods have changed since the form was opened. Cancel, and open it again."
    else => "What this form was opened for has changed since, so it can't be saved. Cancel, and open it again."
  }
}

pub fn explain_obstacle(obstacle: Obstacle, name: Str, journal: Journal) -> Text {
  harm = match obstacle {
    :blank_name => return "The name is blank."
    :short(shortage) => explain_left_short(shortage, journal)
    :redrawn(day) => "That would take a withdrawal on {full_date(date_of(day))} from other lots."
  }

  "These goods would join those already called {name}, and oldest first would draw on both. {harm} Choose another name, or first edit the withdrawals to name their lots."
}

// `noted` is a month with an issued note, which reopening `month` would open.
pub fn explain_kept_closed(month: YearMonth, noted: YearMonth) -> Text {
  which = if noted == month { "it" } else { "that would open {month_title(noted)}, which" }
  "{month_title(month)} can't be reopened, since {which} has an issued note. Correct its entries instead."
}

pub fn explain_flaw(flaw: Flaw) -> Text {
  match flaw {
    :unreadable => "That isn't a backup from this page, or it has been damaged."
    :blank_name => "In that backup, a name or a lot's code is blank."
    :repeated_code(trader, code) => "In that backup, {trader} has two lots called {code}."
    :out_of_turn(trader, month) =>
      "In that backup, {trader}'s invoice for {month_title(month)} was issued out of turn."
    :blank_reason => "In that backup, a note's reason is blank."
    :misstated(trader, month) =>
      "In that backup, what {trader} was billed for {month_title(month)} doesn't match the entries."
  }
}

pub fn explain_loss(invoices: [LostInvoice], notes: [LostNote]) -> Text {
  if notes.is_empty() { return explain_lost_invoices(invoices) }

  first = notes[0]
  more = if notes.size == 1 { "" } else { ", and {counted(notes.size - 1, "other")}" }
  which = "{first.trader}'s note {note_number(first.month, first.position, first.number)}{more}"
  if invoices.is_empty() {
    return "This takes back {which}. The same difference could then be credited or debited twice."
  }

  "{explain_lost_invoices(invoices)} It also takes back {which}."
}

fn explain_lost_invoices(lost: [LostInvoice]) -> Text {
  require not lost.is_empty()

  more = if lost.size == 1 { "" } else { ", and {counted(lost.size - 1, "other")}" }
  which = "{lost[0].trader}'s invoice for {month_title(lost[0].month)}{more}"
  if lost.all(it => it.is_relabeled) {
    return "This takes back {which}. A reprint would then have other names or another number."
  }

  "This takes back {which}. Days that you've already billed could then be billed again."
}

fn explain_shortage(shortage: Shortage, journal: Journal, changed: Int) -> Text {
  order = shortage.order
  if order.id != changed { return explain_left_short(shortage, journal) }

  (what, day) = (name_of(wanted_from(order.source), journal), full_date(date_of(order.day)))
  if shortage.available == 0 { return "On {day} there's nothing to take from {what}." }
  "On {day} you can take only {counted(shortage.available, "carton")} from {what}."
}

fn explain_left_short(shortage: Shortage, journal: Journal) -> Text {
  order = shortage.order
  (what, day) = (name_of(wanted_from(order.source), journal), full_date(date_of(order.day)))
  missing = counted(order.cartons - shortage.available, "carton")
  "That would leave the withdrawal from {what} on {day} short by {missing}."
}

fn name_of(wanted: Wanted, journal: Journal) -> Text {
  match wanted {
    :goods(key) =>
      journal.stock.lots.first_where(lot => lot.goods_key == key)?.arrival.goods else key
    :lot(id) => if journal.stock.lot(id) is some(lot) {
      "lot {lot.arrival.lot}"
    } else {
      "that lot"
    }
  }
}
