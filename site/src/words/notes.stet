// What the page says about credit and debit notes.
import time { YearMonth }
import ../rules/account { DraftNote }
import ../rules/tariff { Aed }
import ./formats { aed, month_title, number_of }

pub fn note_kind(amount: Aed) -> Text {
  if amount < 0 { "Credit note" } else { "Debit note" }
}

// It leaves out the month's revision.
pub fn note_number(month: YearMonth, position: Int, number: Int) -> Text {
  "{number_of(month, position, 0)}-N{number}"
}

// What a correction does to the notes that wait.
pub fn correction_effect(before: [DraftNote], after: [DraftNote]) -> List<Text> {
  var sentences = after.map(draft => {
    earlier = before.first_where(it => it.month == draft.month)?.amount else draft.amount
    instead = if earlier == draft.amount { "" } else { ", and not {settled(earlier)}" }
    "{month_title(draft.month)} would be {settled(draft.amount)}{instead}."
  })

  for ended in before.filter(draft => not after.any(it => it.month == draft.month)) {
    sentences.push("{month_title(ended.month)} would no longer be {settled(ended.amount)}.")
  }

  if sentences.is_empty() { ["No closed month would be credited or debited."] } else { sentences }
}

fn settled(amount: Aed) -> Text {
  if amount < 0 { "credited {aed(-amount)}" } else { "debited {aed(amount)}" }
}
