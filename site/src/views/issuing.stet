// Where the month's invoice stands, and what can be done with it.
import browser
import widgets/toasts
import ../desk
import ../desk/changes
import ../desk/clock
import ../desk/questions
import ../rules/invoice { invoice_for }
import ../words/formats { full_date, month_name, month_title, total_change }
import ../words/refusals { explain_kept_closed }
import ../words/statement { daily_statement }
import ./paper { PaperBar }

pub view IssueBar(number: Str) {
  <PaperBar text={advice()} on.download={download_statement(number)}>
    if desk.account.can_issue(desk.month, clock.today) {
      <button class="primary small" on.click={issue()}>"Issue invoice"</button>
    } else if desk.account.closed_through() == desk.month {
      <button class="small" on.click={reopen()}>"Reopen"</button>
    }
  </PaperBar>
}

fn advice() -> Text {
  if not desk.standing.is_open {
    return "This month is closed, so a change to it is a correction."
  }

  if clock.today < desk.month.last_day() {
    return "Priced through {full_date(desk.month.last_day())}, as if nothing else moves."
  }

  if desk.account.next_to_issue() is some(due) and due < desk.month {
    return "Issue {month_title(due)} before this one."
  }

  if not desk.waiting.is_empty() { return "The notes that wait have to be issued first." }
  if desk.standing == :empty_replacement {
    return "Issue this for 0.00, to replace the invoice that was sent."
  }

  "Open any line to see its days."
}

fn issue() {
  (at, month, today) = (desk.position, desk.month, clock.today)
  changes.change_books(books => _ = books.accounts[at].issue(month, today, books.warehouse))
  changes.offer_undo("Issued the invoice for {month_title(month)}.")
}

action reopen() {
  skip if running

  month = desk.month
  if desk.account.note_opened_by(month) is some(note) {
    toasts.show(explain_kept_closed(month, note.month), kind: :error, duration: 10s)
    return
  }

  sent = desk.invoice_as_issued.total()
  repriced = invoice_for(desk.account.journal, desk.account.tariff, month).total()
  change = if repriced == sent { "" } else { " {total_change(month, sent, repriced)}" }
  detail = "It becomes a draft again, priced by today's tariff.{change} If you've sent it, send the new one in its place."
  if await questions.confirm("Reopen {month_title(month)}?", detail, "Reopen the month") {
    changes.change_account(account => _ = account.reopen(month))
  }
}

fn download_statement(number: Str) {
  text = daily_statement(desk.invoice_as_issued, desk.reckoning_as_issued.journal)
  Files.download(File([text], "invoice-{number}.csv"))
}
