// The invoice as it's sent, which is also what the page prints.
import ../desk
import ../words/formats { month_title }
import ./issuing { IssueBar }
import ./line_row { Lines }
import ./notes { MonthsNotes }
import ./paper { Letterhead, Paper, Terms, Totals }

pub view Sheet(on.open_note) {
  live invoice = desk.invoice_as_issued
  live parties = desk.account.parties_for(desk.month, desk.books.warehouse)
  live issued_on = desk.account.issue_of(desk.month)?.on

  // A reopened month has an invoice even if it's empty, to replace the one that was sent.
  live has_invoice = if desk.account.is_closed(desk.month) {
    @issued_on is not none
  } else {
    not @invoice.is_empty() or desk.replaced_number is not none
  }

  <Paper label="Invoice">
    if @has_invoice { <IssueBar/> }
    <Letterhead
      title="Storage invoice"
      reference="{month_title(@invoice.month)} · No. {desk.invoice_number}"
      refers_to={desk.replaced_number.map(number => "Replaces No. {number}")}
      due={if @has_invoice { @invoice.total() } else { none }}
      issued_on={@issued_on}
      parties={@parties}
    />
    if not @has_invoice and not desk.invoice_as_corrected.is_empty() {
      <div class="empty">
        <h3>"{month_title(@invoice.month)} had no invoice"</h3>
        <p>"It was closed without one, so it's billed by notes."</p>
      </div>
    } else if @invoice.is_empty() {
      <div class="empty">
        <h3>"Nothing to bill for {month_title(@invoice.month)}"</h3>
        <p>"No goods were here and no work was done, so the minimum doesn't apply either."</p>
        if not desk.account.is_closed(@invoice.month) {
          <button class="primary screen-only" on.click={desk.open_form(:new_arrival)}>
            "Record an arrival"
          </button>
        }
      </div>
      if @has_invoice { <Totals invoice={@invoice}/> }
    } else {
      <Lines invoice={@invoice} journal={desk.reckoning_as_issued.journal}/>
      <Totals invoice={@invoice}/>
      <Terms tariff={@invoice.tariff}/>
    }
    <MonthsNotes on.open={on.open_note()}/>
  </Paper>
}
