// The invoice as it's sent, which is also what the page prints.
import ../desk
import ../desk/open_form
import ../desk/store
import ../words/formats { month_title }
import ../words/invoices { had_no_invoice, invoice_number, what_it_replaces }
import ./issuing { IssueBar }
import ./line_row { Lines }
import ./notes { MonthsNotes }
import ./paper { Letterhead, Paper, Terms, Totals }

pub view Sheet(on.open_note) {
  live invoice = desk.invoice_as_issued
  live number = invoice_number(desk.account, desk.position, desk.month)
  live parties = desk.account.parties_for(desk.month, store.books.warehouse)

  <Paper label="Invoice">
    if desk.standing.has_invoice { <IssueBar number={@number}/> }
    <Letterhead
      title="Storage invoice"
      reference="{month_title(desk.month)} · No. {@number}"
      refers_to={what_it_replaces(desk.account, desk.position, desk.month)}
      due={if desk.standing.has_invoice { @invoice.total() } else { none }}
      issued_on={desk.account.issue_of(desk.month)?.on}
      parties={@parties}
    />
    if desk.standing == :billed_by_notes {
      <div class="empty">
        <h3>{had_no_invoice(desk.month)}</h3>
        <p>"It was closed without one, so it's billed by notes."</p>
      </div>
    } else if @invoice.is_empty() {
      <NothingToBill/>
    } else {
      <Lines invoice={@invoice} journal={desk.reckoning_as_issued.journal}/>
    }
    if desk.standing.has_invoice { <Totals invoice={@invoice}/> }
    if not @invoice.is_empty() { <Terms tariff={@invoice.tariff}/> }
    <MonthsNotes on.open={on.open_note()}/>
  </Paper>
}

view NothingToBill() {
  <div class="empty">
    <h3>"Nothing to bill for {month_title(desk.month)}"</h3>
    <p>"No goods were here and no work was done, so the minimum doesn't apply either."</p>
    if desk.standing.is_open {
      <button class="primary screen-only" on.click={open_form.show(:new_arrival)}>
        "Record an arrival"
      </button>
    }
  </div>
}
