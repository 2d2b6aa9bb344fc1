// The invoice as it's sent, which is also what the page prints.
import ../desk
import ../rules/account { Party }
import ../rules/invoice { Invoice }
import ../words/formats { aed, money, month_title }
import ../words/terms { terms }
import ./issuing { IssueBar, Stamp }
import ./line_row { Lines }

pub view Sheet() {
  live invoice = desk.invoice
  live parties = desk.account.parties_for(desk.month, desk.books.warehouse)

  <article class="sheet" aria-label="Invoice">
    if not @invoice.is_empty() { <IssueBar/> }
    <header>
      <div>
        <h2>"Storage invoice"</h2>
        <p class="reference">"{month_title(@invoice.month)} · No. {desk.invoice_number}"</p>
        if desk.replaced_number is some(number) { <p class="replaces">"Replaces No. {number}"</p> }
      </div>
      if not @invoice.is_empty() {
        <p class="due"><Stamp/><strong>{aed(@invoice.total())}</strong></p>
      }
    </header>
    <div class="parties">
      <Named role="From" party={@parties.from}/>
      <Named role="To" party={@parties.to}/>
    </div>
    if @invoice.is_empty() {
      <div class="empty">
        <h3>"Nothing to bill for {month_title(@invoice.month)}"</h3>
        <p>"No goods were here and no work was done, so the minimum doesn't apply either."</p>
        if not desk.account.is_closed(@invoice.month) {
          <button class="primary screen-only" on.click={desk.open_form(:new_arrival)}>
            "Record an arrival"
          </button>
        }
      </div>
    } else {
      <Lines invoice={@invoice} journal={desk.invoiced_journal}/>
      <Totals invoice={@invoice}/>
      <p class="terms">{terms(@invoice.tariff)}</p>
    }
  </article>
}

view Named(role: Str, party: Party) {
  <p class="party">
    <small>{role}</small><strong>{party.name}</strong><span>{party.address}</span>
  </p>
}

pub view Totals(invoice: Invoice) {
  <dl class="totals">
    <div><dt>"Subtotal"</dt><dd>{money(invoice.subtotal())}</dd></div>
    <div><dt>"VAT at {invoice.tariff.vat_percent}%"</dt><dd>{money(invoice.vat())}</dd></div>
    <div class="total"><dt>"Total"</dt><dd>{aed(invoice.total())}</dd></div>
  </dl>
}
