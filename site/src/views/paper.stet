// The parts that an invoice, a note and a preview are made of.
import browser
import icons { Icon }
import time { Date }
import ../rules/account { Parties, Party }
import ../rules/invoice { Invoice }
import ../rules/tariff { Aed, Tariff }
import ../words/formats { aed, full_date, money }
import ../words/terms { terms }

pub view Paper(label: Str, children: view()) {
  <article class="sheet" aria-label={label}>children()</article>
}

pub view PaperBar(text: Str, on.download, children: view()) {
  <div class="issue-bar screen-only">
    <p>{text}</p>
    <button
      class="ghost icon"
      aria-label="Download the days as CSV"
      data-tip="Download the days as CSV"
      on.click={on.download()}
    >
      <Icon name={icons.sheet}/>
    </button>
    <button
      class="ghost icon"
      aria-label="Print"
      data-tip="Print, or save as PDF"
      on.click={Window.print()}
    >
      <Icon name={icons.printer}/>
    </button>
    children()
  </div>
}

// `refers_to` is a line about an earlier invoice, such as the one that this replaces or corrects.
pub view Letterhead(
  title: Str,
  reference: Str,
  refers_to: Text?,
  due: Aed?,
  issued_on: Date?,
  parties: Parties,
) {
  <header>
    <div>
      <h2>{title}</h2>
      <p class="reference">{reference}</p>
      if refers_to is some(text) { <p class="refers-to">{text}</p> }
    </div>
    if due is some(amount) {
      <p class="due"><Stamp issued_on={issued_on}/><strong>{aed(amount)}</strong></p>
    }
  </header>
  <BothParties parties={parties} from="From" to="To"/>
}

view Stamp(issued_on: Date?) {
  if issued_on is some(date) {
    <span class="stamp issued">"Issued {full_date(date)}"</span>
  } else {
    <span class="stamp">"Draft"</span>
  }
}

// `from` and `to` say what each of them is on this paper.
pub view BothParties(parties: Parties, from: Str, to: Str) {
  <div class="parties">
    <Named role={from} party={parties.from}/>
    <Named role={to} party={parties.to}/>
  </div>
}

view Named(role: Str, party: Party) {
  <p class="party">
    <small>{role}</small><strong>{party.name}</strong><span>{party.address}</span>
  </p>
}

pub view Totals(invoice: Invoice) {
  <dl class="totals">
    <div><dt>"Subtotal"</dt><dd>{money(invoice.subtotal())}</dd></div>
    <div><dt>"VAT at {invoice.tariff.vat_percent}%"</dt><dd>{money(invoice.vat())}</dd></div>
    <div class="total"><dt>"Total"</dt><dd>{aed(invoice.total())}</dd></div>
  </dl>
}

pub view Terms(tariff: Tariff) { <p class="terms">{terms(tariff)}</p> }
