// What the stock would cost if it stayed: a card beside the invoice, and a tab of its own.
import icons { Icon }
import ../desk
import ../desk/store
import ../rules/invoice { Invoice }
import ../rules/lot { Lot }
import ../rules/preview { next_rise, preview_after }
import ../words/formats { aed, counted, day_seen_from, money, month_name, month_title, short_day }
import ./line_row { Lines }
import ./paper { BothParties, Totals }
import ./strip { percent }

const months_shown = 6

live preview = preview_after(desk.account, desk.month, months_shown)
live last_day = desk.invoice_as_issued.period().last

pub view PreviewCard(on.open) {
  next = @preview.invoices[0]

  if next.is_empty() { return }

  <button
    class="plain panel teaser"
    aria-label="See the cost of another month"
    on.click={on.open()}
  >
    <span>
      <small>"If it all stays through {month_name(next.month)}"</small>
      <strong>{aed(next.total())}</strong>
    </span>
    <Icon name={icons.arrow_right}/>
  </button>
}

pub view PreviewPanel() {
  var ahead = 0
  live invoice = @preview.invoices[@ahead]

  if @invoice.is_empty() {
    <div class="panel">
      <div class="empty">
        <h2>"Nothing is left at the end of {month_title(desk.month)}"</h2>
        <p>"So another month would cost nothing."</p>
        <p>"This is a preview, and bills nobody."</p>
      </div>
      <Whose/>
    </div>
  } else {
    <div class="workspace">
      <article class="panel preview" aria-label="Preview">
        <h2>"If it all stays through {month_title(@invoice.month)}"</h2>
        <p class="muted premise">
          "The {counted(@preview.pallets_left(), "pallet")} left at the end of {short_day(@last_day)}, "
          "with nothing coming or going afterward. This is a preview, and bills nobody."
        </p>
        <Whose/>
        <Lines invoice={@invoice} journal={@preview.journal}/>
        <Totals invoice={@invoice}/>
      </article>
      <aside class="screen-only">
        <Months invoices={@preview.invoices} ahead={edit @ahead}/>
        <Rises lots={@preview.lots_left()}/>
      </aside>
    </div>
  }
}

view Whose() {
  <BothParties
    parties={desk.account.parties_today(store.books.warehouse)}
    from="Warehouse"
    to="Trader"
  />
}

view Months(invoices: List<Invoice>, edit ahead: Int) {
  live dearest = invoices.map(invoice => invoice.total().units).max() else 0
  live so_far = invoices[..@ahead + 1].sum(invoice => invoice.total())

  <section class="panel">
    <h2>"The longer it stays"</h2>
    <div class="months">
      for i, invoice in invoices key i {
        <button class="plain month" aria-pressed={i == @ahead} on.click={@ahead = i}>
          <span class="month-name">{month_name(invoice.month)}</span>
          <span><i style.width="{percent(invoice.total().units, @dearest)}%"></i></span>
          <span class="cost">{money(invoice.total())}</span>
        </button>
      }
    </div>
    <p class="so-far">
      "Staying {counted(@ahead + 1, "more month")} comes to "
      <strong>{aed(@so_far)}</strong>
      " with VAT."
    </p>
  </section>
}

view Rises(lots: List<Lot>) {
  <section class="panel">
    <h2>"Ship before the rate rises"</h2>
    <ul class="list">
      for lot in lots key lot.id {
        <li>
          <div>
            "{lot.arrival.goods}"<small>"{lot.arrival.lot} · {counted(lot.left, "carton")}"</small>
          </div>
          <span class="rise">
            if next_rise(lot, @preview.invoices[0].tariff.rates, @last_day) is some(rise) {
              "{money(rise.rate)} from {day_seen_from(rise.day, @last_day)}"
            } else {
              "At its top rate"
            }
          </span>
        </li>
      }
    </ul>
  </section>
}
