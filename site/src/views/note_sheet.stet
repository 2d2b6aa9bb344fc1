// A credit or debit note as it's sent, which is also what the page prints while it's open.
import browser
import ../desk
import ../desk/store
import ../rules/account { Numbered }
import ../rules/comparison { Comparison, comparison_for }
import ../rules/tariff { Aed }
import ../words/formats { money, month_title }
import ../words/invoices { what_it_corrects }
import ../words/lines { naming_side, row_details, title }
import ../words/notes { note_kind, note_number }
import ../words/statement { note_statement }
import ./paper { Letterhead, Paper, PaperBar, Terms }

pub view NoteSheet(note: Numbered) {
  live comparison = comparison_for(desk.account, note.month, note.number)
  live number = note_number(note.month, desk.position, note.number)

  fn download() {
    Files.download(File([note_statement(@comparison)], "note-{@number}.csv"))
  }

  <Paper label={note_kind(note.amount)}>
    <PaperBar
      text={
        if note.issued is none {
          "This draft follows any further corrections."
        } else {
          "This note stays as it was issued."
        }
      }
      on.download={download()}
    />
    <Letterhead
      title={note_kind(note.amount)}
      reference="{month_title(note.month)} · No. {@number}"
      refers_to={what_it_corrects(desk.account, desk.position, note.month)}
      due={max(note.amount, -note.amount)}
      issued_on={note.issued?.on}
      parties={note.issued?.parties else desk.account.parties_today(store.books.warehouse)}
    />
    if note.issued is some(issued) {
      <p class="reason"><small>"Reason"</small><span>{issued.reason}</span></p>
    }
    <Differences comparison={@comparison}/>
    <Terms tariff={@comparison.right.invoice.tariff}/>
  </Paper>
}

view Differences(comparison: Comparison) {
  (billed, right) = (comparison.billed.invoice, comparison.right.invoice)

  <table class="differences">
    <thead>
      <tr>
        for heading in ["Item", "Billed", "Correct", "Difference"] {
          <th scope="col">{heading}</th>
        }
      </tr>
    </thead>
    <tbody>
      for row in comparison.rows() key row.right.subject {
        <tr>
          <th scope="row">
            <strong>{title(row.right, naming_side(row, comparison).journal)}</strong>
            for i, detail in row_details(row, comparison) key i { <small>{detail}</small> }
          </th>
          <AmountCells billed={row.billed.amount()} right={row.right.amount()}/>
        </tr>
      }
    </tbody>
    <tbody class="sums">
      <tr>
        <th scope="row">"Subtotal"</th>
        <AmountCells billed={billed.subtotal()} right={right.subtotal()}/>
      </tr>
      <tr>
        <th scope="row">"VAT at {right.tariff.vat_percent}%"</th>
        <AmountCells billed={billed.vat()} right={right.vat()}/>
      </tr>
      <tr class="grand">
        <th scope="row">"Total, AED"</th>
        <AmountCells billed={billed.total()} right={right.total()}/>
      </tr>
    </tbody>
  </table>
}

view AmountCells(billed: Aed, right: Aed) {
  <td>{money(billed)}</td>
  <td>{money(right)}</td>
  <td class="difference">{money(right - billed)}</td>
}
