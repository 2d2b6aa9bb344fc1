// An invoice's lines, each with its working.
import ../rules/invoice { Invoice }
import ../rules/journal { Journal }
import ../rules/line { Line }
import ../words/formats { money }
import ../words/lines { subtitle, title, working }
import ./bands { Swatch }

pub view Lines(invoice: Invoice, journal: Journal) {
  <div class="lines">
    <Group heading="Storage" lines={invoice.storage} invoice={invoice} journal={journal}/>
    <Group
      heading="Handling and services"
      lines={invoice.work}
      invoice={invoice}
      journal={journal}
    />
    if invoice.top_up_line() is some(line) {
      <Group heading="Minimum" lines={[line]} invoice={invoice} journal={journal}/>
    }
  </div>
}

view Group(heading: Str, lines: List<Line>, invoice: Invoice, journal: Journal) {
  if lines.is_empty() { return }

  <h3>{heading}</h3>
  for line in lines key line.subject {
    <LineRow line={line} invoice={invoice} journal={journal}/>
  }
}

view LineRow(line: Line, invoice: Invoice, journal: Journal) {
  <div class="line">
    <span class="subject">
      <strong>{title(line, journal)}</strong>
      <small>{subtitle(line, journal, invoice)}</small>
    </span>
    <span class="working">
      for i, part in line.parts() key i {
        <span class="part"><Swatch band={part.band}/>{working(part, line, invoice)}</span>
      }
    </span>
    <span class="amount">{money(line.amount())}</span>
  </div>
}
