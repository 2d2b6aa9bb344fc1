// An invoice's lines, each of which opens into its strip of days.
import icons { Icon }
import ../desk
import ../rules/calendar { date_of }
import ../rules/invoice { Invoice }
import ../rules/journal { Journal }
import ../rules/line { Line }
import ../words/days { story }
import ../words/formats { long_day, money }
import ../words/lines { subtitle, title, working }
import ./bands { Swatch }
import ./strip { Bar, Glance, Strip, percent }

pub view Lines(invoice: Invoice, journal: Journal) {
  <div class="lines">
    <Group heading="Storage" lines={invoice.storage} invoice={invoice} journal={journal}/>
    <Group
      heading="Handling and services"
      lines={invoice.work}
      invoice={invoice}
      journal={journal}
    />
    if invoice.top_up_line() is some(line) {
      <Group heading="Minimum" lines={[line]} invoice={invoice} journal={journal}/>
    }
  </div>
}

view Group(heading: Str, lines: List<Line>, invoice: Invoice, journal: Journal) {
  if lines.is_empty() { return }

  <h3>{heading}</h3>
  for line in lines key line.subject {
    <LineRow line={line} invoice={invoice} journal={journal}/>
  }
}

view LineRow(line: Line, invoice: Invoice, journal: Journal) {
  var is_open = false
  live bars = bars_of(line, invoice)

  <div class="line" class.open={@is_open}>
    <button class="plain summary" aria-expanded={@is_open} on.click={@is_open = not @is_open}>
      <span class="chevron screen-only"><Icon name={icons.chevron_right}/></span>
      <span class="subject">
        <strong>{title(line, journal)}</strong>
        <small>{subtitle(line, journal, invoice)}</small>
      </span>
      <span class="glimpse"><Glance bars={@bars}/></span>
      <span class="working">
        for i, part in line.parts() key i {
          <span class="part"><Swatch band={part.band}/>{working(part, line, invoice)}</span>
        }
      </span>
      <span class="amount">{money(line.amount())}</span>
    </button>
    if @is_open {
      index = min(desk.chosen_day, line.days.size - 1)
      told = story(line, index, journal, invoice)
      <div class="days" class.toward-minimum={line.subject == :minimum}>
        <Strip
          label="Days of {title(line, journal)}"
          period={line.period}
          bars={@bars}
          chosen={index}
          on.choose={desk.pick_date(date_of(line.period.first + value))}
        />
        <p class="story" aria-live="polite">
          <strong>"{long_day(line.period.first + index)}: {told.sum}"</strong>
          <span>{told.notes.join(" ")}</span>
        </p>
      </div>
    }
  </div>
}

fn bars_of(line: Line, invoice: Invoice) -> List<Bar> {
  // The minimum's strip shows the other charges climbing toward it.
  if line.subject == :minimum {
    return invoice.running_totals().map(earned => {
      Bar { height: percent(earned.units, invoice.tariff.minimum.units), band: :flat }
    })
  }

  tallest = line.days.map(charge => charge.quantity).max() else 0
  line.days.map(charge => Bar {
    height: percent(charge.quantity, tallest),
    band: charge.band,
    label: if charge.quantity == 0 { "" } else { "{charge.quantity}" },
    blocks: if line.subject is :storage(_) | :handling_in { charge.quantity } else { 1 },
  })
}
