// All of a trader's entries, with the newest first.
import fields
import icons { Icon }
import time { Date }
import extra/data_table { DataTable }
import widgets/toasts
import ../desk
import ../desk/changes
import ../desk/open_form
import ../desk/questions
import ../rules/account { Refusal }
import ../rules/entries { Entry }
import ../rules/journal { Journal, cartons_gained }
import ../rules/lot { pallets_for }
import ../words/days { shares }
import ../words/formats { counted, full_date, money }
import ../words/notes { correction_effect }
import ../words/refusals { explain }

type Kind = arrival | withdrawal | service

table label(kind: Kind) -> Str {
  :arrival    => "Arrival"
  :withdrawal => "Withdrawal"
  :service    => "Service"
}

data Row { id: Int, date: Date, kind: Kind, what: Text, details: Text, cartons: Int?, balance: Int }
pub Row is fields.Fields

fn rows_of(journal: Journal) -> List<Row> {
  var rows = List<Row>(), balance = 0
  for entry in journal.entries {
    gained = cartons_gained(entry)
    balance += gained
    (kind, what, details) = describe(entry, journal)
    cartons: Int? = if gained == 0 { none } else { gained }
    rows.push(Row { id: entry.id, date: entry.date, kind, what, details, cartons, balance })
  }

  rows.reversed()
}

fn describe(entry: Entry, journal: Journal) -> (Kind, Text, Text) {
  match entry.movement {
    :arrival(it) => {
      pallets = counted(pallets_for(it.cartons, it.per_pallet), "pallet")
      (:arrival, it.goods, "{it.lot} · {pallets} · {counted(it.free_days, "free day")}")
    }
    :withdrawal(it) => {
      (goods, how) = match it.source {
        :oldest(name) => (name, "oldest first")
        :lot(id) => (journal.stock.lot(id)?.arrival.goods else "", "named lot")
      }

      reference = if it.reference.is_empty() { "" } else { " · {it.reference}" }
      (:withdrawal, goods, "{shares(journal, entry.id)} ({how}){reference}")
    }
    :service(it) => (:service, it.name, "{it.quantity.with_commas()} × {money(it.price)}")
  }
}

pub view Movements() {
  live rows = rows_of(desk.account.journal)
  live kinds =
    Kind.all.map(kind => data_table.FilterOption { value: kind.name, label: label(kind) })
  live columns = [
    data_table.column("date", "Date"),
    data_table.column("kind", "Kind", options: @kinds),
    data_table.column("what", "Goods or service"),
    data_table.column("details", "Details", sortable: false, cell_class: "wrap"),
    data_table.column("cartons", "Cartons"),
    data_table.column("balance", "In stock after", sortable: false, searchable: false),
    data_table.actions_column("Changes", width: 160),
  ]
  live table = data_table.table(@rows, row => "{row.id}", @columns)

  <div class="panel">
    <DataTable
      table={@table}
      label="Movements"
      empty="Nothing has moved yet. Start with an arrival."
    >
      view buttons() {
        if not desk.account.journal.stock.lots.is_empty() {
          <button on.click={open_form.show(:rename_goods)}>
            <Icon name={icons.text_cursor_input}/>"Rename goods"
          </button>
        }
      }
      view cell(row, field) {
        match field {
          "date" => "{full_date(row.date)}"
          "kind" => <span
            class="badge"
            class.success={row.kind == :arrival}
            class.warning={row.kind == :withdrawal}
          >
            {label(row.kind)}
          </span>
          "cartons" => if row.cartons is some(count) {
            "{if count > 0 { "+" } else { "−" }}{count.abs().with_commas()}"
          }
          "balance" => "{row.balance.with_commas()}"
          "actions" => <RowButtons row={row}/>
          else => "{@table.cell_text(row, field)}"
        }
      }
    </DataTable>
  </div>
}

view RowButtons(row: Row) {
  name = "{row.what} {row.kind.name} of {full_date(row.date)}"

  <span class="row-buttons">
    if desk.account.is_closed(row.date.year_month()) {
      <small class="muted" data-tip="Its month is closed, so a change to it is a correction.">
        if is_corrected(row) { "Corrected" } else { "Invoiced" }
      </small>
    }
    <button
      class="ghost icon small"
      aria-label="Edit {name}"
      data-tip="Edit"
      on.click={edit_entry(row.id)}
    >
      <Icon name={icons.pencil}/>
    </button>
    <button
      class="ghost icon small"
      aria-label="Remove {name}"
      data-tip="Remove"
      on.click={remove(row.id, name)}
    >
      <Icon name={icons.trash_2}/>
    </button>
  </span>
}

fn is_corrected(row: Row) -> Bool {
  issued = desk.account.issue_of(row.date.year_month()) else return true
  desk.account.corrections[issued.as_of..].any(it => it.id == row.id)
}

fn edit_entry(id: Int) {
  if desk.account.journal.entry(id) is some(entry) { open_form.show(:entry(entry)) }
}

action remove(id: Int, name: Text) {
  skip if running

  if desk.account.is_correction(desk.account.journal.entry(id)?.date, none) {
    var changed = copy desk.account
    changed.remove(id) catch refusal { return refuse_removal(refusal, id) }
    effect = correction_effect(desk.waiting, changed.waiting()).join(" ")
    if not await questions.confirm("Remove the {name}?", effect, "Remove as a correction") {
      return
    }
  }

  changes.change_account(account => account.remove(id)) catch refusal {
    return refuse_removal(refusal, id)
  }

  changes.offer_undo("Removed the {name}.")
}

fn refuse_removal(refusal: Refusal, id: Int) {
  toasts.show(
    "It can't be removed. {explain(refusal, desk.account.journal, id)}",
    kind: :error,
    duration: 10s,
  )
}
