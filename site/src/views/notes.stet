// A trader's credit and debit notes: one that's open, and a list of them all.
import time { YearMonth }
import ../desk
import ../desk/open_form
import ../rules/account { Numbered }
import ../words/formats { aed, counted, full_date, money }
import ../words/notes { note_kind, note_number }
import ./note_sheet { NoteSheet }

// A draft stays chosen once it's issued, since it keeps its number.
data Choice { position: Int, month: YearMonth, number: Int }

var choice: Choice? = none

fn choice_of(note: Numbered) -> Choice {
  Choice { position: desk.position, month: note.month, number: note.number }
}

pub view WaitingNotice(on.open) {
  if desk.waiting.is_empty() { return }

  <div class="waiting alert warning screen-only">
    <p role="status">
      "{counted(desk.waiting.size, "note")} waiting, to be issued before the next invoice."
    </p>
    <button
      class="small"
      on.click={
        @choice = none
        on.open()
      }
    >
      "See the notes"
    </button>
    <button class="primary small" on.click={open_form.show(:notes)}>"Issue the notes"</button>
  </div>
}

pub view Notes() {
  live shown: Numbered? =
    desk.notes.get(desk.notes.find_where(it => choice_of(it) == @choice) else 0)

  if @shown is some(note) {
    <div class="workspace">
      <NoteSheet note={note}/>
      <aside class="screen-only">
        <section class="panel">
          <h2>"Credit and debit notes"</h2>
          <div class="scroller"><NoteList notes={desk.notes} shown={choice_of(note)}/></div>
        </section>
      </aside>
    </div>
  } else {
    <div class="panel empty">
      <h2>"No credit or debit notes"</h2>
      <p>
        "If a correction changes what a closed month costs, a note for the difference waits here."
      </p>
    </div>
  }
}

// The open month's notes, for its invoice to list on screen.
pub view MonthsNotes(on.open) {
  live notes = desk.notes.filter(it => it.month == desk.month).sorted_by(it => it.number)

  if @notes.is_empty() { return }

  <section class="months-notes screen-only" aria-label="This month's notes">
    <h3>"Notes"</h3>
    <NoteList notes={@notes} shown={none} on.open={on.open()}/>
    <p class="net">
      <span>
        if @notes.all(it => it.issued is not none) {
          "Net total"
        } else {
          "Net total, without the draft"
        }
      </span>
      <strong>{aed(desk.account.net_total(desk.month))}</strong>
    </p>
  </section>
}

view NoteList(notes: List<Numbered>, shown: Choice?, on.open) {
  for note in notes key (note.month, note.number) {
    <button
      class="plain listed-note"
      aria-current={choice_of(note) == shown}
      on.click={
        @choice = choice_of(note)
        on.open()
      }
    >
      <span class="name">
        "{note_kind(note.amount)} {note_number(note.month, desk.position, note.number)}"
      </span>
      <span class="figure">{money(note.amount)}</span>
      <small>
        if note.issued is some(it) { "Issued {full_date(it.on)}" } else { "Draft" }
      </small>
    </button>
  }
}
