// What the three kinds of entry share: a date, and a trial run that shows what saving would do.
import time { Date }
import widgets/toasts
import ../desk
import ../desk/changes
import ../desk/open_form
import ../rules/account { Account, DraftNote }
import ../rules/entries { Entry, Movement, is_bookable }
import ../rules/premise { Premise }
import ../words/days { shares }
import ../words/formats { full_date, total_change }
import ../words/notes { correction_effect }
import ../words/refusals { explain }
import ./trial { TrialResult, Proposal, Trial, trial_of }
import ./frame { FormDialog, Problem }

// `waiting` are the notes that wait without it.
data ProposedEntry { editing: Entry?, date: Date, movement: Movement, waiting: List<DraftNote> }

ProposedEntry is Proposal {
  fn try_out(self, account: Account) -> Trial { try_entry(account, self) }
}

// `movement` is none until the form's own fields are filled in.
pub view EntryForm(
  noun: Str,
  editing: Entry?,
  edit date: Date?,
  movement: Movement?,
  children: view(),
) {
  var was_sent = false

  // What's wrong with the fields is said before what has happened to the entry.
  live is_filled_in = movement is not none and @date is some(day) and is_bookable(day)
  live premises: List<Premise> = if @is_filled_in and editing is some(was) {
    [:entry(was)]
  } else {
    []
  }

  live trial = trial_of(proposed(), premises: @premises)
  live is_correction = desk.account.is_correction(editing?.date, @date)

  fn proposed() -> ProposedEntry? {
    ProposedEntry { editing, date: try @date, movement: try movement, waiting: desk.waiting }
  }

  fn save() {
    @was_sent = true
    proposal = proposed() else return
    if @trial.value is :refused(_) or not @is_filled_in { return }

    // The trial may be behind the fields, or another tab. It says why once it has caught up.
    (at, day) = (desk.position, proposal.date)
    is_saved = changes.try_change(@premises, books => record(edit books.accounts[at], proposal))
    if not is_saved { return }
    desk.show_date(day)
    open_form.close()
    toasts.show("Recorded the {noun} of {full_date(day)}.", kind: :success)
  }

  <FormDialog
    title={if editing is none { "New {noun}" } else { "Edit {noun}" }}
    submit={if @is_correction { "Save as a correction" } else { "Save {noun}" }}
    on.submit={save()}
  >
    <div class="fields">
      <label>
        "Date" <input type="date" required min="2000-01-01" max="2099-12-31" value={edit @date}/>
      </label>
      children()
    </div>
    if @was_sent and @trial.value is :incomplete {
      <Problem text="Something above is still blank, or needs mending."/>
    }
    <TrialResult trial={@trial.value}/>
  </FormDialog>
}

fn record(edit account: Account, proposal: ProposedEntry) {
  (editing, date, movement) = (proposal.editing, proposal.date, proposal.movement)
  if editing is some(was) {
    account.amend(Entry { id: was.id, date, movement })
  } else {
    account.add(date, movement)
  }
}

fn try_entry(account: Account, proposal: ProposedEntry) -> Trial {
  (editing, day, moved) = (proposal.editing, proposal.date, proposal.movement)
  if not is_bookable(day) { return :refused("Enter a date from 2000 to 2099.") }

  id = editing?.id else account.next_id()
  var changed = copy account
  record(edit changed, proposal) catch refusal {
    return :refused(explain(refusal, account.journal, id))
  }

  var effects = List<Text>()
  if moved is :withdrawal(_) { effects.push("Takes {shares(changed.journal, id)}.") }
  if account.is_correction(editing?.date, day) {
    effects.append(correction_effect(proposal.waiting, changed.waiting()))
  }

  month = day.year_month()
  if not account.is_closed(month) {
    effects.push(
      total_change(
        month,
        account.invoice_as_corrected(month).total(),
        changed.invoice_as_corrected(month).total(),
      )
    )
  }

  :accepted(effects.join("\n"))
}
