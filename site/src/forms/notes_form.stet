// Issues all of a trader's waiting notes, for one reason.
import ../desk
import ../desk/changes
import ../desk/clock
import ../desk/open_form
import ../rules/spelling { is_blank }
import ../words/formats { aed, counted }
import ../words/notes { note_kind, note_number }
import ./frame { FormDialog, Problem }

pub view NotesForm() {
  var reason = ""
  var was_sent = false

  fn issue() {
    @was_sent = true
    (at, typed, today, drafts) = (desk.position, @reason, clock.today, desk.waiting)
    is_current = changes.try_change([:drafts(drafts)], books => {
      _ = books.accounts[at].issue_notes(typed, today, books.warehouse)
    })

    // With the drafts still waiting, only a blank reason keeps them from being issued.
    if not is_current or is_blank(typed) { return }
    open_form.close()
    changes.offer_undo("Issued {counted(drafts.size, "note")}.")
  }

  <FormDialog title="Notes for {desk.account.name}" submit="Issue" on.submit={issue()}>
    <label>
      "Reason"
      <input autofocus required placeholder="Such as a late delivery note" value={edit @reason}/>
    </label>
    if @was_sent and is_blank(@reason) { <Problem text="The reason is blank."/> }
    <ul class="list">
      for note in desk.notes.filter(it => it.issued is none) key note.month {
        <li>
          <div>
            {note_kind(note.amount)}
            <small>{note_number(note.month, desk.position, note.number)}</small>
          </div>
          {aed(max(note.amount, -note.amount))}
        </li>
      }
    </ul>
  </FormDialog>
}
