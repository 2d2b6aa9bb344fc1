// Gives all of a trader's lots and withdrawals of some goods a new name.
import unicode
import widgets/toasts
import ../desk
import ../desk/changes
import ../desk/clock
import ../desk/open_form
import ../rules/account { Account }
import ../rules/entries { Entry }
import ../rules/premise { Premise }
import ../rules/renaming { entries_of, renamed, with_goods_renamed }
import ../rules/spelling { is_blank, new_name }
import ../words/formats { counted }
import ../words/refusals { explain_obstacle }
import ./trial { TrialResult, Proposal, Trial, trial_of }
import ./frame { FormDialog }

data ProposedName { key: Text, typed: Text }

ProposedName is Proposal {
  fn try_out(self, account: Account) -> Trial {
    try_name(account, @key, new_name(@key, @typed, account.journal.stock))
  }
}

pub view RenameForm() {
  // Whichever goods are chosen, they're offered and renamed as they were when the form opened.
  var seen = desk.account.journal
  live goods = @seen.stock.goods_after(clock.today.day_number())

  var key: Text = @goods.first()?.key else ""
  var typed = ""
  var was_sent = false

  live covered = entries_of(@seen, @key)
  live premises = [Premise.goods(@key, @covered)]
  live is_untouched = @typed.is_empty() and not @was_sent
  live trial = trial_of(
    if @is_untouched { none } else { some(ProposedName { key: @key, typed: @typed }) },
    premises: @premises,
  )

  fn save() {
    @was_sent = true
    if @trial.value is :refused(_) or is_blank(@typed) { return }
    (at, chosen, entered) = (desk.position, @key, @typed)
    saved = new_name(chosen, entered, desk.account.journal.stock)
    if @covered.all(entry => renamed(entry, chosen, saved) == entry) {
      open_form.close()
      toasts.show("The goods already have that name.")
      return
    }

    // The trial may be behind the fields, or another tab. It says why once it has caught up.
    is_saved =
      changes.try_change(@premises, books => books.accounts[at].rename_goods(chosen, entered))
    if not is_saved { return }
    open_form.close()
    changes.offer_undo("Renamed the goods.")
  }

  <FormDialog title="Rename goods" submit="Save" on.submit={save()}>
    <label>
      "Goods"
      <select autofocus value={edit @key}>
        for it in @goods key it.key { <option value={it.key}>{it.name}</option> }
      </select>
    </label>
    <label>"New name" <input required dir="auto" value={edit @typed}/></label>
    <TrialResult
      trial={if @trial.value is :incomplete { :accepted(coverage(@covered)) } else { @trial.value }}
    />
  </FormDialog>
}

fn coverage(covered: [Entry]) -> Text {
  lots = covered.count(entry => entry.movement is :arrival(_))
  "This covers {counted(lots, "lot")} and {counted(covered.size - lots, "withdrawal")}."
}

fn try_name(account: Account, key: Str, name: Str) -> Trial {
  journal = with_goods_renamed(account.journal, key, name) catch obstacle {
    return :refused(explain_obstacle(obstacle, name, account.journal))
  }

  covered = entries_of(account.journal, key)
  var effects: List<Text> = [coverage(covered)]
  if entries_of(journal, unicode.name_key(name)).size > covered.size {
    effects.push(
      "These goods will join those already called {name}. Each withdrawal keeps its lots."
    )
  }

  if covered.any(entry => account.is_closed(entry.date.year_month())) {
    effects.push("Issued invoices and notes keep the name that they were sent with.")
  }

  :accepted(effects.join("\n"))
}
