// What a form says that saving would do. In large books that takes seconds to work out, so it's
// done on another core, and follows the typing. Saving mustn't depend on it.
import worker
import ../desk
import ../desk/changes
import ../rules/account { Account }
import ../rules/premise { Premise }
import ./frame { Problem }

pub type Trial = incomplete | pending | refused(why: Text) | accepted(effect: Text)

pub trait Proposal { try_out(self, account: Account) -> Trial uses nothing }

// With up to this many entries, a trial is quick enough to make at each key.
const few_entries = 500

// `proposal` is what's in the form's fields, or none while they're incomplete. Either way, it's
// refused once one of the `premises` no longer holds.
pub helper trial_of<Proposed: Proposal + Equal + Copy + Owned>(
  proposal: Proposed?,
  premises: [Premise] = [],
) {
  // `outcome` is the worker's answer for `answered`, which may be behind the fields.
  var answered: Proposed? = none
  var outcome = Trial.pending
  live is_slow = desk.account.journal.entries.size > few_entries
  live overtaken = changes.why_overtaken(premises)

  pub live value: Trial = if @overtaken is some(why) { :refused(why) } else { @of_the_fields }

  live of_the_fields: Trial = match proposal {
    none => :incomplete
    some(it) if not @is_slow => it.try_out(desk.account)
    else => if @answered == proposal { @outcome } else { :pending }
  }

  task follow_the_fields {
    run while @is_slow
    restart on desk.account

    @answered = none
    account = desk.account
    var kept = await worker.keep(() => account)
    loop {
      await until proposal != @answered

      // More keys usually follow, and a trial that has begun can't be dropped.
      asked = proposal
      await sleep(200ms)
      if proposal != asked { continue }

      if asked is some(it) {
        // There's no worker if its script couldn't be loaded.
        @outcome = if edit kept is some(elsewhere) {
          await elsewhere.run(copied => it.try_out(copied))
        } else {
          it.try_out(account)
        }
      }

      @answered = asked
    }
  }
}

pub view TrialResult(trial: Trial) {
  match trial {
    :incomplete => {}
    :pending => <p class="alert" aria-busy="true">"Working out the figures…"</p>
    :refused(why) => <Problem text={why}/>
    :accepted(effect) => <p class="alert effect" role="status">{effect}</p>
  }
}
