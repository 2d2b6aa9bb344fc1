import time { YearMonth }
import widgets/toasts
import ../desk
import ../desk/changes
import ../desk/clock
import ../desk/open_form
import ../rules/account { Account }
import ../rules/calendar { month_after }
import ../rules/repricing { repricing_of, repricings }
import ../rules/tariff { FreeDays, Percent, Price, Tariff }
import ../words/formats { month_title, total_change }
import ./trial { TrialResult, Proposal, Trial, trial_of }
import ./frame { FormDialog }
import ./rates_editor { RatesEditor, rows_of, rates_of }

data ProposedTariff { tariff: Tariff, shown: YearMonth, current: YearMonth }

ProposedTariff is Proposal {
  fn try_out(self, account: Account) -> Trial {
    :accepted(effect_of(account, @tariff, @shown, @current))
  }
}

pub view TariffForm(tariff: Tariff) {
  var steps = rows_of(tariff.rates)
  var free_days: FreeDays? = tariff.free_days
  var handling_in: Price? = tariff.handling_in
  var handling_out: Price? = tariff.handling_out
  var minimum: Price? = tariff.minimum
  var vat_percent: Percent? = tariff.vat_percent
  live trial = trial_of(typed_tariff()
    .map(it => ProposedTariff { tariff: it, shown: desk.month, current: clock.today.year_month() }))

  fn typed_tariff() -> Tariff? {
    Tariff {
      free_days: try @free_days,
      rates: try rates_of(@steps),
      handling_in: try @handling_in,
      handling_out: try @handling_out,
      minimum: try @minimum,
      vat_percent: try @vat_percent,
    }
  }

  fn save() {
    agreed = typed_tariff() else return
    changes.change_account(account => account.tariff = copy agreed)
    open_form.close()
    toasts.show("Changed the tariff.", kind: :success)
  }

  <FormDialog title="Tariff for {desk.account.name}" submit="Save tariff" on.submit={save()}>
    <div class="fields">
      <RatesEditor rows={edit @steps}/>
      <label>
        "Handling in, AED a pallet" <input inputmode="decimal" required value={edit @handling_in}/>
      </label>
      <label>
        "Handling out, AED a carton"
        <input inputmode="decimal" required value={edit @handling_out}/>
      </label>
      <label>
        "Monthly minimum, AED" <input inputmode="decimal" required value={edit @minimum}/>
      </label>
      <label>"VAT, percent" <input inputmode="numeric" required value={edit @vat_percent}/></label>
      <label>
        "Free days for new arrivals" <input inputmode="numeric" required value={edit @free_days}/>
      </label>
      <p class="muted aside-note">"Lots that are already here keep their own free days."</p>
    </div>
    <TrialResult trial={@trial.value}/>
  </FormDialog>
}

// The month that's `shown` is mentioned even if its total stays, or it's later than today's.
fn effect_of(account: Account, proposed: Tariff, shown: YearMonth, current: YearMonth) -> Text {
  var months = repricings(account, proposed, current)
  if not account.is_closed(shown) and not months.any(it => it.month == shown) {
    months.push(repricing_of(account, proposed, shown))
    months.sort_by(it => it.month)
  }

  // Months that are a year apart could be taken for one another.
  has_years = months.any(it => it.month >= month_after(months[0].month, count: 12))
  totals = months.map(it => total_change(it.month, it.before, it.after, has_year: has_years))
  if account.is_closed(shown) {
    closed = "{month_title(shown)} is closed, so its invoice won't change. Open months will."
    return ([closed] + totals).join("\n")
  }

  "{totals.join("\n")}\nIssued invoices keep their prices."
}
