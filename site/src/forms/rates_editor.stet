// The steps of a storage rate, as they're being typed.
import icons { Icon }
import ../rules/tariff { Age, Price, Rates, Step, is_ladder, max_steps }
import ../views/bands { Swatch }

pub data StepRow { from_age: Age?, rate: Price? }

pub fn rows_of(rates: Rates) -> List<StepRow> {
  rates.steps.map(step => StepRow { from_age: step.from_age, rate: step.rate })
}

// It's none while any field is blank.
fn steps_of(rows: [StepRow]) -> List<Step>? {
  var steps = List<Step>()
  for row in rows {
    steps.push(Step { from_age: try row.from_age, rate: try row.rate })
  }

  steps
}

pub fn rates_of(rows: [StepRow]) -> Rates? {
  steps = try steps_of(rows)
  if is_ladder(steps) { Rates { steps } } else { none }
}

pub view RatesEditor(edit rows: List<StepRow>) {
  <fieldset class="across">
    <legend>"Daily rate for a pallet, by its age"</legend>
    for i, _ in @rows key i {
      <div class="step">
        <Swatch band={:step(i)}/>
        "From day"
        <input
          aria-label="First day of step {i + 1}"
          inputmode="numeric"
          required
          disabled={i == 0}
          value={edit @rows[i].from_age}
        />
        "AED"
        <input
          aria-label="Rate of step {i + 1}"
          inputmode="decimal"
          required
          value={edit @rows[i].rate}
        />
        if i > 0 {
          <button
            type="button"
            class="ghost icon small"
            aria-label="Remove step {i + 1}"
            on.click={_ = @rows.remove(i)}
          >
            <Icon name={icons.x}/>
          </button>
        }
      </div>
    }
    if @rows.size < max_steps {
      <button
        type="button"
        class="link"
        on.click={@rows.push(StepRow { from_age: none, rate: none })}
      >
        "Add a step"
      </button>
    }
    if steps_of(@rows) is some(steps) and not is_ladder(steps) {
      <p class="danger" role="alert">
        "Each step has to start later and cost more than the one above it."
      </p>
    }
  </fieldset>
}
