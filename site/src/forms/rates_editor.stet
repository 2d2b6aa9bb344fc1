// The steps of a storage rate, as they're being typed.
import icons { Icon }
import ../rules/tariff { Age, Price, Rates, Step, is_ladder, max_steps }
import ../views/bands { Swatch }

pub data StepDraft { from_age: Age?, rate: Price? }

pub fn drafts_of(rates: Rates) -> List<StepDraft> {
  rates.steps.map(step => StepDraft { from_age: step.from_age, rate: step.rate })
}

// It's none while any field is blank.
fn steps_of(drafts: [StepDraft]) -> List<Step>? {
  var steps = List<Step>()
  for draft in drafts {
    steps.push(Step { from_age: try draft.from_age, rate: try draft.rate })
  }

  steps
}

pub fn rates_of(drafts: [StepDraft]) -> Rates? {
  steps = try steps_of(drafts)
  if is_ladder(steps) { Rates { steps } } else { none }
}

pub view RatesEditor(edit drafts: List<StepDraft>) {
  <fieldset class="across">
    <legend>"Daily rate for a pallet, by its age"</legend>
    for i, _ in @drafts key i {
      <div class="step">
        <Swatch band={:step(i)}/>
        "From day"
        <input
          aria-label="First day of step {i + 1}"
          inputmode="numeric"
          required
          disabled={i == 0}
          value={edit @drafts[i].from_age}
        />
        "AED"
        <input
          aria-label="Rate of step {i + 1}"
          inputmode="decimal"
          required
          value={edit @drafts[i].rate}
        />
        if i > 0 {
          <button
            type="button"
            class="ghost icon small"
            aria-label="Remove step {i + 1}"
            on.click={_ = @drafts.remove(i)}
          >
            <Icon name={icons.x}/>
          </button>
        }
      </div>
    }
    if @drafts.size < max_steps {
      <button
        type="button"
        class="link"
        on.click={@drafts.push(StepDraft { from_age: none, rate: none })}
      >
        "Add a step"
      </button>
    }
    if steps_of(@drafts) is some(steps) and not is_ladder(steps) {
      <p class="danger" role="alert">
        "Each step has to start later and cost more than the one above it."
      </p>
    }
  </fieldset>
}
