import ../rules/accounts { forecast }
import ../rules/fishing { Fall, Length, no_fall }
import ../rules/money { dollars, share_text }
import ../rules/nation { all_years, calendar_year, last_year }
import ../rules/plan { Plan }
import ../state/scenario
import ./slider { Slider }

pub view FallForm(plan: Plan, fall: Fall) {
  live usual = forecast(plan, no_fall)[0].revenue

  <section class="panel fall-form">
    <h2>"What if the tuna move?"</h2>
    <p class="muted">
      "With no fall, fishing licenses bring {dollars(@usual.fishing)} in {calendar_year(0)}, "
      "{share_text(@usual.fishing, @usual.total())} of all revenue. "
      "When the warm water shifts, the fleets buy their days elsewhere."
    </p>
    <label>
      "License income falls by {fall.percent}%"
      <Slider
        aria-label="License income falls by"
        min="0"
        max="100"
        position={fall.percent}
        on.slide={scenario.set_fall(Fall { ..scenario.fall, percent: value })}
      />
    </label>
    <div class="when">
      <label>
        "Starting"
        <select
          value={fall.from}
          on.change={scenario.set_fall(Fall { ..scenario.fall, from: value })}
        >
          for year in all_years { <option value="{year}">"in {calendar_year(year)}"</option> }
        </select>
      </label>
      <label>
        "Lasting"
        <select
          value={fall.length}
          on.change={scenario.set_fall(Fall { ..scenario.fall, length: value })}
        >
          for length in Length.all { <option value={length.name}>{length.label}</option> }
        </select>
      </label>
    </div>
    <p class="loss">
      <b>{dollars(all_years.sum(year => fall.loss_in(plan.figures(), year)))}</b>
      " is lost by the end of {calendar_year(last_year)}."
    </p>
    <label>
      <input
        type="checkbox"
        role="switch"
        checked={scenario.is_applied}
        on.change={scenario.set_applied(checked)}
      />
      "Show this fall in the plan and the accounts"
    </label>
  </section>
}

// Says so whenever the amounts on a screen aren't those of usual years.
pub view FallNotice() {
  if scenario.is_applied {
    <p class="fall-notice">
      <span>"These figures have {scenario.fall.description()}."</span>
      <button class="link" on.click={scenario.set_applied(false)}>"Back to usual income"</button>
    </p>
  }
}
