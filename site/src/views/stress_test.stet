// The screen that tests the saved budgets, and the one on the desk, against the same fall.
import ../rules/accounts { forecast }
import ../rules/budget_names { desk_name }
import ../rules/fishing { Fall }
import ../rules/nation { budget_years, calendar_year, last_year }
import ../rules/shelf { Budget }
import ../rules/stress { survives }
import ../state/desk
import ../state/saved
import ../state/scenario
import ./balance_chart { BalanceChart, LineSample, Series }
import ./fall_form { FallForm }
import ./verdicts { Verdicts }

fn series_of(budgets: [Budget], fall: Fall) -> List<Series> {
  List.filled_by(budgets.size, number => {
    budget = budgets[number]
    closing = forecast(budget.plan, fall)[..budget_years].map(year => year.closing)
    Series {
      number,
      name: budget.name,
      balances: [budget.plan.figures().opening_reserve] + closing,
    }
  })
}

pub view StressTest() {
  live budgets = [Budget { name: desk_name, plan: desk.plan }] + saved.budgets
  live tried = if scenario.uses_desk_figures {
    @budgets.map(it => Budget { name: it.name, plan: it.plan.with_figures(desk.plan.figures()) })
  } else {
    @budgets
  }

  live all_series = series_of(@tried, scenario.fall)
  live survivors = @tried.count(budget => survives(budget.plan, scenario.fall))

  <div class="stress-test">
    <FallForm plan={desk.plan} fall={scenario.fall}/>
    <section class="panel balances">
      <h2>
        "Budgets with no overdraft up to {calendar_year(last_year)}: {@survivors} of {@budgets.size}"
      </h2>
      <p class="muted">"This is the balance at each year's end, if no choice is changed."</p>
      <div class="wide-only"><BalanceChart all_series={@all_series} width={820.0}/></div>
      <div class="narrow-only"><BalanceChart all_series={@all_series} width={380.0}/></div>
      <ul class="legend">
        for series in @all_series {
          <li><LineSample number={series.number}/>{series.name}</li>
        }
      </ul>
      <label>
        <input
          type="checkbox"
          role="switch"
          checked={scenario.uses_desk_figures}
          on.change={scenario.set_uses_desk_figures(checked)}
        />
        "Try all on the desk's figures"
      </label>
    </section>
    <Verdicts budgets={@budgets} tried={@tried} fall={scenario.fall}/>
  </div>
}
