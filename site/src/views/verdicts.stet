// How each budget fares, with buttons to open or delete the saved ones.
import fields
import icons { Icon }
import extra/data_table { actions_column, column }
import widgets/dialog
import widgets/toasts
import ../rules/accounts { forecast }
import ../rules/fishing { Fall, no_fall }
import ../rules/handover { once_all_open }
import ../rules/money { Money, Percent, dollars }
import ../rules/nation { budget_years, calendar_year, last_year }
import ../rules/replacement { Replacement }
import ../rules/shelf { Budget }
import ../rules/stress { first_overdrawn, largest_safe_fall }
import ../state/desk
import ../state/saved
import ../state/scenario
import ../state/selection
import ./balance_chart { LineSample }
import ./damage_notices { report_failed_deletion }
import ./unsaved_work { may_replace_desk }

// `number` is the budget's place in the list, where the one on the desk comes first. No field is
// optional, since the table would sort a none last, whether it's the best result or the worst.
data Row {
  number: Int,
  name: Text,
  years_held: Int,
  smallest_unsafe_fall: Int,
  closing: Money,
  usual_closing: Money,
  usual_share: F64,
  usual_share_text: Text,
  all_open_share: F64,
  all_open_share_text: Text,
}

Row is fields.Fields

fn row_for(number: Int, budget: Budget, fall: Fall, safe_fall: Percent?) -> Row {
  usual = forecast(budget.plan, no_fall)
  all_open = once_all_open(usual[budget_years])
  Row {
    number,
    name: budget.name,
    years_held: first_overdrawn(budget.plan, fall) else budget_years,
    smallest_unsafe_fall: safe_fall.map(percent => percent + 1) else 0,
    closing: forecast(budget.plan, fall)[last_year].closing,
    usual_closing: usual[last_year].closing,
    usual_share: usual[budget_years].free_share(),
    usual_share_text: usual[budget_years].free_share_text(),
    all_open_share: all_open.free_share(),
    all_open_share_text: all_open.free_share_text(),
  }
}

// `budgets` are as they're saved, and `tried` are the same ones with the figures to try them on.
pub view Verdicts(budgets: [Budget], tried: [Budget], fall: Fall) {
  // The search doesn't depend on the fall's size, so it isn't run again as that slider moves.
  live timing = (fall.from, fall.length)
  live safe_falls = tried.map(budget => largest_safe_fall(budget.plan, @timing.0, @timing.1))
  live rows = List.filled_by(tried.size, i => row_for(i, tried[i], fall, @safe_falls[i]))
  live columns = [
    column("name", "Budget", cell_class: "wrap"),
    column("years_held", "With this fall"),
    column("smallest_unsafe_fall", "Survives a fall of"),
    column("closing", "Ends with"),
    column("usual_closing", "Ends with, if no fall"),
    column("usual_share", "{calendar_year(budget_years)} free share, if no fall"),
    column("all_open_share", "Once all are open, if no fall"),
    actions_column("Actions", width: 120),
  ]
  live table = data_table.table(@rows, row => "{row.number}", @columns)

  <section class="panel verdicts" tabindex="-1">
    <h2>"How each budget fares"</h2>
    if fall.outlasts_plan() {
      <p class="warning horizon">
        "This fall goes on after {calendar_year(last_year)}, and those years aren't tested."
      </p>
    }
    if scenario.uses_desk_figures {
      <p class="muted on-desk-figures">
        "All are tried on the desk's figures, and Open brings only a budget's choices."
      </p>
    }
    <data_table.Table table={@table} label="Budgets">
      view cell(row, field) {
        <Cell row={row} field={field} budget={budgets[row.number]}/>
      }
    </data_table.Table>
    if budgets.size > 10 { <data_table.Footer table={@table}/> }
    if budgets.size == 1 {
      <p class="muted">"Save a budget, and it will be tested here too."</p>
    }
  </section>
}

view Cell(row: Row, field: Str, budget: Budget) {
  match field {
    "name" => {
      <b><LineSample number={row.number}/>{row.name}</b>
      if budget.plan.figures() != desk.plan.figures() {
        <small class="other-figures warning">"Saved with other figures"</small>
      }
    }
    "years_held" => if row.years_held < budget_years {
      <span class="badge danger">"Overdrawn in {calendar_year(row.years_held)}"</span>
    } else {
      <span class="badge success">"Holds"</span>
    }
    "smallest_unsafe_fall" => match row.smallest_unsafe_fall {
      0 => "None"
      percent => "Up to {percent - 1}%"
    }
    "closing" => <span class.danger={row.closing < 0}>{dollars(row.closing)}</span>
    "usual_closing" => <span class.danger={row.usual_closing < 0}>
      {dollars(row.usual_closing)}
    </span>
    "usual_share" => "{row.usual_share_text}"
    "all_open_share" => "{row.all_open_share_text}"
    else => if row.number > 0 { <Actions budget={budget}/> }
  }
}

action open(budget: Budget) {
  skip if running

  (replacement, opened) = if scenario.uses_desk_figures {
    (Replacement.choices_of(budget.plan), "The choices of “{budget.name}” are")
  } else {
    (Replacement.whole(budget.plan), "“{budget.name}” is")
  }

  if not await may_replace_desk(replacement) { return }
  if replacement.applied_to(desk.plan) != desk.plan {
    toasts.show("{opened} on your desk. Undo brings back what was there.")
  }

  desk.open(replacement)
  selection.show_screen(:plan)
}

action delete(budget: Budget) {
  skip if running

  name = "“{budget.name}”"
  if not await dialog.confirm("Delete {name}?", accept: "Delete", is_destructive: true) { return }
  if not saved.budgets.has(budget) {
    toasts.show("{name} has changed in another tab, so it wasn't deleted here.", kind: :warning)
  } else if saved.delete(budget) == :refused {
    report_failed_deletion()
  }
}

view Actions(budget: Budget) {
  <div class="actions">
    <button class="small" aria-label="Open {budget.name}" on.click={open(budget)}>"Open"</button>
    <button class="small ghost icon" aria-label="Delete {budget.name}" on.click={delete(budget)}>
      <Icon name={icons.trash_2}/>
    </button>
  </div>
}
