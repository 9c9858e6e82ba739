// One year's free money, how it's been divided, and what that does to the reserve.
import ../rules/accounts { Accounts }
import ../rules/money { Money, dollars, share }
import ../rules/nation { calendar_year }
import ./chart_parts { Ink, Swatch }

data Slice { key ink: Ink, label: Text, amount: Money }

fn slices(year: Accounts) -> List<Slice> {
  [
    Slice { ink: :staff, label: "Hiring", amount: year.allocation.hiring },
    Slice { ink: :upkeep, label: "Upkeep", amount: year.allocation.upkeep },
    Slice { ink: :buildings, label: "Construction", amount: year.allocation.construction },
  ]
}

fn headline(year: Accounts) -> Text {
  free = year.free_money()
  if free <= 0 { return "Nothing is free in {calendar_year(year.year)}" }
  "{dollars(free)} is free in {calendar_year(year.year)}"
}

fn bills(year: Accounts) -> Text {
  revenue = year.revenue.total()
  salaries = year.existing.salaries + year.commitments.salaries
  others = revenue - salaries - year.free_money()
  "Of {dollars(revenue)} in revenue, salaries take {dollars(salaries)} "
    + "and other bills {dollars(others)}."
}

fn outcome(year: Accounts) -> Text {
  flow = if year.deficit() > 0 {
    "The deficit is {dollars(year.deficit())}."
  } else {
    "{dollars(year.surplus())} is left over."
  }

  if year.is_overdrawn() {
    return "{flow} The year ends {dollars(-year.closing)} overdrawn."
  }

  "{flow} The reserve ends the year at {dollars(year.closing)}."
}

pub view Purse(year: Accounts) {
  <div class="purse">
    <h2>{headline(year)}</h2>
    <p class="muted">{bills(year)}</p>
    <Bar year={year}/>
    <ul class="legend">
      for slice in slices(year) {
        <li><Swatch ink={slice.ink}/>"{slice.label} " <b>{dollars(slice.amount)}</b></li>
      }
    </ul>
    <p
      class="outcome"
      class.deficit={year.deficit() > 0}
      class.overdrawn={year.is_overdrawn()}
      role="status"
    >
      {outcome(year)}
    </p>
  </div>
}

// The bar is as long as the free money, or the spending if that's more. The excess is hatched.
view Bar(year: Accounts) {
  free = max(year.free_money(), 0)
  spent = year.allocation.total()
  whole = max(free, spent)

  <div class="bar" aria-hidden="true">
    for slice in slices(year) if slice.amount > 0 {
      <span class="ink-{slice.ink.name}" style.width="{share(slice.amount, whole)}%"></span>
    }
    if spent > free {
      <span class="excess" style.width="{share(spent - free, whole)}%"></span>
    }
  </div>
}
