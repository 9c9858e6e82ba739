// Turns a test's inputs into figures, plans and budgets that an officer could have made.
import ./figures { Figure, Value }
import ./money { Money }
import ./nation { Year }
import ./plan { Choice, Plan, plan_of }
import ./projects { Project }
import ./shelf { Budget }

// Makes any number into a value that the figure allows. Small ones land near the range's two ends.
pub fn allowed(edits: [(Figure, i32)]) -> List<(Figure, Value)> {
  edits.map(((figure, number)) => {
    value: Value = match figure.range() {
      :money(least, most) => :money(Money.units(within(number, least.units, most.units)))
      :years(least, most) => :years(within(number, least, most))
    }

    (figure, value)
  })
}

fn within(number: Int, least: Int, most: Int) -> Int { least + number.floor_mod(most - least + 1) }

// Random pledges seldom complete a match, so some projects are also funded outright.
pub fn busy_plan(
  choices: [(Year, Choice)],
  funded: [(Year, Project)],
  edits: [(Figure, i32)],
) -> Plan {
  var plan = plan_of(choices, figures: allowed(edits))
  for (year, project) in funded { plan.choose(year, :fund(project, 99.99)) }
  plan
}

pub fn budget_named(name: Str) -> Budget {
  Budget { name, plan: plan_of([(0, :hire(:health, 4)), (1, :fund(:solar, 2.40))]) }
}
