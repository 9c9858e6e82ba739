// Turns a test's generated inputs into figures and plans that an officer could have made.
import ./figures { Figure, Value }
import ./nation { Year }
import ./plan { Choice, Plan, plan_of }
import ./projects { Project }

// Makes any number into a value that the figure allows. Small ones land near the range's two ends.
pub fn allowed(edits: [(Figure, i32)]) -> List<(Figure, Value)> {
  edits.map(((figure, number)) => {
    (least, most) = figure.range()
    step = if figure.is_whole() { 100 } else { 1 }
    (figure, least + Value.units(Int(number).floor_mod((most - least).units / step + 1) * step))
  })
}

// Random pledges seldom complete a match, so some projects are also funded outright.
pub fn busy_plan(
  choices: [(Year, Choice)],
  funded: [(Year, Project)],
  edits: [(Figure, i32)],
) -> Plan {
  var plan = plan_of(choices, figures: allowed(edits))
  for (year, project) in funded { plan.choose(year, :fund(project, 99.99)) }
  plan
}
