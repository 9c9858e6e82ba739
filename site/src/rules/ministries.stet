// What a ministry's choices cost in the year that they're made, and in the years after.
import ./money { Money, percent_of }
import ./nation { Ministry, Year, all_years, budget_years, repair_delay, repair_multiple }
import ./plan { Plan, max_teams }
import ./projects { Project }
import ./works { Works, works_in }

part proofs/ministries

// The three things that free money can be spent on.
pub data Allocation { hiring: Money, upkeep: Money, construction: Money }

pub fn Allocation.total(self) -> Money { @hiring + @upkeep + @construction }

pub fn allocation(plan: Plan, ministry: Ministry, year: Int) -> Allocation {
  claim never panics
  claim result.hiring == plan.team_salary(ministry) * plan.teams_hired(ministry, year)
  claim result.upkeep.units
    == upkeep_due(plan, ministry, year).units * plan.upkeep_percent(ministry, year) / 100
  claim 0 <= result.hiring <= 1000 and 0 <= result.upkeep <= 1100
  claim if year >= 0 {
    result.upkeep + upkeep_skipped(plan, ministry, year) == upkeep_due(plan, ministry, year)
  }

  Allocation {
    hiring: plan.team_salary(ministry) * plan.teams_hired(ministry, year),
    upkeep: upkeep_paid(plan, ministry, year),
    construction: works_of(plan, ministry, year).sum(works => works.local_payment),
  }
}

pub fn works_of(plan: Plan, ministry: Ministry, year: Int) -> List<Works> {
  projects = Project.all.filter(project => project.ministry == ministry)
  projects.map(project => works_in(plan, project, year))
}

pub fn teams_hired_before(plan: Plan, ministry: Ministry, year: Int) -> Int {
  claim never panics
  claim 0 <= result <= max_teams * budget_years

  all_years.sum(earlier => if earlier < year { plan.teams_hired(ministry, earlier) } else { 0 })
}

// The pay of those who were hired in earlier years of the plan.
pub fn added_salaries(plan: Plan, ministry: Ministry, year: Int) -> Money {
  claim never panics
  claim 0 <= result <= 5000

  plan.team_salary(ministry) * teams_hired_before(plan, ministry, year)
}

// What one project adds to one ministry's upkeep, in Money's units.
spec fn upkeep_of(plan: Plan, ministry: Ministry, project: Project, year: Int) -> Int {
  if project.ministry == ministry { works_in(plan, project, year).upkeep_due().units } else { 0 }
}

// A building adds to its ministry's upkeep once it's open.
pub fn upkeep_due(plan: Plan, ministry: Ministry, year: Int) -> Money {
  claim never panics
  claim 0 < result <= 1100
  claim (result - plan.existing_upkeep(ministry)).units
    == Project.all.sum(project => upkeep_of(plan, ministry, project, year))

  added = works_of(plan, ministry, year).sum(works => works.upkeep_due())
  prove added.units == Project.all.sum(project => upkeep_of(plan, ministry, project, year))

  plan.existing_upkeep(ministry) + added
}

fn upkeep_paid(plan: Plan, ministry: Ministry, year: Int) -> Money {
  percent_of(upkeep_due(plan, ministry, year), plan.upkeep_percent(ministry, year))
}

pub fn upkeep_skipped(plan: Plan, ministry: Ministry, year: Int) -> Money {
  claim never panics
  claim 0 <= result <= 1100
  claim (result == 0) == (year < 0 or plan.upkeep_percent(ministry, year) == 100)

  if year < 0 { return 0 }
  upkeep_due(plan, ministry, year) - upkeep_paid(plan, ministry, year)
}

pub fn repairs(plan: Plan, ministry: Ministry, year: Int) -> Money {
  upkeep_skipped(plan, ministry, year - repair_delay) * repair_multiple
}

// The repair bills that have been run up by the end of a year, and haven't yet come.
pub fn repairs_to_come(plan: Plan, ministry: Ministry, year: Int) -> Money {
  claim result == repairs(plan, ministry, year + 1) + repairs(plan, ministry, year + 2)

  List.filled_by(repair_delay, later => repairs(plan, ministry, year + 1 + later)).sum()
}
