// Follows each choice forward, to what it costs in every year.
import ./ministries { allocation, repairs, upkeep_skipped }
import ./money { Money }
import ./nation { Ministry, Year, all_years, last_year, repair_delay }
import ./plan { Plan }
import ./projects { Project }
import ./works { opening_year, works_in }

pub type Cause = hiring(Ministry) | skipping(Ministry) | project(Project)

// `year` is when the choice was made. `costs` has what it adds to each year's spending, less what
// it saves or earns, when compared with a plan that does all the upkeep and nothing new.
pub data Trail { year: Year, cause: Cause, costs: List<Money> }

pub fn trails(plan: Plan) -> List<Trail> {
  claim never panics
  claim terminates

  all_years.flat_map(year => causes_in(plan, year).map(cause => {
    Trail { year, cause, costs: all_years.map(later => cost(plan, cause, year, later)) }
  }))
}

// A project counts as one choice, made in the year of its first payment.
fn causes_in(plan: Plan, year: Year) -> List<Cause> {
  var causes = List<Cause>()
  for project in Project.all {
    works = works_in(plan, project, year)
    if 0 < works.local_payment and works.local_payment == works.local_paid {
      causes.push(:project(project))
    }
  }

  for ministry in Ministry.all {
    if plan.teams_hired(ministry, year) > 0 { causes.push(:hiring(ministry)) }
    if plan.upkeep_percent(ministry, year) < 100 { causes.push(:skipping(ministry)) }
  }

  causes
}

fn cost(plan: Plan, cause: Cause, chosen_in: Year, year: Year) -> Money {
  match cause {
    :hiring(ministry) if year >= chosen_in => allocation(plan, ministry, chosen_in).hiring
    :skipping(ministry) if year == chosen_in => -upkeep_skipped(plan, ministry, year)
    :skipping(ministry) if year == chosen_in + repair_delay => repairs(plan, ministry, year)
    :project(project) => {
      works = works_in(plan, project, year)
      works.local_payment + works.running_cost() + works.upkeep_due() - works.earnings()
    }
    else => 0
  }
}

// What a choice leaves for the years after the plan.
pub type Legacy = nothing | yearly(Money) | repair_bill(cost: Money, year: Int) | never_built

pub fn Trail.legacy(self, plan: Plan) -> Legacy {
  bill_year = @year + repair_delay
  match @cause {
    :hiring(_) => :yearly(@costs[last_year])
    :skipping(_) if bill_year <= last_year => :nothing
    :skipping(ministry) => :repair_bill(repairs(plan, ministry, bill_year), bill_year)
    :project(project) if opening_year(plan, project) is none => :never_built
    :project(project) => {
      terms = plan.terms(project)
      :yearly(terms.running_cost + terms.upkeep - terms.earnings)
    }
  }
}
