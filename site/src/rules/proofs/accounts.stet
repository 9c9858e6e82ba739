// What the proofs of the accounts' claims need along the way.
part of accounts

// No line of the accounts is negative, and there's always some revenue to take a share of. The
// upper bounds are loose, and are only here to show that no sum overflows.
spec fn is_modest(amount: Money) -> Bool { 0 <= amount <= 25_000 }

spec fn Revenue.is_bounded(self) -> Bool {
  is_modest(@fishing)
    and is_modest(@taxes)
    and is_modest(@trust_fund)
    and is_modest(@earnings)
    and @taxes > 0
}

spec fn Commitments.is_bounded(self) -> Bool {
  is_modest(@salaries)
    and is_modest(@running_costs)
    and is_modest(@repairs)
    and 0 <= @interest <= 125_000
}

spec fn is_bounded(chosen: Allocation) -> Bool {
  is_modest(chosen.hiring) and is_modest(chosen.upkeep) and is_modest(chosen.construction)
}

// Whether an opening reserve and so many years of such lines could add up to this balance.
spec fn is_reachable(balance: Money, years: Int) -> Bool {
  most_in_a_year: Money = 300_000
  -most_in_a_year * years - 1000 <= balance <= most_in_a_year * years + 1000
}

spec fn pay_of_earlier_hires(plan: Plan, year: Int) -> Money {
  Ministry.all.sum(ministry => ministries.added_salaries(plan, ministry, year))
}

spec fn skipped_upkeep(plan: Plan, year: Int) -> Money {
  Ministry.all.sum(ministry => ministries.upkeep_skipped(plan, ministry, year))
}

// What the forecast's proof needs to know about each year by itself.
spec fn is_drawn_up_from(it: Accounts, plan: Plan, fall: Fall, year: ForecastYear) -> Bool {
  given = plan.figures().of_year(year)
  it.year == year
    and it.works == Project.all.map(project => works_in(plan, project, it.year))
    and it.commitments.running_costs == it.works.sum(works => works.running_cost())
    and it.allocation.construction == it.works.sum(works => works.local_payment)
    and it.allocation.hiring == pay_of_hires(plan, year)
    and it.commitments.salaries == pay_of_earlier_hires(plan, year)
    and it.commitments.repairs == skipped_upkeep(plan, year - 2) * 2
    and it.commitments.interest.units == max(-it.opening.units, 0) * 8 / 100
    and unpaid_upkeep(plan, it) == skipped_upkeep(plan, year)
    and it.revenue.fishing + fall.loss_in(plan.figures(), year) == given.fishing
    and it.revenue.earnings == it.works.sum(works => works.earnings())
    and it.revenue.taxes == given.taxes
    and it.revenue.trust_fund == given.trust_fund
    and it.existing.salaries == given.salaries
    and it.existing.running_costs == given.running_costs
}

proof fn payroll_grows(plan: Plan, year: nation.Year) {
  claim pay_of_earlier_hires(plan, year + 1)
    == pay_of_earlier_hires(plan, year) + pay_of_hires(plan, year)

  prove every ministry in Ministry.all {
    ministries.added_salaries(plan, ministry, year + 1)
      == ministries.added_salaries(plan, ministry, year)
        + plan.team_salary(ministry) * plan.teams_hired(ministry, year)
  }
}

proof fn nothing_is_inherited(plan: Plan) {
  claim pay_of_earlier_hires(plan, 0) == 0
  claim skipped_upkeep(plan, -2) == 0 and skipped_upkeep(plan, -1) == 0
}
