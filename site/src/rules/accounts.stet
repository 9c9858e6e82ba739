// The nation's accounts for each year of a plan.
import ./figures { ForecastYear, YearlyAmount }
import ./fishing { Fall }
import ./ministries { Allocation }
import ./money { Money, percent_of }
import ./nation { Ministry, budget_years }
import ./plan { Plan }
import ./projects { Project }
import ./works { Works, works_in }

part proofs/accounts

// The nation's own income. Grants aren't part of it, since they can't be spent on anything else.
pub data Revenue { fishing: Money, taxes: Money, trust_fund: Money, earnings: Money }

pub fn Revenue.total(self) -> Money { @fishing + @taxes + @trust_fund + @earnings }

// What the staff and the buildings that the nation had before the plan cost in this year.
pub data Existing { salaries: YearlyAmount, running_costs: YearlyAmount }

pub fn Existing.total(self) -> Money { @salaries + @running_costs }

// What the choices of earlier years take from this one, before the officer has a say.
pub data Commitments { salaries: Money, running_costs: Money, repairs: Money, interest: Money }

pub fn Commitments.total(self) -> Money { @salaries + @running_costs + @repairs + @interest }

pub type Accounts {
  pub readonly year: Int,
  pub readonly opening: Money,
  pub readonly revenue: Revenue,
  pub readonly existing: Existing,
  pub readonly commitments: Commitments,
  pub readonly allocation: Allocation,
  pub readonly works: List<Works>,
  pub readonly closing: Money,
}
  claim @spending() + @closing == @income() + @opening
  // Donor money never reaches the reserve, and never pays for anything that the nation chose.
  claim @closing == @opening + @free_money() - @allocation.total()
  claim @revenue.is_bounded() and @commitments.is_bounded() and is_bounded(@allocation)
  claim is_reachable(@opening, budget_years) and @works.size == Project.all.size

// A grant comes in and goes out to its project's builders in the same year.
pub fn Accounts.grants(self) -> Money { @works.sum(works => works.donor_payment) }

// These two claims name every line, since a subtotal that left one out would still balance.
pub fn Accounts.income(self) -> Money {
  claim result
    == @revenue.fishing
      + @revenue.taxes
      + @revenue.trust_fund
      + @revenue.earnings
      + @works.sum(works => works.donor_payment)

  @revenue.total() + @grants()
}

pub fn Accounts.spending(self) -> Money {
  spec owed = @commitments
  spec chosen = @allocation
  claim result
    == @existing.salaries
      + @existing.running_costs
      + (owed.salaries + owed.running_costs + owed.repairs + owed.interest)
      + (chosen.hiring + chosen.upkeep + chosen.construction)
      + @works.sum(works => works.donor_payment)

  @existing.total() + @commitments.total() + @allocation.total() + @grants()
}

// This is negative if the revenue doesn't cover the bills that have to be paid.
pub fn Accounts.free_money(self) -> Money { free_money(@revenue, @existing, @commitments) }

pub fn Accounts.free_share(self) -> F64 { money.share(@free_money(), @revenue.total()) }

pub fn Accounts.free_share_text(self) -> Text { money.share_text(@free_money(), @revenue.total()) }

pub fn Accounts.surplus(self) -> Money { @income() - @spending() }

// How much more was spent than came in. It's met from the reserve, and then by an overdraft.
pub fn Accounts.deficit(self) -> Money {
  claim result == max(@opening - @closing, 0)

  max(-@surplus(), 0)
}

pub fn Accounts.is_overdrawn(self) -> Bool { @closing < 0 }

fn free_money(revenue: Revenue, existing: Existing, commitments: Commitments) -> Money {
  revenue.total() - existing.total() - commitments.total()
}

fn revenue_in(year: Int, plan: Plan, fall: Fall, works: [Works]) -> Revenue {
  proved require 0 <= year <= budget_years and works.size == Project.all.size
  claim never panics
  claim result.is_bounded()

  usual = plan.figures().of_year(year)
  Revenue {
    fishing: usual.fishing - fall.loss_in(plan.figures(), year),
    taxes: usual.taxes,
    trust_fund: usual.trust_fund,
    earnings: works.sum(it => it.earnings()),
  }
}

fn commitments_in(year: Int, plan: Plan, works: [Works], opening: Money) -> Commitments {
  proved require 0 <= year <= budget_years and works.size == Project.all.size
  proved require is_reachable(opening, year)
  claim never panics
  claim result.is_bounded()
  claim result.salaries == pay_of_earlier_hires(plan, year)
  claim result.repairs == skipped_upkeep(plan, year - 2) * 2

  Commitments {
    salaries: Ministry.all.sum(ministry => ministries.added_salaries(plan, ministry, year)),
    running_costs: works.sum(it => it.running_cost()),
    repairs: Ministry.all.sum(ministry => ministries.repairs(plan, ministry, year)),
    interest: percent_of(max(-opening, 0), nation.overdraft_percent),
  }
}

fn allocation_in(year: Int, plan: Plan, works: [Works]) -> Allocation {
  proved require year >= 0 and works.size == Project.all.size
  claim never panics
  claim is_bounded(result)
  claim result.hiring == pay_of_hires(plan, year)
  claim result.upkeep + skipped_upkeep(plan, year)
    == Ministry.all.sum(ministry => ministries.upkeep_due(plan, ministry, year))

  prove every it in works { 0 <= it.local_payment <= 100 }
  shares = Ministry.all.map(ministry => ministries.allocation(plan, ministry, year))
  Allocation {
    hiring: shares.sum(share => share.hiring),
    upkeep: shares.sum(share => share.upkeep),
    construction: works.sum(it => it.local_payment),
  }
}

spec fn pay_of_hires(plan: Plan, year: Int) -> Money {
  Ministry.all.sum(ministry => plan.team_salary(ministry) * plan.teams_hired(ministry, year))
}

// What the old buildings and the open new ones needed, less what the accounts say was spent.
spec fn unpaid_upkeep(plan: Plan, year: Accounts) -> Money {
  needed = Ministry.all.sum(ministry => plan.existing_upkeep(ministry))
    + year.works.sum(it => it.upkeep_due())
  needed - year.allocation.upkeep
}

fn accounts_for(year: Int, plan: Plan, fall: Fall, opening: Money) -> Accounts {
  proved require 0 <= year <= budget_years and is_reachable(opening, year)
  claim never panics
  claim is_reachable(result.closing, year + 1)
  claim is_drawn_up_from(result, plan, fall, year)

  works = Project.all.map(project => works_in(plan, project, year))
  proof ministries.each_building_has_one_ministry(plan, year)
  revenue = revenue_in(year, plan, fall, works)
  given = plan.figures().of_year(year)
  existing = Existing { salaries: given.salaries, running_costs: given.running_costs }
  commitments = commitments_in(year, plan, works, opening)
  allocation = allocation_in(year, plan, works)
  closing = opening + free_money(revenue, existing, commitments) - allocation.total()
  Accounts { year, opening, revenue, existing, commitments, allocation, works, closing }
}

// Returns the plan's five years, and then the year that's handed on.
pub fn forecast(plan: Plan, fall: Fall) -> List<Accounts> {
  claim never panics
  claim terminates
  claim result.size == budget_years + 1

  // No money appears or goes missing between years.
  claim result[0].opening == plan.figures().opening_reserve
  claim every year in 1..result.size { result[year].opening == result[year - 1].closing }

  // Every project is in every year's accounts, on the timetable that works.stet proves.
  claim every year, it in result {
    it.year == year
      and it.works == Project.all.map(project => works_in(plan, project, year))
      and it.commitments.running_costs == it.works.sum(works => works.running_cost())
  }

  // The local money that releases a grant is really charged to the budget.
  claim every it in result {
    it.allocation.construction == it.works.sum(works => works.local_payment)
  }

  // Every hire is charged in its own year, and as a salary in every year after.
  claim every year, it in result { it.allocation.hiring == pay_of_hires(plan, year) }
  claim result[0].commitments.salaries == 0
  claim every year in 1..result.size {
    result[year].commitments.salaries
      == result[year - 1].commitments.salaries + result[year - 1].allocation.hiring
  }

  // Whatever upkeep a year doesn't pay for is charged twice over, two years later.
  claim result[0].commitments.repairs == 0 and result[1].commitments.repairs == 0
  claim every year in 2..result.size {
    result[year].commitments.repairs == unpaid_upkeep(plan, result[year - 2]) * 2
  }

  // An overdraft costs 8% in the next year, rounded down, and a reserve costs nothing.
  claim every it in result {
    it.commitments.interest.units == max(-it.opening.units, 0) * 8 / 100
  }

  // A fall takes its loss from the fishing income, and the buildings' earnings all come in.
  claim every year, it in result {
    it.revenue.fishing + fall.loss_in(plan.figures(), year) == plan.figures().of_year(year).fishing
      and it.revenue.earnings == it.works.sum(works => works.earnings())
  }

  // The rest of the revenue, and the existing bills, are that year's figures. No choice moves them,
  // so no grant can come in as the nation's own.
  claim every year, it in result {
    given = plan.figures().of_year(year)
    it.revenue.taxes == given.taxes
      and it.revenue.trust_fund == given.trust_fund
      and it.existing.salaries == given.salaries
      and it.existing.running_costs == given.running_costs
  }

  var years = List<Accounts>()
  for year in 0..=budget_years {
    invariant years.size == year
    invariant every earlier, it in years { is_drawn_up_from(it, plan, fall, earlier) }
    invariant if year > 0 { is_reachable(years[year - 1].closing, year) }

    opening = years.last()?.closing else plan.figures().opening_reserve
    years.push(accounts_for(year, plan, fall, opening))
  }

  proof nothing_is_inherited(plan)
  prove every year in 0..budget_years {
    pay_of_earlier_hires(plan, year + 1)
      == pay_of_earlier_hires(plan, year) + pay_of_hires(plan, year)
  } by {
    payroll_grows(plan, year)
  }

  years
}
