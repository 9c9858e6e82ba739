// How a plan stands up to a fall in fishing income, if none of its choices is changed.
import ./accounts { forecast }
import ./fishing { Fall, Length }
import ./money { Percent }
import ./nation { Year, budget_years }
import ./plan { Plan }

pub fn first_overdrawn(plan: Plan, fall: Fall) -> Int? {
  spec years = forecast(plan, fall)
  claim if result is some(first) { 0 <= first < budget_years and years[first].closing < 0 }
  claim every year in 0..(result else budget_years) { years[year].closing >= 0 }

  forecast(plan, fall)[..budget_years].find_where(year => year.is_overdrawn())
}

pub fn survives(plan: Plan, fall: Fall) -> Bool {
  claim result == every year in 0..budget_years { forecast(plan, fall)[year].closing >= 0 }

  first_overdrawn(plan, fall) is none
}

// Returns none if the plan is overdrawn even with no fall.
pub fn largest_safe_fall(plan: Plan, from: Year, length: Length) -> Percent? {
  claim never panics
  claim terminates
  claim (result is none) == not survives(plan, Fall { percent: 0, from, length })
  claim if result is some(largest) {
    every percent in 0..=largest { survives(plan, Fall { percent, from, length }) }
  }

  claim if result is some(largest) and largest < 100 {
    not survives(plan, Fall { percent: largest + 1, from, length })
  }

  for percent in 0..=100 {
    if not survives(plan, Fall { percent, from, length }) { return Percent.of(percent - 1) }
  }

  100
}

// With nothing new, 2031 closes at 20.80, and each point of a two-year fall costs 0.36.
expect largest_safe_fall(Plan(), 2, :two_years) == 57
expect first_overdrawn(Plan(), Fall { percent: 58, from: 2, length: :two_years }) == 3

// An overdraft in the successor's year isn't one of the plan's.
expect largest_safe_fall(Plan(), 4, :for_good) == 100
