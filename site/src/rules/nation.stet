// The facts about Motuvai, an invented nation. Amounts are millions of dollars, at constant prices.
import json { Json }
import ./money { Money }

// Years are counted from 0. The officer budgets for five, and the sixth is the successor's.
pub const budget_years = 5

pub type Year = Int where 0 <= it < budget_years

pub const all_years: List<Year> = [0, 1, 2, 3, 4]
pub const last_year: Year = budget_years - 1

pub fn calendar_year(year: Int) -> Int { 2028 + year }

pub const opening_reserve: Money = 3.00
pub const usual_fishing_income: Money = 18.00
pub const trust_fund_income: Money = 5.00

pub fn taxes_in(year: Int) -> Money {
  growth: Money = 0.30
  17.00 + growth * year
}

// These pay for the staff and the buildings that the nation has already.
pub const existing_salaries: Money = 24.00
pub const existing_running_costs: Money = 9.00

// Each dollar of upkeep that's skipped comes back two years later, as two dollars of repairs.
pub const repair_delay = 2
pub const repair_multiple = 2

pub const overdraft_percent = 8

// People are hired in teams.
pub const team_size = 5

// `team_salary` is one team's pay for a year, and `upkeep` is what the ministry's existing
// buildings need each year.
pub table Ministry | title: Str  | staff: Str     | estate: Str            | team_salary: Money | upkeep: Money {
  health           | "Health"    | "nurses"       | "the old hospital"     | 0.09               | 0.60
  education        | "Education" | "teachers"     | "the village schools"  | 0.08               | 0.70
  transport        | "Transport" | "road workers" | "roads and depots"     | 0.06               | 1.00
  utilities        | "Utilities" | "technicians"  | "generators and tanks" | 0.10               | 0.50
  fisheries        | "Fisheries" | "inspectors"   | "boat sheds and ramps" | 0.11               | 0.20
}

pub Ministry is Json
