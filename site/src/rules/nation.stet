// The facts about Motuvai, an invented nation. Its amounts of money are in figures.stet.
import json { Json }

// Years are counted from 0. The officer budgets for five, and the sixth is the successor's.
pub const budget_years = 5

pub type Year = Int where 0 <= it < budget_years

pub const all_years: List<Year> = [0, 1, 2, 3, 4]
pub const last_year: Year = budget_years - 1

pub fn calendar_year(year: Int) -> Int { 2028 + year }

// Each dollar of upkeep that's skipped comes back two years later, as two dollars of repairs.
pub const repair_delay = 2
pub const repair_multiple = 2

pub const overdraft_percent = 8

// People are hired in teams.
pub const team_size = 5

pub table Ministry | title: Str  | staff: Str     | estate: Str {
  health           | "Health"    | "nurses"       | "the old hospital"
  education        | "Education" | "teachers"     | "the village schools"
  transport        | "Transport" | "road workers" | "roads and depots"
  utilities        | "Utilities" | "technicians"  | "generators and tanks"
  fisheries        | "Fisheries" | "inspectors"   | "boat sheds and ramps"
}

pub Ministry is Json
