// Income from fishing licenses, which falls when the tuna move to other waters.
import ./figures { Figures, ForecastYear, originals }
import ./money { Money, Percent, percent_of }
import ./nation { Year, budget_years, calendar_year }

pub table Length | label: Str        | years: Int? {
  one_year       | "for one year"    | 1
  two_years      | "for two years"   | 2
  three_years    | "for three years" | 3
  for_good       | "for good"        | none
}

pub data Fall { percent: Percent, from: Year, length: Length }

pub const no_fall = Fall { percent: 0, from: 0, length: :for_good }

pub fn Fall.description(self) -> Text {
  "fishing income down {@percent}% from {calendar_year(@from)}, {@length.label}"
}

fn Fall.hits(self, year: Int) -> Bool {
  is_over = @length.years is some(years) and year >= @from + years
  @percent > 0 and year >= @from and not is_over
}

// The years that each length promises. It doesn't read Length's `years`, which is what it checks.
spec fn is_during(fall: Fall, year: Int) -> Bool {
  match fall.length {
    :one_year => year == fall.from
    :two_years => year == fall.from or year == fall.from + 1
    :three_years => year == fall.from or year == fall.from + 1 or year == fall.from + 2
    :for_good => year >= fall.from
  }
}

pub fn Fall.loss_in(self, figures: Figures, year: ForecastYear) -> Money {
  spec usual = figures.of_year(year).fishing
  claim 0 <= result <= usual

  // The loss is the stated percentage of that year's own income, rounded down.
  claim result.units == if is_during(self, year) { usual.units * @percent / 100 } else { 0 }

  if @hits(year) { percent_of(figures.of_year(year).fishing, @percent) } else { 0 }
}

pub fn Fall.outlasts_plan(self) -> Bool {
  claim result == is_during(self, budget_years)

  years = @length.years else return true
  @from + years > budget_years
}

test "a fall begins in its first year, and lasts as long as it says" {
  fall = Fall { percent: 30, from: 1, length: :two_years }
  expect List.filled_by(5, year => fall.loss_in(originals, year)) == [0, 5.40, 5.40, 0, 0]
  lasting = Fall { percent: 100, from: 4, length: :for_good }
  expect List.filled_by(6, year => lasting.loss_in(originals, year)) == [0, 0, 0, 0, 18, 18]
}
