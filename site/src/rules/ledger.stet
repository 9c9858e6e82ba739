// The accounts, set out line by line.
import csv
import fields
import ./accounts { Accounts }
import ./fishing { Fall }
import ./money { Money, Precision, figure, rounded }
import ./nation { calendar_year }
import ./projects { Project }

pub type Kind = item | total | balance | rounding

// The amounts are exact at any precision, and are only rounded as they're written.
pub data Line { label: Text, kind: Kind, amounts: List<Money> }
pub Line is fields.Fields

fn line(label: Str, kind: Kind, years: [Accounts], amount: fn(Accounts) -> Money) -> Line {
  Line { label, kind, amounts: years.map(amount) }
}

spec fn shows(all: [Line], label: Str, amounts: [Money]) -> Bool {
  any it in all { it.label == label and it.amounts == amounts }
}

// Each grant that's paid is shown in full under its own project's name.
spec fn shows_grants(all: [Line], heading: Str, years: [Accounts]) -> Bool {
  every project in Project.all {
    paid = years.map(it => it.works[Int(project)].donor_payment)
    if paid.any(amount => amount > 0) { shows(all, "{heading}: {project.title}", paid) }
  }
}

pub fn lines(years: [Accounts], precision: Precision = :exact) -> List<Line> {
  claim never panics
  claim terminates

  // A fall in the balance is always shown, as a negative amount, and so is an overdraft.
  spec opening = result[0]
  spec surplus = result[result.size - if result[result.size - 2].kind == :rounding { 3 } else { 2 }]
  spec closing = result[result.size - 1]
  claim opening.label == "Opening balance" and closing.label == "Closing balance"
  claim surplus.label == "Surplus or deficit"
  claim every year, it in years {
    opening.amounts[year] == it.opening
      and surplus.amounts[year] == it.closing - it.opening
      and closing.amounts[year] == it.closing
  }

  // The totals that are shown are the ones that balance.
  claim shows(result, "Total income", years.map(it => it.income()))
  claim shows(result, "Total spending", years.map(it => it.spending()))
  claim shows_grants(result, "Grant received", years) and shows_grants(result, "Grant spent", years)

  [line("Opening balance", :balance, years, it => it.opening)]
    + income(years, precision)
    + spending(years, precision)
    + rounding("Rounding in surplus or deficit", years.map(it => surplus_gap(it, precision)))
    + [line("Surplus or deficit", :balance, years, it => it.surplus())]
    + rounding("Rounding in closing balance", years.map(it => closing_gap(it, precision)))
    + [line("Closing balance", :balance, years, it => it.closing)]
}

fn income(years: [Accounts], precision: Precision) -> List<Line> {
  revenue = [
    line("Fishing licenses", :item, years, it => it.revenue.fishing),
    line("Taxes and duties", :item, years, it => it.revenue.taxes),
    line("Trust fund", :item, years, it => it.revenue.trust_fund),
    line("Earnings of new buildings", :item, years, it => it.revenue.earnings),
  ]

  total = line("Total income", :total, years, it => it.income())
  add_up(revenue + grants("Grant received", years), "Rounding in income", total, precision)
}

fn spending(years: [Accounts], precision: Precision) -> List<Line> {
  own = [
    line("Salaries of existing staff", :item, years, it => it.existing.salaries),
    line("Salaries of earlier hires", :item, years, it => it.commitments.salaries),
    line("Running existing services", :item, years, it => it.existing.running_costs),
    line("Running new buildings", :item, years, it => it.commitments.running_costs),
    line("Repairs", :item, years, it => it.commitments.repairs),
    line("Interest", :item, years, it => it.commitments.interest),
    line("Hiring", :item, years, it => it.allocation.hiring),
    line("Upkeep", :item, years, it => it.allocation.upkeep),
    line("Construction, our part", :item, years, it => it.allocation.construction),
  ]

  total = line("Total spending", :total, years, it => it.spending())
  add_up(own + grants("Grant spent", years), "Rounding in spending", total, precision)
}

// Each grant has a line under its project's name, unless none of it is ever paid.
fn grants(heading: Str, years: [Accounts]) -> List<Line> {
  claim shows_grants(result, heading, years)

  all = Project.all.map(project => {
    line("{heading}: {project.title}", :item, years, it => it.works[Int(project)].donor_payment)
  })

  all.filter(it => it.amounts.any(amount => amount > 0))
}

// Lists the items and their total, and between them whatever the rounded items miss it by.
fn add_up(items: [Line], gap_label: Str, total: Line, precision: Precision) -> List<Line> {
  gaps = List.filled_by(total.amounts.size, year => {
    rounded(total.amounts[year], precision) - items.sum(it => rounded(it.amounts[year], precision))
  })

  items + rounding(gap_label, gaps) + [total]
}

// Rounding has a line only if some year needs it.
fn rounding(label: Str, gaps: [Money]) -> List<Line> {
  if gaps.all(gap => gap == 0) { [] } else { [Line { label, kind: :rounding, amounts: gaps }] }
}

fn surplus_gap(year: Accounts, precision: Precision) -> Money {
  rounded(year.surplus(), precision)
    - (rounded(year.income(), precision) - rounded(year.spending(), precision))
}

fn closing_gap(year: Accounts, precision: Precision) -> Money {
  rounded(year.closing, precision)
    - (rounded(year.opening, precision) + rounded(year.surplus(), precision))
}

// What a year's income and opening balance need, once rounded, to meet its spending and closing
// balance. It's the year's last two lines of rounding, taken together.
pub fn rounding_to_balance(year: Accounts, precision: Precision) -> Money {
  claim rounded(year.income(), precision) + rounded(year.opening, precision) + result
    == rounded(year.spending(), precision) + rounded(year.closing, precision)

  surplus_gap(year, precision) + closing_gap(year, precision)
}

pub table unit(precision: Precision) -> Str {
  :exact  => "$ millions"
  :tenths => "$ millions, rounded to 0.1"
}

// The file is read away from the page, so it names any fall that the years were forecast with.
pub fn to_csv(years: [Accounts], fall: Fall, precision: Precision = :exact) -> Text {
  var heading: Text = unit(precision)
  if fall.percent > 0 { heading += ", with {fall.description()}" }
  var out = csv.Writer.for_people(',')
  out.write_row([heading] + years.map(it => "{calendar_year(it.year)}"))
  for it in lines(years, precision) {
    cells = it.amounts.map(amount => figure(amount, precision).replace("−", "-"))
    out.write_row([it.label] + cells)
  }

  out.take_text()
}
