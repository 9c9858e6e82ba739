// The accounts, set out line by line.
import csv
import fields
import ./accounts { Accounts }
import ./fishing { Fall }
import ./money { Money, Precision, amount_text, rounded }
import ./nation { calendar_year }
import ./projects { Project }

pub type Kind = item | total | balance | rounding

// The amounts are exact at any precision, and are only rounded as they're written.
pub data Line { label: Text, kind: Kind, amounts: List<Money> }
pub Line is fields.Fields

fn line(label: Str, kind: Kind, years: [Accounts], amount: fn(Accounts) -> Money) -> Line {
  Line { label, kind, amounts: years.map(amount) }
}

spec fn shows(all: [Line], label: Str, amounts: [Money]) -> Bool {
  any it in all { it.label == label and it.amounts == amounts }
}

// Each grant that's paid is shown in full under its own project's name.
spec fn shows_grants(all: [Line], heading: Str, years: [Accounts]) -> Bool {
  every project in Project.all {
    paid = years.map(it => it.works[Int(project)].donor_payment)
    if paid.any(amount => amount > 0) { shows(all, "{heading}: {project.title}", paid) }
  }
}

// Each year's amount on the last line is the sum of those above it, as they're shown.
spec fn adds_up(section: [Line], precision: Precision) -> Bool {
  every year, total in section[section.size - 1].amounts {
    section[..section.size - 1].sum(it => rounded(it.amounts[year], precision))
      == rounded(total, precision)
  }
}

spec fn surplus_position(all: [Line]) -> Int {
  if all[all.size - 2].kind == :rounding { all.size - 3 } else { all.size - 2 }
}

spec fn rounding_above(all: [Line], at: Int, year: Int) -> Money {
  if at > 0 and all[at - 1].kind == :rounding { all[at - 1].amounts[year] } else { 0 }
}

// The bound is loose, and is only here to show that no sum overflows.
spec fn is_bounded(it: Line, year_count: Int) -> Bool {
  it.amounts.size == year_count and every amount in it.amounts { 0 <= amount <= 1_000_000 }
}

pub fn lines(years: [Accounts], precision: Precision = :exact) -> List<Line> {
  claim never panics
  claim terminates

  // A fall in the balance is always shown, as a negative amount, and so is an overdraft.
  spec opening = result[0]
  spec surplus = result[surplus_position(result)]
  spec closing = result[result.size - 1]
  claim opening.label == "Opening balance" and closing.label == "Closing balance"
  claim surplus.label == "Surplus or deficit"
  claim every year, it in years {
    opening.amounts[year] == it.opening
      and surplus.amounts[year] == it.closing - it.opening
      and closing.amounts[year] == it.closing
  }

  // The totals that are shown are the ones that balance.
  claim shows(result, "Total income", years.map(it => it.income()))
  claim shows(result, "Total spending", years.map(it => it.spending()))
  claim shows_grants(result, "Grant received", years) and shows_grants(result, "Grant spent", years)

  start = [line("Opening balance", :balance, years, it => it.opening)]
  received = income(years, precision)
  spent = spending(years, precision)
  end = outcome(years, precision)
  spec all = start + received + spent + end
  prove every at, it in received { all[1 + at] == it }
  prove every at, it in spent { all[1 + received.size + at] == it }
  start + received + spent + end
}

fn income(years: [Accounts], precision: Precision) -> List<Line> {
  claim never panics
  claim result.size > 0 and result[result.size - 1].kind == :total and adds_up(result, precision)
  claim shows(result, "Total income", years.map(it => it.income()))
  claim shows_grants(result, "Grant received", years)

  revenue = [
    line("Fishing licenses", :item, years, it => it.revenue.fishing),
    line("Taxes and duties", :item, years, it => it.revenue.taxes),
    line("Trust fund", :item, years, it => it.revenue.trust_fund),
    line("Earnings of new buildings", :item, years, it => it.revenue.earnings),
  ]

  total = line("Total income", :total, years, it => it.income())
  add_up(revenue + grants("Grant received", years), "Rounding in income", total, precision)
}

fn spending(years: [Accounts], precision: Precision) -> List<Line> {
  claim never panics
  claim result.size > 0 and result[result.size - 1].kind == :total and adds_up(result, precision)
  claim shows(result, "Total spending", years.map(it => it.spending()))
  claim shows_grants(result, "Grant spent", years)

  own = [
    line("Salaries of existing staff", :item, years, it => it.existing.salaries),
    line("Salaries of earlier hires", :item, years, it => it.commitments.salaries),
    line("Running existing services", :item, years, it => it.existing.running_costs),
    line("Running new buildings", :item, years, it => it.commitments.running_costs),
    line("Repairs", :item, years, it => it.commitments.repairs),
    line("Interest", :item, years, it => it.commitments.interest),
    line("Hiring", :item, years, it => it.allocation.hiring),
    line("Upkeep", :item, years, it => it.allocation.upkeep),
    line("Construction, our part", :item, years, it => it.allocation.construction),
  ]

  total = line("Total spending", :total, years, it => it.spending())
  add_up(own + grants("Grant spent", years), "Rounding in spending", total, precision)
}

fn outcome(years: [Accounts], precision: Precision) -> List<Line> {
  spec surplus = result[surplus_position(result)]
  spec closing = result[result.size - 1]
  claim never panics
  claim result.size >= 2 and surplus_position(result) >= 0
  claim surplus.label == "Surplus or deficit" and closing.label == "Closing balance"
  claim every year, it in years {
    surplus.amounts[year] == it.closing - it.opening and closing.amounts[year] == it.closing
  }

  // As they're shown, the totals lead to the surplus, and that to the closing balance.
  claim every year, it in years {
    difference = rounded(it.income(), precision) - rounded(it.spending(), precision)
    difference + rounding_above(result, surplus_position(result), year)
      == rounded(surplus.amounts[year], precision)
  }

  claim every year, it in years {
    sum = rounded(it.opening, precision) + rounded(surplus.amounts[year], precision)
    sum + rounding_above(result, result.size - 1, year) == rounded(closing.amounts[year], precision)
  }

  rounding("Rounding in surplus or deficit", years.map(it => surplus_gap(it, precision)))
    + [line("Surplus or deficit", :balance, years, it => it.surplus())]
    + rounding("Rounding in closing balance", years.map(it => closing_gap(it, precision)))
    + [line("Closing balance", :balance, years, it => it.closing)]
}

// Each grant has a line under its project's name, unless none of it is ever paid.
fn grants(heading: Str, years: [Accounts]) -> List<Line> {
  claim shows_grants(result, heading, years)
  claim result.size <= Project.all.size and every it in result { is_bounded(it, years.size) }

  all = Project.all.map(project => {
    line("{heading}: {project.title}", :item, years, it => it.works[Int(project)].donor_payment)
  })

  all.filter(it => it.amounts.any(amount => amount > 0))
}

// Lists the items and their total, and between them whatever the rounded items miss it by.
fn add_up(items: [Line], gap_label: Str, total: Line, precision: Precision) -> List<Line> {
  proved require items.size <= 100 and is_bounded(total, total.amounts.size)
  proved require every it in items { is_bounded(it, total.amounts.size) }
  claim never panics
  claim result.size > items.size and result[result.size - 1] == total
  claim every at, it in items { result[at] == it }
  claim adds_up(result, precision)

  gaps = List.filled_by(total.amounts.size, year => {
    rounded(total.amounts[year], precision) - items.sum(it => rounded(it.amounts[year], precision))
  })

  above = items + rounding(gap_label, gaps)
  prove every year, gap in gaps { rounded(gap, precision) == gap } by {
    tenths_add_up_to_tenths(items, year)
  }

  prove every year, amount in total.amounts {
    above.sum(it => rounded(it.amounts[year], precision)) == rounded(amount, precision)
  }

  prove (above + [total])[..above.size] == above
  above + [total]
}

proof fn tenths_add_up_to_tenths(items: [Line], year: Int) {
  require every it in items { 0 <= year < it.amounts.size }
  claim items.sum(it => rounded(it.amounts[year], :tenths)).units % 10 == 0

  if items.size > 0 { tenths_add_up_to_tenths(items[1..], year) }
}

// Rounding has a line only if some year needs it.
fn rounding(label: Str, gaps: [Money]) -> List<Line> {
  if gaps.all(gap => gap == 0) { [] } else { [Line { label, kind: :rounding, amounts: gaps }] }
}

fn surplus_gap(year: Accounts, precision: Precision) -> Money {
  claim -0.10 <= result <= 0.10 and if precision == :exact { result == 0 }

  rounded(year.surplus(), precision)
    - (rounded(year.income(), precision) - rounded(year.spending(), precision))
}

fn closing_gap(year: Accounts, precision: Precision) -> Money {
  claim -0.10 <= result <= 0.10 and if precision == :exact { result == 0 }

  rounded(year.closing, precision)
    - (rounded(year.opening, precision) + rounded(year.surplus(), precision))
}

// What a year's income and opening balance need, once rounded, to meet its spending and closing
// balance. It's the year's last two lines of rounding, taken together.
pub fn rounding_to_balance(year: Accounts, precision: Precision) -> Money {
  claim rounded(year.income(), precision) + rounded(year.opening, precision) + result
    == rounded(year.spending(), precision) + rounded(year.closing, precision)
  claim -0.10 <= result <= 0.10

  surplus_gap(year, precision) + closing_gap(year, precision)
}

pub table unit(precision: Precision) -> Str {
  :exact  => "$ millions"
  :tenths => "$ millions, rounded to 0.1"
}

// The file is read away from the page, so it names any fall that the years were forecast with.
pub fn to_csv(years: [Accounts], fall: Fall, precision: Precision = :exact) -> Text {
  var heading: Text = unit(precision)
  if fall.percent > 0 { heading += ", with {fall.description()}" }
  var out = csv.Writer.for_people(',')
  out.write_row([heading] + years.map(it => "{calendar_year(it.year)}"))
  for it in lines(years, precision) {
    cells = it.amounts.map(amount => amount_text(amount, precision).replace("−", "-"))
    out.write_row([it.label] + cells)
  }

  out.take_text()
}
