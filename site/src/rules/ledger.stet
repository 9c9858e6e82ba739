// The accounts, set out line by line.
import fields
import ./accounts { Accounts }
import ./money { Money, Precision, rounded }
import ./projects { Project }

part ledger_rounding, proofs/ledger

pub type Kind = item | total | balance | rounding

// The amounts are exact at any precision, and are only rounded as they're written.
pub data Line { label: Text, kind: Kind, amounts: List<Money> }
pub Line is fields.Fields

fn line(label: Str, kind: Kind, years: [Accounts], amount: fn(Accounts) -> Money) -> Line {
  Line { label, kind, amounts: years.map(amount) }
}

pub fn lines(years: [Accounts], precision: Precision = :exact) -> List<Line> {
  claim never panics
  claim terminates

  // A fall in the balance is always shown, as a negative amount, and so is an overdraft.
  spec opening = result[0]
  spec surplus = result[surplus_position(result)]
  spec closing = result[result.size - 1]
  claim opening.label == "Opening balance" and closing.label == "Closing balance"
  claim surplus.label == "Surplus or deficit"
  claim every year, it in years {
    opening.amounts[year] == it.opening
      and surplus.amounts[year] == it.closing - it.opening
      and closing.amounts[year] == it.closing
  }

  // The totals that are shown are the ones that balance.
  claim shows(result, "Total income", years.map(it => it.income()))
  claim shows(result, "Total spending", years.map(it => it.spending()))
  claim shows_grants(result, "Grant received", years) and shows_grants(result, "Grant spent", years)

  start = [line("Opening balance", :balance, years, it => it.opening)]
  received = income(years, precision)
  spent = spending(years, precision)
  end = outcome(years, precision)
  spec all = start + received + spent + end
  prove every at, it in received { all[1 + at] == it }
  prove every at, it in spent { all[1 + received.size + at] == it }
  start + received + spent + end
}

fn income(years: [Accounts], precision: Precision) -> List<Line> {
  claim never panics
  claim result.size > 0 and result[result.size - 1].kind == :total and adds_up(result, precision)
  claim shows(result, "Total income", years.map(it => it.income()))
  claim shows_grants(result, "Grant received", years)

  revenue = [
    line("Fishing licenses", :item, years, it => it.revenue.fishing),
    line("Taxes and duties", :item, years, it => it.revenue.taxes),
    line("Trust fund", :item, years, it => it.revenue.trust_fund),
    line("Earnings of new buildings", :item, years, it => it.revenue.earnings),
  ]

  total = line("Total income", :total, years, it => it.income())
  add_up(revenue + grants("Grant received", years), "Rounding in income", total, precision)
}

fn spending(years: [Accounts], precision: Precision) -> List<Line> {
  claim never panics
  claim result.size > 0 and result[result.size - 1].kind == :total and adds_up(result, precision)
  claim shows(result, "Total spending", years.map(it => it.spending()))
  claim shows_grants(result, "Grant spent", years)

  own = [
    line("Salaries of existing staff", :item, years, it => it.existing.salaries),
    line("Salaries of earlier hires", :item, years, it => it.commitments.salaries),
    line("Running existing services", :item, years, it => it.existing.running_costs),
    line("Running new buildings", :item, years, it => it.commitments.running_costs),
    line("Repairs", :item, years, it => it.commitments.repairs),
    line("Interest", :item, years, it => it.commitments.interest),
    line("Hiring", :item, years, it => it.allocation.hiring),
    line("Upkeep", :item, years, it => it.allocation.upkeep),
    line("Construction, our part", :item, years, it => it.allocation.construction),
  ]

  total = line("Total spending", :total, years, it => it.spending())
  add_up(own + grants("Grant spent", years), "Rounding in spending", total, precision)
}

fn outcome(years: [Accounts], precision: Precision) -> List<Line> {
  spec surplus = result[surplus_position(result)]
  spec closing = result[result.size - 1]
  claim never panics
  claim result.size >= 2 and surplus_position(result) >= 0
  claim surplus.label == "Surplus or deficit" and closing.label == "Closing balance"
  claim every year, it in years {
    surplus.amounts[year] == it.closing - it.opening and closing.amounts[year] == it.closing
  }

  // As they're shown, the totals lead to the surplus, and that to the closing balance.
  claim every year, it in years {
    difference = rounded(it.income(), precision) - rounded(it.spending(), precision)
    difference + rounding_above(result, surplus_position(result), year)
      == rounded(surplus.amounts[year], precision)
  }

  claim every year, it in years {
    sum = rounded(it.opening, precision) + rounded(surplus.amounts[year], precision)
    sum + rounding_above(result, result.size - 1, year) == rounded(closing.amounts[year], precision)
  }

  rounding("Rounding in surplus or deficit", years.map(it => surplus_gap(it, precision)))
    + [line("Surplus or deficit", :balance, years, it => it.surplus())]
    + rounding("Rounding in closing balance", years.map(it => closing_gap(it, precision)))
    + [line("Closing balance", :balance, years, it => it.closing)]
}

// Each grant has a line under its project's name, unless none of it is ever paid.
fn grants(heading: Str, years: [Accounts]) -> List<Line> {
  claim shows_grants(result, heading, years)
  claim result.size <= Project.all.size and every it in result { is_bounded(it, years.size) }

  all = Project.all.map(project => {
    line("{heading}: {project.title}", :item, years, it => it.works[Int(project)].donor_payment)
  })

  all.filter(it => it.amounts.any(amount => amount > 0))
}

// What's written above the lines' labels.
pub table unit(precision: Precision) -> Str {
  :exact  => "$ millions"
  :tenths => "$ millions, rounded to 0.1"
}
