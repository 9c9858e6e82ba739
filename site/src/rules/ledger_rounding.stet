// Each amount is rounded by itself, so this works out what the rounded sums are out by.
part of ledger

// Lists the items and their total, and between them whatever the rounded items miss it by.
fn add_up(items: [Line], gap_label: Str, total: Line, precision: Precision) -> List<Line> {
  proved require items.size <= 100 and is_bounded(total, total.amounts.size)
  proved require every it in items { is_bounded(it, total.amounts.size) }
  claim never panics
  claim result.size > items.size and result[result.size - 1] == total
  claim every at, it in items { result[at] == it }
  claim adds_up(result, precision)

  gaps = List.filled_by(total.amounts.size, year => {
    rounded(total.amounts[year], precision) - items.sum(it => rounded(it.amounts[year], precision))
  })

  above = items + rounding(gap_label, gaps)
  prove every year, gap in gaps { rounded(gap, precision) == gap } by {
    tenths_add_up_to_tenths(items, year)
  }

  prove every year, amount in total.amounts {
    above.sum(it => rounded(it.amounts[year], precision)) == rounded(amount, precision)
  }

  prove (above + [total])[..above.size] == above
  above + [total]
}

// Rounding has a line only if some year needs it.
fn rounding(label: Str, gaps: [Money]) -> List<Line> {
  if gaps.all(gap => gap == 0) { [] } else { [Line { label, kind: :rounding, amounts: gaps }] }
}

fn surplus_gap(year: Accounts, precision: Precision) -> Money {
  claim -0.10 <= result <= 0.10 and if precision == :exact { result == 0 }

  rounded(year.surplus(), precision)
    - (rounded(year.income(), precision) - rounded(year.spending(), precision))
}

fn closing_gap(year: Accounts, precision: Precision) -> Money {
  claim -0.10 <= result <= 0.10 and if precision == :exact { result == 0 }

  rounded(year.closing, precision)
    - (rounded(year.opening, precision) + rounded(year.surplus(), precision))
}

// In a year's sum, the income, the opening balance and `rounding` come to `total`, and so do the
// spending and the closing balance.
pub data YearSum { rounding: Money, total: Money }

// The sum's rounding is the year's last two lines of rounding, taken together.
pub fn year_sum(year: Accounts, precision: Precision) -> YearSum {
  claim rounded(year.income(), precision) + rounded(year.opening, precision) + result.rounding
    == result.total
  claim rounded(year.spending(), precision) + rounded(year.closing, precision) == result.total
  claim -0.10 <= result.rounding <= 0.10

  YearSum {
    rounding: surplus_gap(year, precision) + closing_gap(year, precision),
    total: rounded(year.spending(), precision) + rounded(year.closing, precision),
  }
}
