// The terms that the ledger's claims are stated in, and what their proofs need along the way.
part of ledger

spec fn shows(all: [Line], label: Str, amounts: [Money]) -> Bool {
  any it in all { it.label == label and it.amounts == amounts }
}

// Each grant that's paid is shown in full under its own project's name.
spec fn shows_grants(all: [Line], heading: Str, years: [Accounts]) -> Bool {
  every project in Project.all {
    paid = years.map(it => it.works[Int(project)].donor_payment)
    if paid.any(amount => amount > 0) { shows(all, "{heading}: {project.title}", paid) }
  }
}

// Each year's amount on the last line is the sum of those above it, as they're shown.
spec fn adds_up(section: [Line], precision: Precision) -> Bool {
  every year, total in section[section.size - 1].amounts {
    section[..section.size - 1].sum(it => rounded(it.amounts[year], precision))
      == rounded(total, precision)
  }
}

// The grants and the lines of rounding come and go, so the surplus has no fixed place from the top.
// Only the closing balance comes after it, with perhaps a line of rounding between the two.
spec fn surplus_position(all: [Line]) -> Int {
  if all[all.size - 2].kind == :rounding { all.size - 3 } else { all.size - 2 }
}

// A year's rounding for the line at `at`, which is nothing if that has no line of rounding.
spec fn rounding_above(all: [Line], at: Int, year: Int) -> Money {
  if at > 0 and all[at - 1].kind == :rounding { all[at - 1].amounts[year] } else { 0 }
}

// The bound is loose, and is only here to show that no sum overflows.
spec fn is_bounded(it: Line, year_count: Int) -> Bool {
  it.amounts.size == year_count and every amount in it.amounts { 0 <= amount <= 1_000_000 }
}

proof fn tenths_add_up_to_tenths(items: [Line], year: Int) {
  require every it in items { 0 <= year < it.amounts.size }
  claim items.sum(it => rounded(it.amounts[year], :tenths)).units % 10 == 0

  if items.size > 0 { tenths_add_up_to_tenths(items[1..], year) }
}
