import ./accounts { forecast }
import ./figures { Figure }
import ./fishing { Fall }
import ./model { busy_plan }
import ./nation { Year }
import ./plan { Choice }

test "each total is the sum of the items above it" (
  choices: List<(Year, Choice)>,
  funded: List<(Year, Project)>,
  edits: List<(Figure, i32)>,
  fall: Fall,
  year: Year,
) {
  var sum: Money = 0
  for it in lines(forecast(busy_plan(choices, funded, edits), fall)) {
    if it.kind == :item { sum += it.amounts[year] }
    if it.kind == :total { expect replace(edit sum, 0) == it.amounts[year] }
  }
}

test "every amount in the CSV reads back, with its sign" (
  choices: List<(Year, Choice)>,
  funded: List<(Year, Project)>,
  edits: List<(Figure, i32)>,
  fall: Fall,
) {
  years = forecast(busy_plan(choices, funded, edits), fall)
  rows = csv.rows(to_csv(years, fall), ',')
  expect rows[1..].map(row => row[0]) == lines(years).map(it => it.label)
  for i, it in lines(years) {
    expect rows[i + 1][1..].map(cell => Money.read(cell)) == it.amounts.map(amount => some(amount))
  }
}

test "an auditor who has only the CSV finds that every year balances" (
  choices: List<(Year, Choice)>,
  funded: List<(Year, Project)>,
  edits: List<(Figure, i32)>,
  fall: Fall,
) {
  rows = csv.rows(to_csv(forecast(busy_plan(choices, funded, edits), fall), fall), ',')
  for year in nation.all_years {
    surplus = amount_in(rows, "Surplus or deficit", year)
    expect surplus
      == amount_in(rows, "Total income", year) - amount_in(rows, "Total spending", year)
    expect surplus
      == amount_in(rows, "Closing balance", year) - amount_in(rows, "Opening balance", year)
  }
}

fn amount_in(rows: [List<Text>], label: Str, year: Year) -> Money {
  row = rows.first_where(it => it[0] == label) else panic("the CSV lacks a line")
  Money.read(row[year + 1]) else panic("that cell isn't an amount")
}
