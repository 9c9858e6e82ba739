import ./accounts { forecast }
import ./figures { Figure }
import ./fishing { no_fall }
import ./generators { busy_plan }
import ./money { Money }
import ./nation { Year }
import ./plan { Choice, plan_of }
import ./projects { Project }

test "every amount in the CSV reads back, with its sign" (
  choices: List<(Year, Choice)>,
  funded: List<(Year, Project)>,
  edits: List<(Figure, i32)>,
  fall: Fall,
) {
  years = forecast(busy_plan(choices, funded, edits), fall)
  rows = csv.rows(to_csv(years, fall), ',')
  expect rows[1..].map(row => row[0]) == lines(years).map(it => it.label)
  for i, it in lines(years) {
    expect rows[i + 1][1..].map(cell => Money.read(cell)) == it.amounts.map(amount => some(amount))
  }
}

test "an auditor who has only the CSV finds that every year balances" (
  choices: List<(Year, Choice)>,
  funded: List<(Year, Project)>,
  edits: List<(Figure, i32)>,
  fall: Fall,
) {
  rows = csv.rows(to_csv(forecast(busy_plan(choices, funded, edits), fall), fall), ',')
  for year in nation.all_years {
    surplus = amount_in(rows, "Surplus or deficit", year)
    expect surplus
      == amount_in(rows, "Total income", year) - amount_in(rows, "Total spending", year)
    expect surplus
      == amount_in(rows, "Closing balance", year) - amount_in(rows, "Opening balance", year)
  }
}

fn amount_in(rows: [List<Text>], label: Str, year: Year) -> Money {
  row = rows.first_where(it => it[0] == label) else panic("the CSV lacks a line")
  Money.read(row[year + 1]) else panic("that cell isn't an amount")
}

fn is_rounding(row: [Text]) -> Bool { row[0].starts_with("Rounding in ") }

// Does what the officer did by hand: drops the last digit, and goes up if that was 5 or more.
fn retyped(cell: Str) -> Text {
  sign = if cell.starts_with("-") { "-" } else { "" }
  digits = cell.replace("-", "").replace(".", "")
  kept = digits[..digits.size - 1].to_int() else panic("that cell isn't an amount")
  tenths = if digits[digits.size - 1] >= '5' { kept + 1 } else { kept }
  "{sign}{tenths / 10}.{tenths % 10}"
}

test "apart from its rounding, the rounded CSV is the exact one as the officer would retype it" (
  choices: List<(Year, Choice)>,
  funded: List<(Year, Project)>,
  edits: List<(Figure, i32)>,
  fall: Fall,
) {
  years = forecast(busy_plan(choices, funded, edits), fall)
  exact = csv.rows(to_csv(years, fall), ',')
  rows = csv.rows(to_csv(years, fall, precision: :tenths), ',')
  expect rows[0] == exact[0].map(cell => cell.replace("$ millions", "$ millions, rounded to 0.1"))
  expect rows[1..].filter(row => not is_rounding(row))
    == exact[1..].map(row => row[..1] + row[1..].map(retyped))
}

test "an auditor who adds down the rounded CSV reaches every total, with little rounding" (
  choices: List<(Year, Choice)>,
  funded: List<(Year, Project)>,
  edits: List<(Figure, i32)>,
  fall: Fall,
) {
  years = forecast(busy_plan(choices, funded, edits), fall)
  rows = csv.rows(to_csv(years, fall, precision: :tenths), ',')
  for year in nation.all_years {
    var terms = List<Money>()
    for row in rows[2..] {
      amount = amount_in(rows, row[0], year)

      // The terms and their sum can each be out by 0.05.
      if is_rounding(row) { expect amount.abs().units <= 5 * (terms.size + 1) }
      if row[0] is "Total income" | "Total spending" | "Surplus or deficit" | "Closing balance" {
        expect terms.sum() == amount
      }

      match row[0] {
        "Total income" => terms.clear()
        "Total spending" => terms = [amount_in(rows, "Total income", year), -amount]
        "Surplus or deficit" => terms = [amount_in(rows, "Opening balance", year), amount]
        else => terms.push(amount)
      }
    }
  }

  for row in rows.filter(it => is_rounding(it)) { expect row[1..].any(cell => cell != "0.0") }
}

test "each sum that rounding upsets has its own line, just above it" {
  plan = plan_of([], figures: [
    (:reserve, :money(2.97)),
    (:year(0, :fishing), :money(18.05)),
    (:year(0, :taxes), :money(17.05)),
    (:year(1, :salaries), :money(24.04)),
    (:year(1, :running_costs), :money(9.04)),
    (:year(2, :salaries), :money(24.05)),
    (:year(3, :taxes), :money(17.94)),
    (:year(3, :salaries), :money(24.06)),
  ])

  // The surpluses are 4.10, 4.22, 4.55, 4.88 and 5.20, so the years close at 7.07, 11.29, 15.84,
  // 20.72 and 25.92.
  rows = to_csv(forecast(plan, no_fall)[..5], no_fall, precision: :tenths).replace(`"`, "").lines()
  expect rows[6..8]
    == ["Rounding in income,-0.1,0.0,0.0,0.0,0.0", "Total income,40.1,40.3,40.6,40.9,41.2"]
  expect rows[17..] == [
    "Rounding in spending,0.0,0.1,0.0,0.0,0.0",
    "Total spending,36.0,36.1,36.1,36.1,36.0",
    "Rounding in surplus or deficit,0.0,0.0,0.1,0.1,0.0",
    "Surplus or deficit,4.1,4.2,4.6,4.9,5.2",
    "Rounding in closing balance,0.0,0.0,-0.1,0.0,0.0",
    "Closing balance,7.1,11.3,15.8,20.7,25.9",
  ]
}
