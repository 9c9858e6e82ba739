import ./accounts { forecast }
import ./figures { Figure }
import ./fishing { Fall }
import ./generators { busy_plan }
import ./nation { Year }
import ./plan { Choice }

test "each total is the sum of the items above it" (
  choices: List<(Year, Choice)>,
  funded: List<(Year, Project)>,
  edits: List<(Figure, i32)>,
  fall: Fall,
  year: Year,
) {
  var sum: Money = 0
  for it in lines(forecast(busy_plan(choices, funded, edits), fall)) {
    expect it.kind != :rounding
    if it.kind == :item { sum += it.amounts[year] }
    if it.kind == :total { expect replace(edit sum, 0) == it.amounts[year] }
  }
}
