import ./accounts { forecast }
import ./fishing { Fall }
import ./model { busy_plan }
import ./nation { Year }
import ./plan { Choice }

test "each total is the sum of the items above it" (
  choices: List<(Year, Choice)>,
  funded: List<(Year, Project)>,
  fall: Fall,
  year: Year,
) {
  var sum: Money = 0
  for it in lines(forecast(busy_plan(choices, funded), fall)) {
    if it.kind == :item { sum += it.amounts[year] }
    if it.kind == :total { expect replace(edit sum, 0) == it.amounts[year] }
  }
}
