import ./accounts { forecast }
import ./fishing { no_fall }
import ./model { busy_plan }
import ./plan { Choice }

test "the trails and the interest explain all that a plan changes" (
  choices: List<(Year, Choice)>,
  funded: List<(Year, Project)>,
) {
  plan = busy_plan(choices, funded)
  (usual, planned, found) = (forecast(Plan(), no_fall), forecast(plan, no_fall), trails(plan))
  for year in all_years {
    explained = found.sum(trail => trail.costs[year]) + planned[year].commitments.interest
    expect usual[year].surplus() - planned[year].surplus() == explained
  }
}
