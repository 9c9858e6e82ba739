import ./accounts { forecast }
import ./figures { Figure }
import ./fishing { no_fall }
import ./generators { busy_plan }
import ./plan { Choice, plan_of }

test "the trails and the interest explain all that a plan changes" (
  choices: List<(Year, Choice)>,
  funded: List<(Year, Project)>,
  edits: List<(Figure, i32)>,
) {
  plan = busy_plan(choices, funded, edits)
  usual = forecast(Plan().with_figures(plan.figures()), no_fall)
  (planned, found) = (forecast(plan, no_fall), trails(plan))
  for year in all_years {
    added_interest = planned[year].commitments.interest - usual[year].commitments.interest
    explained = found.sum(trail => trail.costs[year]) + added_interest
    expect usual[year].surplus() - planned[year].surplus() == explained
  }
}

test "a choice in the last year leaves its whole cost to the years after" {
  plan = plan_of([(4, :fund(:airport, 2.50)), (4, :hire(:health, 2)), (4, :maintain(:health, 50))])
  expect trails(plan).map(trail => trail.legacy(plan))
    == [:yearly(0.65), :yearly(0.18), :repair_bill(0.60, 6)]
}
