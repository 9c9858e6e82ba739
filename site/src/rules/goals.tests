import ./money { Money, share_text }
import ./plan { plan_of }

fn verdict(goal: Goal) -> Text {
  "{if goal.is_met { "Met" } else { "Missed" }}: {goal.standing}"
}

test "the wishes name the numbers that the claims prove" {
  expect goals(Plan()).map(goal => goal.wish) == [
    "Hire 100 nurses and teachers by 2030",
    "Open the hospital wing by 2031",
    "Finish 6 projects by the end of 2032",
    "Leave no repair bills to your successor",
    "Hand on a free share of at least 15.0%",
    "Avoid an overdraft with fishing income down 25% from 2030, for two years",
  ]
}

test "a project counts only if its last year of work is in the plan" {
  var plan = Plan()
  for project in [Project.clinic, :seawall, :solar, :water, :market, :school] {
    plan.choose(4, :fund(project, 3.00))
  }

  expect verdict(buildings(plan)) == "Missed: This plan finishes 5."
  plan.choose(3, :fund(:school, 1.50))
  expect verdict(buildings(plan)) == "Met: This plan finishes 6."
}

test "the smallest repair bill misses the goal, unless it's paid within the plan" {
  skipping = nation.all_years.map(year => no_repairs(plan_of([(year, :maintain(:fisheries, 90))])))
  expect skipping[2..].map(verdict)
    == ["Met: You leave $0.", "Missed: You leave $0.04m.", "Missed: You leave $0.04m."]
}

test "a free share that's shown as 15.0% meets the goal, and one step less doesn't" {
  // With nothing new, 2033 has 8.50 free of 41.50. These hires leave 6.21, or 14.96%.
  var plan = plan_of([(0, :hire(:utilities, 10)), (1, :hire(:transport, 10))])
  plan.choose(2, :hire(:transport, 10))
  plan.choose(3, :hire(:health, 1))
  expect verdict(free_share(plan)) == "Met: With usual income, it's 15.0% in 2033."
  plan.choose(3, :hire(:health, 0))
  plan.choose(3, :hire(:utilities, 1))
  expect verdict(free_share(plan)) == "Missed: With usual income, it's 14.9% in 2033."
}

test "the share in 2033 and the share once all are open must each be shown as 15.0%" {
  var plan = plan_of([(0, :hire(:utilities, 10)), (1, :hire(:transport, 5))])
  plan.choose(3, :hire(:health, 1))
  plan.choose(4, :fund(:stadium, 0.50))
  expect verdict(free_share(plan))
    == "Met: With usual income, it's 17.1% in 2033, and 15.0% once all buildings are open."

  plan.choose(3, :hire(:health, 0))
  plan.choose(3, :hire(:utilities, 1))
  expect verdict(free_share(plan))
    == "Missed: With usual income, it's 17.1% in 2033, and 14.9% once all buildings are open."

  plan.drop(:stadium)
  plan.choose(1, :hire(:transport, 10))
  plan.choose(2, :hire(:transport, 10))
  plan.choose(4, :fund(:wharf, 3.00))
  expect verdict(free_share(plan))
    == "Missed: With usual income, it's 14.9% in 2033, and 16.6% once all buildings are open."
}

test "at every revenue near the originals', the goal agrees with the share that's shown" {
  for revenue in 4000..=4435 {
    for free in 590..=670 {
      (part, whole) = (Money.units(free), Money.units(revenue))
      shown = share_text(part, whole)
      expect reaches_share(part, whole, 15) == (shown >= "15.0%")
    }
  }
}
