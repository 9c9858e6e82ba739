import ./plan { plan_of }

test "staff are paid from free money in their first year, and are a commitment after it" {
  plan = plan_of([(1, :hire(:health, 2)), (2, :hire(:health, 1)), (2, :hire(:education, 9))])
  expect List.filled_by(4, year => allocation(plan, :health, year).hiring) == [0, 0.18, 0.09, 0]
  expect List.filled_by(5, year => added_salaries(plan, :health, year)) == [0, 0, 0.18, 0.27, 0.27]
}

test "skipped upkeep comes back once, doubled, two years on" {
  plan = plan_of([(1, :maintain(:education, 30))])
  expect allocation(plan, :education, 1).upkeep == 0.21
  expect List.filled_by(5, year => repairs(plan, :education, year)) == [0, 0, 0, 0.98, 0]
  expect List.filled_by(4, year => repairs_to_come(plan, :education, year)) == [0, 0.98, 0.98, 0]
}

test "a new building's upkeep can be skipped too" {
  plan = plan_of([(0, :fund(:clinic, 0.90)), (1, :maintain(:health, 0))])
  expect allocation(plan, :health, 0) == Allocation { hiring: 0, upkeep: 0.60, construction: 0.90 }
  expect upkeep_due(plan, :health, 1) == 0.70 and repairs(plan, :health, 3) == 1.40
}
