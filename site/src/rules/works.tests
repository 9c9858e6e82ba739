import ./plan { plan_of }

fn five_years(plan: Plan, project: Project) -> List<Works> {
  List.filled_by(5, year => works_in(plan, project, year))
}

test "the donor waits for the last of the match, and running costs wait for the building" {
  years = five_years(plan_of([(1, :fund(:hospital, 1.99)), (2, :fund(:hospital, 0.01))]), :hospital)
  expect years.map(works => works.stage) == [:proposed, :waiting, :building, :building, :open]
  expect years.map(works => works.donor_payment) == [0, 0, 4.00, 4.00, 0]
  expect years.map(works => works.running_cost()) == [0, 0, 0, 0, 1.20]
  expect years.map(works => works.upkeep_due()) == [0, 0, 0, 0, 0.20]
}

test "a project takes no more than its local cost" {
  plan = plan_of([(0, :fund(:solar, 2.00)), (1, :fund(:solar, 2.00)), (2, :fund(:solar, 1.00))])
  years = five_years(plan, :solar)
  expect years.map(works => works.local_payment) == [2.00, 0.40, 0, 0, 0]
  expect years.map(works => works.earnings()) == [0, 0, 0.90, 0.90, 0.90]
}

test "funding one of a donor's projects brings nothing for its other one" {
  plan = plan_of([(0, :fund(:solar, 3.00))])
  expect five_years(plan, :solar).sum(works => works.donor_payment) == 3.60
  expect five_years(plan, :seawall).sum(works => works.donor_payment) == 0
}

test "a project with no donor is built on local money" {
  years = five_years(plan_of([(0, :fund(:clinic, 0.90))]), :clinic)
  expect years.map(works => works.stage) == [:building, :open, :open, :open, :open]
  expect years.all(works => works.donor_payment == 0)
}

test "a grant's parts are rounded down, and the last takes the remainder" {
  plan = plan_of([(0, :fund(:solar, 2.40))], figures: [
    (:project(:solar, :grant), :money(0.09)),
    (:project(:solar, :build_years), :years(5)),
  ])

  expect five_years(plan, :solar).map(works => works.donor_payment)
    == [0.01, 0.01, 0.01, 0.01, 0.05]
}
