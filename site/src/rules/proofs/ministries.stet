// That new staff stay, that skipping upkeep never pays, and that all upkeep is counted once.
part of ministries

pub proof fn new_staff_stay_on_the_payroll(plan: Plan, ministry: Ministry, year: Year) {
  claim added_salaries(plan, ministry, 0) == 0
  claim added_salaries(plan, ministry, year + 1)
    == added_salaries(plan, ministry, year) + allocation(plan, ministry, year).hiring
}

pub proof fn skipping_upkeep_never_pays(plan: Plan, ministry: Ministry, year: Year) {
  spec paid = allocation(plan, ministry, year).upkeep
  spec bill = repairs(plan, ministry, year + 2)
  claim bill == (upkeep_due(plan, ministry, year) - paid) * 2
  claim if plan.upkeep_percent(ministry, year) == 100 {
    bill == 0
  } else {
    paid + bill > upkeep_due(plan, ministry, year)
  }
}

// So no building's upkeep is left out, or counted twice.
pub proof fn each_building_has_one_ministry(plan: Plan, year: Int) {
  spec all_works = Project.all.map(project => works_in(plan, project, year))
  claim Ministry.all.sum(ministry => upkeep_due(plan, ministry, year))
    == Ministry.all.sum(ministry => plan.existing_upkeep(ministry))
      + all_works.sum(works => works.upkeep_due())

  sum_by_rows_or_columns(
    Ministry.all,
    Project.all,
    (ministry, project) => upkeep_of(plan, ministry, project, year),
    ministry => (upkeep_due(plan, ministry, year) - plan.existing_upkeep(ministry)).units,
    project => works_in(plan, project, year).upkeep_due().units,
  )
}
