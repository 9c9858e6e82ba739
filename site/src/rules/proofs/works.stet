// When a donor pays and when a building opens, in terms of the officer's pledges alone.
part of works

// The walk of `works_in` as a recursion, so that the lemmas below can take it a year at a time.
spec fn works_by_induction(plan: Plan, project: Project, year: Int) -> Works {
  if year < 0 { return Works { project, terms: plan.terms(project) } }
  works_by_induction(plan, project, year - 1).next_year(plan.pledge(project, year))
}

// Money for one project can't release the grant of another, or move its dates, and nor can any
// other choice, or any figure but its own.
pub proof fn only_its_own_pledges_count(plan: Plan, other: Plan, project: Project, year: Int) {
  require plan.terms(project) == other.terms(project)
  require every earlier in 0..=year {
    plan.pledge(project, earlier) == other.pledge(project, earlier)
  }

  claim works_in(plan, project, year) == works_in(other, project, year)

  if year >= 0 { only_its_own_pledges_count(plan, other, project, year - 1) }
}

// All that the officer has pledged to a project, up to the end of a year.
spec fn pledged_by(plan: Plan, project: Project, year: Int) -> Money {
  claim result >= 0

  if year < 0 {
    0
  } else {
    pledged_by(plan, project, year - 1) + plan.pledge(project, year)
  }
}

pub spec fn is_matched_by(plan: Plan, project: Project, year: Int) -> Bool {
  pledged_by(plan, project, year) >= plan.terms(project).local_cost
}

// The whole timetable, in terms of the officer's pledges alone. A building is open just when its
// match was complete `build_years` ago, and the donor pays in just the years between.
pub proof fn timetable(plan: Plan, project: Project, year: Int) {
  require year >= -1

  spec works = works_in(plan, project, year)
  spec terms = plan.terms(project)
  spec is_finished = is_matched_by(plan, project, year - terms.build_years)
  spec is_building = is_matched_by(plan, project, year) and not is_finished
  claim works.local_paid == min(pledged_by(plan, project, year), terms.local_cost)
  claim every ago in 0..terms.build_years {
    (works.years_built > ago) == is_matched_by(plan, project, year - ago)
  }

  spec is_last_year = is_matched_by(plan, project, year + 1 - terms.build_years)
  spec part = terms.grant.units / terms.build_years
  spec due = if is_last_year { terms.grant.units - part * (terms.build_years - 1) } else { part }
  claim works.donor_payment.units == if is_building { due } else { 0 }
  claim works.running_cost() == if is_finished { terms.running_cost } else { 0 }
  claim works.upkeep_due() == if is_finished { terms.upkeep } else { 0 }
  claim works.earnings() == if is_finished { terms.earnings } else { 0 }

  if year >= 0 { timetable(plan, project, year - 1) }
}

// The donor's payments in each year's accounts, added up to the end of a year.
spec fn received_by(plan: Plan, project: Project, year: Int) -> Money {
  if year < 0 {
    0
  } else {
    received_by(plan, project, year - 1) + works_in(plan, project, year).donor_payment
  }
}

// However the grant divides, no cent of it is lost or paid twice, and none comes before the match.
pub proof fn the_donor_pays_exactly_its_grant(plan: Plan, project: Project, year: Int) {
  require year >= -1

  spec terms = plan.terms(project)
  spec received = received_by(plan, project, year)
  claim received == works_in(plan, project, year).donor_paid and received <= terms.grant
  claim if not is_matched_by(plan, project, year) or project.donor is none { received == 0 }
  claim if is_matched_by(plan, project, year + 1 - terms.build_years) { received == terms.grant }

  timetable(plan, project, year)
  if year >= 0 { the_donor_pays_exactly_its_grant(plan, project, year - 1) }
}
