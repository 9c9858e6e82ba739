// How a project goes from a proposal to an open building, and what's paid on the way.
import ./figures { Terms }
import ./money { Money }
import ./nation { all_years }
import ./plan { Plan, Pledge }
import ./projects { Project }

// A project is `waiting` while some of its local cost has been paid, but not all.
pub type Stage = proposed | waiting | building | open

// One project in one year. `local_paid`, `donor_paid` and `years_built` count up to the end of the
// year, and `local_payment` and `donor_payment` are that year's alone.
pub type Works {
  pub readonly project: Project,
  pub readonly terms: Terms,
  pub readonly stage: Stage = :proposed,
  pub readonly local_payment: Money = 0,
  pub readonly donor_payment: Money = 0,
  pub readonly local_paid: Money = 0,
  pub readonly donor_paid: Money = 0,
  pub readonly years_built: Int = 0,
}
  // The nation never pays more than its part, and never gets money back out.
  claim 0 <= @local_payment <= @local_paid <= @terms.local_cost
  // The donor pays for each year of building, and never more than it promised this project.
  claim 0 <= @years_built <= @terms.build_years
  claim @donor_paid
    == if @is_finished() { @terms.grant } else { yearly_part(@terms) * @years_built }
  claim 0 <= @donor_payment <= @donor_paid <= @terms.grant
  // Until the local match is paid in full, the donor pays nothing and nothing is built.
  claim if @local_paid < @terms.local_cost { @donor_paid == 0 and @years_built == 0 }
  // A building isn't open until it's finished.
  claim if @stage == :open {
    @is_finished() and @local_payment == 0 and @donor_payment == 0
  }

pub fn Works.is_finished(self) -> Bool { @years_built == @terms.build_years }

// What's left of the local cost at the end of the year.
pub fn Works.shortfall(self) -> Money { @terms.local_cost - @local_paid }

pub fn Works.running_cost(self) -> Money {
  if @stage == :open { @terms.running_cost } else { 0 }
}

pub fn Works.upkeep_due(self) -> Money {
  if @stage == :open { @terms.upkeep } else { 0 }
}

pub fn Works.earnings(self) -> Money {
  if @stage == :open { @terms.earnings } else { 0 }
}

fn yearly_part(terms: Terms) -> Money { Money.units(terms.grant.units / terms.build_years) }

// The yearly parts are rounded down, so the last one takes the remainder.
fn Works.next_installment(self) -> Money {
  is_last = @years_built + 1 == @terms.build_years
  if is_last { @terms.grant - @donor_paid } else { yearly_part(@terms) }
}

// Any part of the pledge that the project doesn't need stays in the treasury.
fn Works.next_year(self, pledge: Pledge) -> Works {
  claim never panics
  claim result.project == @project and result.terms == @terms

  local_payment = min(pledge, @shortfall())
  local_paid = @local_paid + local_payment
  stage = stage_for(@is_finished(), local_paid == @terms.local_cost, local_paid > 0)
  donor_payment = if stage == :building { @next_installment() } else { 0 }

  Works {
    project: @project,
    terms: @terms,
    stage,
    local_payment,
    donor_payment,
    local_paid,
    donor_paid: @donor_paid + donor_payment,
    years_built: if stage == :building { @years_built + 1 } else { @years_built },
  }
}

table stage_for(was_finished: Bool, is_funded: Bool, has_money: Bool) -> Stage {
  true  | _     | _     => :open
  false | true  | _     => :building
  false | false | true  => :waiting
  false | false | false => :proposed
}

// Before year 0, every project is just a proposal.
pub fn works_in(plan: Plan, project: Project, year: Int) -> Works {
  claim never panics
  claim result.project == project and result.terms == plan.terms(project)
  claim result == works_by_induction(plan, project, year)

  var works = Works { project, terms: plan.terms(project) }
  for next in 0..=year { works = works.next_year(plan.pledge(project, next)) }

  works
}

// The same walk as a recursion, so that the lemmas below can take it a year at a time.
spec fn works_by_induction(plan: Plan, project: Project, year: Int) -> Works {
  if year < 0 { return Works { project, terms: plan.terms(project) } }
  works_by_induction(plan, project, year - 1).next_year(plan.pledge(project, year))
}

// The first year in which the building is open, if the plan ever pays all of its local cost.
pub fn opening_year(plan: Plan, project: Project) -> Int? {
  claim (result is none) == not is_matched_by(plan, project, nation.last_year)
  claim if result is some(opens) {
    works_in(plan, project, opens - 1).stage == :building
      and works_in(plan, project, opens).stage == :open
  }

  start = try all_years.first_where(year => works_in(plan, project, year).stage == :building)
  start + plan.terms(project).build_years
}

// Money for one project can't release the grant of another, or move its dates, and nor can any
// other choice, or any figure but its own.
pub proof fn only_its_own_pledges_count(plan: Plan, other: Plan, project: Project, year: Int) {
  require plan.terms(project) == other.terms(project)
  require every earlier in 0..=year {
    plan.pledge(project, earlier) == other.pledge(project, earlier)
  }

  claim works_in(plan, project, year) == works_in(other, project, year)

  if year >= 0 { only_its_own_pledges_count(plan, other, project, year - 1) }
}

// All that the officer has pledged to a project, up to the end of a year.
spec fn pledged_by(plan: Plan, project: Project, year: Int) -> Money {
  claim result >= 0

  if year < 0 {
    0
  } else {
    pledged_by(plan, project, year - 1) + plan.pledge(project, year)
  }
}

pub spec fn is_matched_by(plan: Plan, project: Project, year: Int) -> Bool {
  pledged_by(plan, project, year) >= plan.terms(project).local_cost
}

// The whole timetable, in terms of the officer's pledges alone. A building is open just when its
// match was complete `build_years` ago, and the donor pays in just the years between.
pub proof fn timetable(plan: Plan, project: Project, year: Int) {
  require year >= -1

  spec works = works_in(plan, project, year)
  spec terms = plan.terms(project)
  spec is_finished = is_matched_by(plan, project, year - terms.build_years)
  spec is_building = is_matched_by(plan, project, year) and not is_finished
  claim works.local_paid == min(pledged_by(plan, project, year), terms.local_cost)
  claim every ago in 0..terms.build_years {
    (works.years_built > ago) == is_matched_by(plan, project, year - ago)
  }

  spec is_last_year = is_matched_by(plan, project, year + 1 - terms.build_years)
  spec part = terms.grant.units / terms.build_years
  spec due = if is_last_year { terms.grant.units - part * (terms.build_years - 1) } else { part }
  claim works.donor_payment.units == if is_building { due } else { 0 }
  claim works.running_cost() == if is_finished { terms.running_cost } else { 0 }
  claim works.upkeep_due() == if is_finished { terms.upkeep } else { 0 }
  claim works.earnings() == if is_finished { terms.earnings } else { 0 }

  if year >= 0 { timetable(plan, project, year - 1) }
}

// The donor's payments in each year's accounts, added up to the end of a year.
spec fn received_by(plan: Plan, project: Project, year: Int) -> Money {
  if year < 0 {
    0
  } else {
    received_by(plan, project, year - 1) + works_in(plan, project, year).donor_payment
  }
}

// However the grant divides, no cent of it is lost or paid twice, and none comes before the match.
pub proof fn the_donor_pays_exactly_its_grant(plan: Plan, project: Project, year: Int) {
  require year >= -1

  spec terms = plan.terms(project)
  spec received = received_by(plan, project, year)
  claim received == works_in(plan, project, year).donor_paid and received <= terms.grant
  claim if not is_matched_by(plan, project, year) or project.donor is none { received == 0 }
  claim if is_matched_by(plan, project, year + 1 - terms.build_years) { received == terms.grant }

  timetable(plan, project, year)
  if year >= 0 { the_donor_pays_exactly_its_grant(plan, project, year - 1) }
}
