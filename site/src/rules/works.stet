// How a project goes from a proposal to an open building, and what's paid on the way.
import ./figures { Terms }
import ./money { Money }
import ./nation { all_years }
import ./plan { Plan, Pledge }
import ./projects { Project }

part proofs/works

// A project is `waiting` while some of its local cost has been paid, but not all.
pub type Stage = proposed | waiting | building | open

// One project in one year. `local_paid`, `donor_paid` and `years_built` count up to the end of the
// year, and `local_payment` and `donor_payment` are that year's alone.
pub type Works {
  pub readonly project: Project,
  pub readonly terms: Terms,
  pub readonly stage: Stage = :proposed,
  pub readonly local_payment: Money = 0,
  pub readonly donor_payment: Money = 0,
  pub readonly local_paid: Money = 0,
  pub readonly donor_paid: Money = 0,
  pub readonly years_built: Int = 0,
}
  // The nation never pays more than its part, and never gets money back out.
  claim 0 <= @local_payment <= @local_paid <= @terms.local_cost
  // The donor pays for each year of building, and never more than it promised this project.
  claim 0 <= @years_built <= @terms.build_years
  claim @donor_paid
    == if @is_finished() { @terms.grant } else { yearly_part(@terms) * @years_built }
  claim 0 <= @donor_payment <= @donor_paid <= @terms.grant
  // Until the local match is paid in full, the donor pays nothing and nothing is built.
  claim if @local_paid < @terms.local_cost { @donor_paid == 0 and @years_built == 0 }
  // A building isn't open until it's finished.
  claim if @stage == :open {
    @is_finished() and @local_payment == 0 and @donor_payment == 0
  }

pub fn Works.is_finished(self) -> Bool { @years_built == @terms.build_years }

// What's left of the local cost at the end of the year.
pub fn Works.shortfall(self) -> Money { @terms.local_cost - @local_paid }

pub fn Works.running_cost(self) -> Money {
  if @stage == :open { @terms.running_cost } else { 0 }
}

pub fn Works.upkeep_due(self) -> Money {
  if @stage == :open { @terms.upkeep } else { 0 }
}

pub fn Works.earnings(self) -> Money {
  if @stage == :open { @terms.earnings } else { 0 }
}

fn yearly_part(terms: Terms) -> Money { Money.units(terms.grant.units / terms.build_years) }

// The yearly parts are rounded down, so the last one takes the remainder.
fn Works.next_installment(self) -> Money {
  is_last = @years_built + 1 == @terms.build_years
  if is_last { @terms.grant - @donor_paid } else { yearly_part(@terms) }
}

// Any part of the pledge that the project doesn't need stays in the treasury.
fn Works.next_year(self, pledge: Pledge) -> Works {
  claim never panics
  claim result.project == @project and result.terms == @terms

  local_payment = min(pledge, @shortfall())
  local_paid = @local_paid + local_payment
  stage = stage_for(@is_finished(), local_paid == @terms.local_cost, local_paid > 0)
  donor_payment = if stage == :building { @next_installment() } else { 0 }

  Works {
    project: @project,
    terms: @terms,
    stage,
    local_payment,
    donor_payment,
    local_paid,
    donor_paid: @donor_paid + donor_payment,
    years_built: if stage == :building { @years_built + 1 } else { @years_built },
  }
}

table stage_for(was_finished: Bool, is_funded: Bool, has_money: Bool) -> Stage {
  true  | _     | _     => :open
  false | true  | _     => :building
  false | false | true  => :waiting
  false | false | false => :proposed
}

// Before year 0, every project is just a proposal.
pub fn works_in(plan: Plan, project: Project, year: Int) -> Works {
  claim never panics
  claim result.project == project and result.terms == plan.terms(project)
  claim result == works_by_induction(plan, project, year)

  var works = Works { project, terms: plan.terms(project) }
  for next in 0..=year { works = works.next_year(plan.pledge(project, next)) }

  works
}

// The first year in which the building is open, if the plan ever pays all of its local cost.
pub fn opening_year(plan: Plan, project: Project) -> Int? {
  claim (result is none) == not is_matched_by(plan, project, nation.last_year)
  claim if result is some(opens) {
    works_in(plan, project, opens - 1).stage == :building
      and works_in(plan, project, opens).stage == :open
  }

  start = try all_years.first_where(year => works_in(plan, project, year).stage == :building)
  start + plan.terms(project).build_years
}
