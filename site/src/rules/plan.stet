// A plan holds the officer's choices for five years, and the figures that they're costed with. All
// else is worked out from it.
import json { Json }
import ./figures { Cost, Figure, Figures, Terms, Value, originals }
import ./money { Money, Percent }
import ./nation { Ministry, Year, budget_years }
import ./projects { Project }

part proofs/plan

pub const max_teams = 10

// How many teams one ministry hires in one year.
pub type Teams = Int where 0 <= it <= max_teams

// What's offered to one project in one year. The limit is the most that a local cost can be.
pub type Pledge = Money where 0 <= it <= 99.99

claim every terms: Terms { Pledge.of(terms.local_cost) is not none }

// A choice that's left as usual has no entry, so that a slider that's moved and put back leaves an
// equal plan. The usual year has no hiring, full upkeep and no building.
pub type Plan {
  hires: Map<(Ministry, Int), Teams> = Map(),
  upkeep: Map<(Ministry, Int), Percent> = Map(),
  pledges: Map<(Project, Int), Pledge> = Map(),

  // This is none for the originals, so such a plan is stored as it was before there were figures.
  own_figures: Figures? = none,
}
  // However it was made or read, it has no choice in a year that the officer can't see or change.
  claim every place, _ in @hires { 0 <= place.1 < budget_years }
  claim every place, _ in @upkeep { 0 <= place.1 < budget_years }
  claim every place, _ in @pledges { 0 <= place.1 < budget_years }

pub Plan is Json

pub fn Plan.new() -> Plan { Plan {} }

pub fn Plan.teams_hired(self, ministry: Ministry, year: Int) -> Teams {
  @hires.get((ministry, year)) else 0
}

pub fn Plan.upkeep_percent(self, ministry: Ministry, year: Int) -> Percent {
  @upkeep.get((ministry, year)) else 100
}

pub fn Plan.pledge(self, project: Project, year: Int) -> Pledge {
  @pledges.get((project, year)) else 0
}

pub fn Plan.figures(self) -> read Figures { @own_figures else originals }

pub fn Plan.team_salary(self, ministry: Ministry) -> Cost {
  @figures().of_ministry(ministry).team_salary
}

pub fn Plan.existing_upkeep(self, ministry: Ministry) -> Cost {
  @figures().of_ministry(ministry).upkeep
}

pub fn Plan.terms(self, project: Project) -> Terms { @figures().terms(project) }

pub fn Plan.has_choices_of(self, other: Plan) -> Bool {
  @hires == other.hires and @upkeep == other.upkeep and @pledges == other.pledges
}

pub fn Plan.has_choices(self) -> Bool { not @has_choices_of(Plan()) }

pub fn Plan.has_originals(self) -> Bool { @figures() == originals }

pub fn Plan.with_figures(take self, figures: Figures) -> Plan {
  claim result.figures() == figures and result.has_choices_of(self)

  Plan { ..self, own_figures: if figures == originals { none } else { figures } }
}

pub fn Plan.set_figure(edit self, figure: Figure, value: Value) {
  require figure.allows(value)
  claim @has_choices_of(old self)
  claim every it: Figure {
    @figures().get(it) == if it == figure { value } else { (old self).figures().get(it) }
  }

  var figures = copy @figures()
  figures.set(figure, value)
  self = @with_figures(figures)
}

pub type Choice = hire(Ministry, Teams) | maintain(Ministry, Percent) | fund(Project, Pledge)

// Takes the place of that year's earlier choice about the same thing.
pub fn Plan.choose(edit self, year: Year, choice: Choice) {
  claim match choice {
    :hire(ministry, teams) => @teams_hired(ministry, year) == teams
    :maintain(ministry, percent) => @upkeep_percent(ministry, year) == percent
    :fund(project, amount) => @pledge(project, year) == amount
  }

  // No figure is touched, and no other year, ministry or project.
  claim @figures() == (old self).figures()
  claim every ministry: Ministry, other: Int {
    (other == year and choice is :hire(chosen, _) and chosen == ministry)
      or @teams_hired(ministry, other) == (old self).teams_hired(ministry, other)
  }

  claim every ministry: Ministry, other: Int {
    (other == year and choice is :maintain(chosen, _) and chosen == ministry)
      or @upkeep_percent(ministry, other) == (old self).upkeep_percent(ministry, other)
  }

  claim every project: Project, other: Int {
    (other == year and choice is :fund(chosen, _) and chosen == project)
      or @pledge(project, other) == (old self).pledge(project, other)
  }

  match choice {
    :hire(ministry, 0) => _ = @hires.swap_remove((ministry, year))
    :hire(ministry, teams) => @hires[(ministry, year)] = teams
    :maintain(ministry, 100) => _ = @upkeep.swap_remove((ministry, year))
    :maintain(ministry, percent) => @upkeep[(ministry, year)] = percent
    :fund(project, amount) if amount == 0 => _ = @pledges.swap_remove((project, year))
    :fund(project, amount) => @pledges[(project, year)] = amount
  }
}

// Takes back every year's pledge to the project.
pub fn Plan.drop(edit self, project: Project) {
  claim every other: Project, year: Int {
    @pledge(other, year) == if other == project { 0 } else { (old self).pledge(other, year) }
  }

  claim @hires == old @hires and @upkeep == old @upkeep and @figures() == (old self).figures()

  @pledges.retain((pledged, _) => pledged.0 != project)
}

pub fn plan_of(choices: [(Year, Choice)], figures: [(Figure, Value)] = []) -> Plan {
  var plan = Plan()
  for (figure, value) in figures { plan.set_figure(figure, value) }
  for (year, choice) in choices { plan.choose(year, choice) }
  plan
}
