// The ways to replace what's on the desk, and whether they'd discard any of the officer's work.
import ./figures { Figure, all_figures, originals }
import ./nation { Ministry, all_years }
import ./plan { Plan }
import ./projects { Project }
import ./shelf { Budget }

pub type Replacement = choices_of(Plan) | original_figures | whole(Plan)

pub fn Replacement.applied_to(self, desk: Plan) -> Plan {
  claim match self {
    :choices_of(other) => result.has_choices_of(other) and result.figures() == desk.figures()
    :original_figures => result.has_choices_of(desk) and result.figures() == originals
    :whole(other) => result == other
  }

  match self {
    :choices_of(other) => other.with_figures(desk.figures())
    :original_figures => (copy desk).with_figures(originals)
    :whole(other) => other
  }
}

spec fn differ(a: Plan, b: Plan) -> Bool {
  any year in all_years {
    any ministry in Ministry.all {
      a.teams_hired(ministry, year) != b.teams_hired(ministry, year)
        or a.upkeep_percent(ministry, year) != b.upkeep_percent(ministry, year)
    } or any project in Project.all { a.pledge(project, year) != b.pledge(project, year) }
  }
}

spec fn differ_in(a: Plan, b: Plan, figure: Figure) -> Bool {
  a.figures().get(figure) != b.figures().get(figure)
}

fn loses_figure(desk: Plan, next: Plan, figure: Figure) -> Bool {
  typed = desk.figures().get(figure)
  typed != originals.get(figure) and typed != next.figures().get(figure)
}

// Whether `next` would discard a choice or a changed figure, from a desk that isn't a saved budget.
// The choices go together, since leaving something out is a choice too.
pub fn loses_only_copy(desk: Plan, next: Plan, saved: [Budget]) -> Bool {
  spec loses_a_figure = any figure: Figure {
    differ_in(desk, Plan(), figure) and differ_in(desk, next, figure)
  }

  claim result
    == (((desk.has_choices() and not next.has_choices_of(desk)) or loses_a_figure)
      and every budget in saved { budget.plan != desk })

  // One hire, one point of upkeep, one payment or one figure is work, whatever it does to the
  // accounts.
  spec is_unsaved = every budget in saved {
    differ(desk, budget.plan) or any figure: Figure { differ_in(desk, budget.plan, figure) }
  }

  claim if is_unsaved and ((differ(desk, Plan()) and differ(desk, next)) or loses_a_figure) {
    result
  }

  loses_choices = desk.has_choices() and not next.has_choices_of(desk)
  loses_figures = all_figures().any(figure => loses_figure(desk, next, figure))
  (loses_choices or loses_figures) and not saved.any(budget => budget.plan == desk)
}
