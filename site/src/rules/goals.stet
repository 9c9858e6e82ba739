// What the cabinet asks of the officer. Without it, the safest budget would be to do nothing.
import ./accounts { forecast }
import ./fishing { Fall, no_fall }
import ./ministries { repairs_to_come, teams_hired_before }
import ./money { dollars, share_text }
import ./nation { Ministry, budget_years, calendar_year, last_year, team_size }
import ./plan { Plan }
import ./projects { Project }
import ./stress { first_overdrawn }
import ./works { opening_year, works_in }

pub const feared_fall = Fall { percent: 25, from: 2, length: :two_years }

pub data Goal { key wish: Text, is_met: Bool, standing: Text }

pub fn goals(plan: Plan) -> List<Goal> {
  [staff(plan), hospital(plan), buildings(plan), no_repairs(plan), free_share(plan), safety(plan)]
}

fn staff(plan: Plan) -> Goal {
  (wanted, deadline) = (100, 2)
  teams = [Ministry.health, :education].sum(it => teams_hired_before(plan, it, deadline + 1))
  Goal {
    wish: "Hire {wanted} nurses and teachers by {calendar_year(deadline)}",
    is_met: teams * team_size >= wanted,
    standing: "{teams * team_size} are hired by then.",
  }
}

fn hospital(plan: Plan) -> Goal {
  deadline = 3
  opens = opening_year(plan, :hospital)
  Goal {
    wish: "Open the hospital wing by {calendar_year(deadline)}",
    is_met: opens is some(year) and year <= deadline,
    standing: opens.map(year => "It opens in {calendar_year(year)}.")
      else "Its match isn't funded.",
  }
}

fn buildings(plan: Plan) -> Goal {
  wanted = 6
  finished = Project.all.count(project => works_in(plan, project, last_year).is_finished())
  Goal {
    wish: "Finish {wanted} projects by the end of {calendar_year(last_year)}",
    is_met: finished >= wanted,
    standing: "This plan finishes {finished}.",
  }
}

fn no_repairs(plan: Plan) -> Goal {
  bills = Ministry.all.sum(ministry => repairs_to_come(plan, ministry, last_year))
  Goal {
    wish: "Leave no repair bills to your successor",
    is_met: bills == 0,
    standing: "You leave {dollars(bills)}.",
  }
}

fn free_share(plan: Plan) -> Goal {
  wanted = 15.0
  share = forecast(plan, no_fall)[budget_years].free_share()

  // A share that's shown as the target counts as reaching it.
  Goal {
    wish: "Hand on a free share of at least {share_text(wanted)}",
    is_met: share >= wanted or share_text(share) == share_text(wanted),
    standing: "With usual income, it's {share_text(share)} in {calendar_year(budget_years)}.",
  }
}

fn safety(plan: Plan) -> Goal {
  overdrawn = first_overdrawn(plan, feared_fall)
  Goal {
    wish: "Avoid an overdraft with {feared_fall.description()}",
    is_met: overdrawn is none,
    standing: overdrawn.map(year => "You'd be overdrawn in {calendar_year(year)}.")
      else "The reserve would hold.",
  }
}
