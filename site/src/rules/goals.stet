// What the cabinet asks of the officer. Without it, the safest budget would be to do nothing.
import ./accounts { forecast }
import ./fishing { Fall, no_fall }
import ./handover { once_all_open }
import ./ministries { repairs_to_come, teams_hired_before }
import ./money { Percent, dollars, reaches_share }
import ./nation { Ministry, budget_years, calendar_year, last_year, team_size }
import ./plan { Plan }
import ./projects { Project }
import ./stress { first_overdrawn }
import ./works { opening_year, works_in }

pub const feared_fall = Fall { percent: 25, from: 2, length: :two_years }

pub data Goal { key wish: Text, is_met: Bool, standing: Text }

// The claims below spell out each wish's numbers, so that a slip in the code can't move them too.
pub fn goals(plan: Plan) -> List<Goal> {
  claim never panics
  claim terminates

  [staff(plan), hospital(plan), buildings(plan), no_repairs(plan), free_share(plan), safety(plan)]
}

spec fn people_hired_by_2030(plan: Plan, ministry: Ministry) -> Int {
  5 * (
    plan.teams_hired(ministry, 0) + plan.teams_hired(ministry, 1) + plan.teams_hired(ministry, 2)
  )
}

fn staff(plan: Plan) -> Goal {
  claim result.is_met
    == (people_hired_by_2030(plan, :health) + people_hired_by_2030(plan, :education) >= 100)

  (wanted, deadline) = (100, 2)
  teams = [Ministry.health, :education].sum(it => teams_hired_before(plan, it, deadline + 1))
  Goal {
    wish: "Hire {wanted} nurses and teachers by {calendar_year(deadline)}",
    is_met: teams * team_size >= wanted,
    standing: "{teams * team_size} are hired by then.",
  }
}

fn hospital(plan: Plan) -> Goal {
  claim result.is_met == (works_in(plan, :hospital, 3).stage == :open)

  deadline = 3
  opens = opening_year(plan, :hospital)
  Goal {
    wish: "Open the hospital wing by {calendar_year(deadline)}",
    is_met: opens is some(year) and year <= deadline,
    standing: opens.map(year => "It opens in {calendar_year(year)}.")
      else "Its match isn't funded.",
  }
}

fn buildings(plan: Plan) -> Goal {
  // What's finished by the end of 2032 is what the successor finds open.
  claim result.is_met
    == (Project.all.count(project => works_in(plan, project, 5).stage == :open) >= 6)

  wanted = 6
  finished = Project.all.count(project => works_in(plan, project, last_year).is_finished())
  Goal {
    wish: "Finish {wanted} projects by the end of {calendar_year(last_year)}",
    is_met: finished >= wanted,
    standing: "This plan finishes {finished}.",
  }
}

fn no_repairs(plan: Plan) -> Goal {
  // Any upkeep at all that's skipped in 2031 or 2032 is billed to the successor.
  claim result.is_met == every ministry in Ministry.all {
    plan.upkeep_percent(ministry, 3) == 100 and plan.upkeep_percent(ministry, 4) == 100
  }

  bills = Ministry.all.sum(ministry => repairs_to_come(plan, ministry, last_year))
  Goal {
    wish: "Leave no repair bills to your successor",
    is_met: bills == 0,
    standing: "You leave {dollars(bills)}.",
  }
}

fn free_share(plan: Plan) -> Goal {
  // 14.95% is the least that's shown as 15.0%.
  spec in_2033 = forecast(plan, no_fall)[5]
  spec later = once_all_open(in_2033)
  claim result.is_met
    == (in_2033.free_money() * 10_000 >= in_2033.revenue.total() * 1495
      and later.free_money * 10_000 >= later.revenue * 1495)

  wanted: Percent = 15
  handed_on = forecast(plan, no_fall)[budget_years]
  all_open = once_all_open(handed_on)
  first = "{handed_on.free_share_text()} in {calendar_year(budget_years)}"
  second = if all_open.under_way.is_empty() {
    ""
  } else {
    ", and {all_open.free_share_text()} once all buildings are open"
  }

  Goal {
    wish: "Hand on a free share of at least {wanted}.0%",
    is_met: reaches_share(handed_on.free_money(), handed_on.revenue.total(), wanted)
      and reaches_share(all_open.free_money, all_open.revenue, wanted),
    standing: "With usual income, it's {first}{second}.",
  }
}

fn safety(plan: Plan) -> Goal {
  spec years = forecast(plan, Fall { percent: 25, from: 2, length: :two_years })
  claim result.is_met == every year in 0..5 { years[year].closing >= 0 }

  overdrawn = first_overdrawn(plan, feared_fall)
  Goal {
    wish: "Avoid an overdraft with {feared_fall.description()}",
    is_met: overdrawn is none,
    standing: overdrawn.map(year => "You'd be overdrawn in {calendar_year(year)}.")
      else "The reserve would hold.",
  }
}
