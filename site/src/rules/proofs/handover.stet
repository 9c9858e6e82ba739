// That the share once all are open counts just the right buildings, and counts each one once.
part of handover

// Its local cost is paid in full by 2032, and it isn't open in 2033.
spec fn is_under_way(plan: Plan, project: Project) -> Bool {
  is_matched_by(plan, project, 4) and works_in(plan, project, 5).stage != :open
}

// Nothing can be pledged in 2033, so whatever is being built then was paid for in the plan.
proof fn stage_in_2033(plan: Plan, project: Project) {
  spec stage = works_in(plan, project, 5).stage
  claim is_matched_by(plan, project, 4) == (stage == :building or stage == :open)
}

pub proof fn adds_just_what_is_under_way(plan: Plan, fall: Fall) {
  spec in_2033 = forecast(plan, fall)[5]
  spec later = once_all_open(in_2033)
  spec under_way = Project.all.filter(project => is_under_way(plan, project))
  spec earnings = under_way.sum(project => plan.terms(project).earnings)
  spec running_costs = under_way.sum(project => plan.terms(project).running_cost)
  claim every project in Project.all { later.under_way.has(project) == is_under_way(plan, project) }
  claim later.revenue == in_2033.revenue.total() + earnings
  claim later.free_money == in_2033.free_money() + earnings - running_costs

  prove every project in Project.all {
    is_under_way(plan, project) == (works_in(plan, project, 5).stage == :building)
  } by {
    stage_in_2033(plan, project)
  }
}

// However late a building is paid for, the successor sees what it costs to run, and sees it once.
pub proof fn hides_no_running_cost(plan: Plan, fall: Fall) {
  spec in_2033 = forecast(plan, fall)[5]
  spec later = once_all_open(in_2033)
  spec paid_for = Project.all.filter(project => is_matched_by(plan, project, 4))
  spec owed = in_2033.commitments
  claim later.revenue - later.free_money
    == in_2033.existing.salaries
      + in_2033.existing.running_costs
      + (owed.salaries + owed.repairs + owed.interest)
      + paid_for.sum(project => plan.terms(project).running_cost)

  adds_just_what_is_under_way(plan, fall)
  prove every project in Project.all {
    cost_if(is_matched_by(plan, project, 4), plan, project)
      == works_in(plan, project, 5).running_cost().units
        + cost_if(is_under_way(plan, project), plan, project)
  } by {
    stage_in_2033(plan, project)
  }

  spec begun = Project.all.sum(project => works_in(plan, project, 5).running_cost().units)
  spec to_come = Project.all.sum(project => cost_if(is_under_way(plan, project), plan, project))
  spec in_all = Project.all.sum(project => cost_if(is_matched_by(plan, project, 4), plan, project))
  spec under_way = Project.all.filter(project => is_under_way(plan, project))
  prove in_all == begun + to_come
  prove owed.running_costs.units == begun by { running_costs_in_2033(plan, fall) }
  prove under_way.sum(project => plan.terms(project).running_cost).units == to_come
  prove paid_for.sum(project => plan.terms(project).running_cost).units == in_all
}

proof fn running_costs_in_2033(plan: Plan, fall: Fall) {
  claim forecast(plan, fall)[5].commitments.running_costs.units
    == Project.all.sum(project => works_in(plan, project, 5).running_cost().units)
}

// In Money's units.
spec fn cost_if(is_counted: Bool, plan: Plan, project: Project) -> Int {
  if is_counted { plan.terms(project).running_cost.units } else { 0 }
}
