// That a figure can be put back.
part of plan

// Every answer is worked out from a plan's choices and its figures, so they all come back too.
pub proof fn putting_a_figure_back_restores_the_plan(plan: Plan, figure: Figure, value: Value) {
  require figure.allows(value)

  spec back = with_figure(with_figure(plan, figure, value), figure, plan.figures().get(figure))
  claim back.has_choices_of(plan)
  claim every it: Figure { back.figures().get(it) == plan.figures().get(it) }
}

spec fn with_figure(plan: Plan, figure: Figure, value: Value) -> Plan {
  require figure.allows(value)

  var changed = plan
  changed.set_figure(figure, value)
  changed
}
