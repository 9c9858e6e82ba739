import ./figures { all_figures }
import ./generators { allowed }

test "a choice is for one ministry and one year" {
  plan = plan_of([(1, :hire(:health, 3)), (1, :maintain(:transport, 40))])
  expect plan.teams_hired(:health, 1) == 3
  expect plan.teams_hired(:health, 2) == 0 and plan.teams_hired(:transport, 1) == 0
  expect plan.upkeep_percent(:transport, 1) == 40
  expect plan.upkeep_percent(:transport, 0) == 100 and plan.upkeep_percent(:health, 1) == 100
}

test "choices that are taken back leave no trace" {
  var plan = plan_of([(0, :hire(:health, 3)), (0, :maintain(:health, 0)), (0, :fund(:solar, 1))])
  expect plan != Plan()
  plan.choose(0, :hire(:health, 0))
  plan.choose(0, :maintain(:health, 100))
  plan.choose(0, :fund(:solar, 0))
  expect plan == Plan()
}

test "a plan reads back as it was stored" (
  choices: List<(Year, Choice)>,
  edits: List<(Figure, i32)>,
) {
  plan = plan_of(choices, figures: allowed(edits))
  expect json.try_decode<Plan>(json.encode(plan)) == plan
}

test "figures that are put back leave no trace" (
  choices: List<(Year, Choice)>,
  edits: List<(Figure, i32)>,
) {
  var plan = plan_of(choices, figures: allowed(edits))
  for figure in all_figures() { plan.set_figure(figure, originals.get(figure)) }
  expect plan == plan_of(choices)
}

test "a plan from before there were figures has the originals, and is stored as it was" {
  earlier = `{"hires":[[["health",0],4]],"upkeep":[],"pledges":[[["solar",1],2.40]]}`
  plan = json.decode_strict<Plan>(earlier)
  expect plan.figures() == originals and json.encode(plan) == earlier
}
