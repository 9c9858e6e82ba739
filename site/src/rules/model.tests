// A second way to keep the books, as a clerk would, with running totals that are carried from one
// year to the next. It shares only the typed figures and the names with the code that it checks.
import ./accounts { forecast }
import ./figures { Figure, Figures }
import ./fishing { Fall, Length }
import ./generators { busy_plan }
import ./handover { AllOpen, once_all_open }
import ./ministries
import ./money { Money }
import ./nation { Ministry, Year }
import ./plan { Choice, Plan }
import ./projects { Project }

data Books {
  figures: Figures,
  balance: Money,
  payroll: Money = 0,
  paid: Map<Project, Money> = Map(),
  opens_in: Map<Project, Int> = Map(),
  grants_due: Map<(Project, Int), Money> = Map(),
  repair_bills: Map<Int, Money> = Map(),
}

fn Books.new(plan: Plan) -> Books {
  Books { figures: plan.figures(), balance: plan.figures().get(:reserve).amount() }
}

fn Books.amount(self, figure: Figure) -> Money { @figures.get(figure).amount() }

data Outcome { free: Money, grants: Money, closing: Money }

fn Books.open_projects(self, year: Int) -> List<Project> {
  Project.all.filter(project => @opens_in.get(project) is some(opens) and opens <= year)
}

table years_of(length: Length) -> Int {
  :one_year    => 1
  :two_years   => 2
  :three_years => 3
  :for_good    => 99
}

fn Books.revenue(self, year: Int, fall: Fall) -> Money {
  fishing = @amount(:year(year, :fishing))
  var revenue = fishing + @amount(:year(year, :taxes)) + @amount(:year(year, :trust_fund))
  if fall.from <= year < fall.from + years_of(fall.length) {
    revenue -= Money.units(fishing.units * fall.percent / 100)
  }

  for project in @open_projects(year) { revenue += @figures.terms(project).earnings }
  revenue
}

fn Books.free_money(self, year: Int, fall: Fall) -> Money {
  var free = @revenue(year, fall) - @payroll - (@repair_bills.get(year) else 0)
  free -= @amount(:year(year, :salaries)) + @amount(:year(year, :running_costs))
  if @balance < 0 { free -= Money.units(-@balance.units * 8 / 100) }
  for project in @open_projects(year) { free -= @figures.terms(project).running_cost }
  free
}

fn Books.run_ministry(edit self, plan: Plan, ministry: Ministry, year: Int) {
  pay = @amount(:ministry(ministry, :team_salary)) * plan.teams_hired(ministry, year)
  buildings = @open_projects(year).filter(project => project.ministry == ministry)
  due = @amount(:ministry(ministry, :upkeep))
    + buildings.sum(project => @figures.terms(project).upkeep)
  done = Money.units(due.units * plan.upkeep_percent(ministry, year) / 100)
  @payroll += pay
  @balance -= pay + done
  @repair_bills.get_or_insert(year + 2, 0) += (due - done) * 2
}

// Returns what the donor pays.
fn Books.run_project(edit self, plan: Plan, project: Project, year: Int) -> Money {
  terms = @figures.terms(project)
  if @opens_in.has(project) { return @grants_due.get((project, year)) else 0 }

  needed = terms.local_cost - (@paid.get(project) else 0)
  payment = min(plan.pledge(project, year), needed)
  @balance -= payment
  @paid.get_or_insert(project, 0) += payment
  if payment < needed { return 0 }
  @opens_in[project] = year + terms.build_years
  part = Money.units(terms.grant.units / terms.build_years)
  var left: Money = terms.grant
  for later in year..year + terms.build_years - 1 {
    @grants_due[(project, later)] = part
    left -= part
  }

  @grants_due[(project, year + terms.build_years - 1)] = left
  @run_project(plan, project, year)
}

fn Books.run_year(edit self, plan: Plan, fall: Fall, year: Int) -> Outcome {
  free = @free_money(year, fall)
  @balance += free
  for ministry in Ministry.all { @run_ministry(plan, ministry, year) }
  var grants: Money = 0
  for project in Project.all { grants += @run_project(plan, project, year) }
  Outcome { free, grants, closing: @balance }
}

test "the forecast agrees with the clerk's books" (
  choices: List<(Year, Choice)>,
  funded: List<(Year, Project)>,
  edits: List<(Figure, i32)>,
  fall: Fall,
) {
  plan = busy_plan(choices, funded, edits)
  var books = Books(plan)
  for year, it in forecast(plan, fall) {
    outcome = Outcome { free: it.free_money(), grants: it.grants(), closing: it.closing }
    expect books.run_year(plan, fall, year) == outcome
    shares = Ministry.all.map(ministry => ministries.allocation(plan, ministry, year).total())
    expect shares.sum() == it.allocation.total()
  }
}

test "once all are open, 2033 is as if the clerk had opened every funded building by then" (
  choices: List<(Year, Choice)>,
  funded: List<(Year, Project)>,
  edits: List<(Figure, i32)>,
  fall: Fall,
) {
  plan = busy_plan(choices, funded, edits)
  var books = Books(plan)
  for year in 0..5 { _ = books.run_year(plan, fall, year) }
  under_way = Project.all.filter(project => books.opens_in.get(project) is some(year) and year > 5)
  for project in under_way { books.opens_in[project] = 5 }
  expect once_all_open(forecast(plan, fall)[5])
    == AllOpen { under_way, revenue: books.revenue(5, fall), free_money: books.free_money(5, fall) }
}
