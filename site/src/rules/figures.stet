// The figures that the officer can type, and their originals. Prices are constant.
import json { Json }
import ./money { Money }
import ./nation { Ministry, budget_years, calendar_year }
import ./projects { Project }

pub type Reserve = Money where -999.99 <= it <= 999.99
pub type YearlyAmount = Money where 0 <= it <= 999.99
pub type Taxes = Money where 0.01 <= it <= 999.99
pub type Amount = Money where 0 <= it <= 99.99
pub type Cost = Money where 0.01 <= it <= 99.99
pub type BuildYears = Int where 1 <= it <= 5

// A year of the plan, or the one that's handed on.
pub type ForecastYear = Int where 0 <= it <= budget_years

// The salaries and running costs are for the staff and the buildings that the nation has already.
pub data YearFigures {
  fishing: YearlyAmount,
  taxes: Taxes,
  trust_fund: YearlyAmount,
  salaries: YearlyAmount,
  running_costs: YearlyAmount,
}

// One team's pay for a year, and what the ministry's existing buildings need each year.
pub data MinistryFigures { team_salary: Cost, upkeep: Cost }

// The nation pays `local_cost` first, which is the local match if there's a donor. The donor then
// pays its `grant` over the `build_years`. The other three are yearly, once it's open.
pub data Terms {
  local_cost: Cost,
  grant: Amount,
  build_years: BuildYears,
  running_cost: Amount,
  upkeep: Amount,
  earnings: Amount,
}

// The ministries and the projects are in the order of their tables, and are stored that way.
pub type Figures {
  pub readonly opening_reserve: Reserve,
  years: [YearFigures; 6],
  ministries: [MinistryFigures; 5],
  projects: [Terms; 10],
}
  // A project with no donor has no grant.
  claim every project in Project.all {
    project.donor is not none or @projects[Int(project)].grant == 0
  }

pub Figures is Json

pub fn Figures.of_year(self, year: ForecastYear) -> YearFigures { @years[year] }

pub fn Figures.of_ministry(self, ministry: Ministry) -> MinistryFigures {
  @ministries[Int(ministry)]
}

pub fn Figures.terms(self, project: Project) -> Terms { @projects[Int(project)] }

pub const originals = Figures {
  opening_reserve: 3.00,
  years: [
    original_year(17.00),
    original_year(17.30),
    original_year(17.60),
    original_year(17.90),
    original_year(18.20),
    original_year(18.50),
  ],
  ministries: [
    MinistryFigures { team_salary: 0.09, upkeep: 0.60 },  // Health
    MinistryFigures { team_salary: 0.08, upkeep: 0.70 },  // Education
    MinistryFigures { team_salary: 0.06, upkeep: 1.00 },  // Transport
    MinistryFigures { team_salary: 0.10, upkeep: 0.50 },  // Utilities
    MinistryFigures { team_salary: 0.11, upkeep: 0.20 },  // Fisheries
  ],

  // The terms are in the order of the Figures screen.
  projects: [
    // Hospital wing
    Terms {
      local_cost: 2.00,
      grant: 8.00,
      running_cost: 1.20,
      upkeep: 0.20,
      earnings: 0.00,
      build_years: 2,
    },
    // Outer island clinic
    Terms {
      local_cost: 0.90,
      grant: 0.00,
      running_cost: 0.20,
      upkeep: 0.10,
      earnings: 0.00,
      build_years: 1,
    },
    // High school
    Terms {
      local_cost: 1.50,
      grant: 3.00,
      running_cost: 0.55,
      upkeep: 0.10,
      earnings: 0.00,
      build_years: 2,
    },
    // Games stadium
    Terms {
      local_cost: 0.50,
      grant: 9.00,
      running_cost: 0.90,
      upkeep: 0.30,
      earnings: 0.00,
      build_years: 2,
    },
    // Airport terminal
    Terms {
      local_cost: 2.50,
      grant: 7.50,
      running_cost: 0.80,
      upkeep: 0.20,
      earnings: 0.35,
      build_years: 3,
    },
    // Seawall
    Terms {
      local_cost: 1.60,
      grant: 2.40,
      running_cost: 0.05,
      upkeep: 0.10,
      earnings: 0.00,
      build_years: 1,
    },
    // Solar farm
    Terms {
      local_cost: 2.40,
      grant: 3.60,
      running_cost: 0.20,
      upkeep: 0.10,
      earnings: 0.90,
      build_years: 1,
    },
    // Desalination plant
    Terms {
      local_cost: 0.80,
      grant: 2.20,
      running_cost: 0.50,
      upkeep: 0.10,
      earnings: 0.00,
      build_years: 1,
    },
    // Tuna wharf
    Terms {
      local_cost: 3.00,
      grant: 5.00,
      running_cost: 0.40,
      upkeep: 0.20,
      earnings: 1.30,
      build_years: 2,
    },
    // Fish market
    Terms {
      local_cost: 1.20,
      grant: 0.00,
      running_cost: 0.10,
      upkeep: 0.10,
      earnings: 0.30,
      build_years: 1,
    },
  ],
}

// A donor's offer can be typed down to nothing, but each begins with one.
claim every project: Project {
  (originals.terms(project).grant > 0) == (project.donor is not none)
}

fn original_year(taxes: Taxes) -> YearFigures {
  YearFigures { fishing: 18.00, taxes, trust_fund: 5.00, salaries: 24.00, running_costs: 9.00 }
}

pub table YearItem | label: Str {
  fishing          | "Fishing licenses"
  taxes            | "Taxes"
  trust_fund       | "Trust fund"
  salaries         | "Existing salaries"
  running_costs    | "Existing running costs"
}

pub table MinistryItem | label: Str {
  team_salary          | "A team's pay"
  upkeep               | "Existing upkeep"
}

pub table ProjectItem | label: Str {
  local_cost          | "Local cost"
  grant               | "Whole grant"
  running_cost        | "Running cost"
  upkeep              | "Upkeep"
  earnings            | "Earnings"
  build_years         | "Years of work"
}

// Names one figure.
pub type Figure =
  | reserve
  | year(ForecastYear, YearItem)
  | ministry(Ministry, MinistryItem)
  | project(Project, ProjectItem)

pub fn Figure.label(self) -> Text {
  match self {
    :reserve => "Opening reserve"
    :year(year, item) => "{item.label}, {calendar_year(year)}"
    :ministry(ministry, item) => "{item.label}, {ministry.title}"
    :project(project, item) => "{item.label}, {project.title}"
  }
}

// What a figure is set to.
pub type Value = money(Money) | years(Int)

pub fn Value.amount(self) -> Money {
  :money(amount) = self else panic("years of work aren't money")
  amount
}

fn Value.year_count(self) -> Int {
  :years(count) = self else panic("money isn't years of work")
  count
}

// The least and the most that a figure can be.
pub type Range = money(least: Money, most: Money) | years(least: Int, most: Int)

pub fn Range.ends(self) -> (Value, Value) {
  match self {
    :money(least, most) => (:money(least), :money(most))
    :years(least, most) => (:years(least), :years(most))
  }
}

pub fn Figure.range(self) -> Range {
  match self {
    :reserve => :money(-999.99, 999.99)
    :year(_, :taxes) => :money(0.01, 999.99)
    :year(_, _) => :money(0, 999.99)
    :ministry(_, _) | :project(_, :local_cost) => :money(0.01, 99.99)
    :project(_, :build_years) => :years(1, 5)
    :project(project, :grant) if project.donor is none => :money(0, 0)
    :project(_, _) => :money(0, 99.99)
  }
}

pub fn Figure.is_in_years(self) -> Bool { @range() is :years(_, _) }

pub fn Figure.allows(self, value: Value) -> Bool {
  match (@range(), value) {
    (:money(least, most), :money(amount)) => least <= amount <= most
    (:years(least, most), :years(count)) => least <= count <= most
    else => false
  }
}

pub fn Figures.get(self, figure: Figure) -> Value {
  // So the ranges that can be typed take in all that can be stored.
  claim figure.allows(result)

  match figure {
    :reserve => :money(@opening_reserve)
    :year(year, :fishing) => :money(@of_year(year).fishing)
    :year(year, :taxes) => :money(@of_year(year).taxes)
    :year(year, :trust_fund) => :money(@of_year(year).trust_fund)
    :year(year, :salaries) => :money(@of_year(year).salaries)
    :year(year, :running_costs) => :money(@of_year(year).running_costs)
    :ministry(ministry, :team_salary) => :money(@of_ministry(ministry).team_salary)
    :ministry(ministry, :upkeep) => :money(@of_ministry(ministry).upkeep)
    :project(project, :local_cost) => :money(@terms(project).local_cost)
    :project(project, :grant) => :money(@terms(project).grant)
    :project(project, :running_cost) => :money(@terms(project).running_cost)
    :project(project, :upkeep) => :money(@terms(project).upkeep)
    :project(project, :earnings) => :money(@terms(project).earnings)
    :project(project, :build_years) => :years(@terms(project).build_years)
  }
}

pub fn Figures.set(edit self, figure: Figure, value: Value) {
  require figure.allows(value)
  claim never panics
  claim every it: Figure {
    @get(it) == if it == figure { value } else { (old self).get(it) }
  }

  match figure {
    :reserve => @opening_reserve = value.amount()
    :year(year, :fishing) => @years[year].fishing = value.amount()
    :year(year, :taxes) => @years[year].taxes = value.amount()
    :year(year, :trust_fund) => @years[year].trust_fund = value.amount()
    :year(year, :salaries) => @years[year].salaries = value.amount()
    :year(year, :running_costs) => @years[year].running_costs = value.amount()
    :ministry(ministry, :team_salary) => @ministries[Int(ministry)].team_salary = value.amount()
    :ministry(ministry, :upkeep) => @ministries[Int(ministry)].upkeep = value.amount()
    :project(project, :local_cost) => @projects[Int(project)].local_cost = value.amount()
    :project(project, :grant) => @projects[Int(project)].grant = value.amount()
    :project(project, :running_cost) => @projects[Int(project)].running_cost = value.amount()
    :project(project, :upkeep) => @projects[Int(project)].upkeep = value.amount()
    :project(project, :earnings) => @projects[Int(project)].earnings = value.amount()
    :project(project, :build_years) => @projects[Int(project)].build_years = value.year_count()
  }
}

pub fn all_figures() -> List<Figure> {
  claim every figure: Figure { result.has(figure) }

  var all: List<Figure> = [:reserve]
  for year in 0..=budget_years { all += YearItem.all.map(item => Figure.year(year, item)) }
  for it in Ministry.all {
    all += MinistryItem.all.map(item => Figure.ministry(it, item))
  }

  for it in Project.all { all += ProjectItem.all.map(item => Figure.project(it, item)) }
  all
}
