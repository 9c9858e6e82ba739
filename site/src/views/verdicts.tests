import test_tabs { BrowserTab, css, open_tab }
import ../helpers {
  apply_fall, budgets_key, closings, enter_figure, enter_name, ledger_line, listed_names, open_with,
  pause, save_as, store_budgets, stored_budgets, stored_names, stored_plan, table_rows,
}
import ../rules/examples { first_shelf }
import ../rules/figures { Figure, Value }
import ../rules/nation { Ministry, Year }
import ../rules/plan { Choice, Plan, plan_of }

with test_tabs

test "each budget gets its own verdict" {
  tab = open_with([])
  tab.click("Stress test")

  // With no fall, their lowest balances from 2031 on are 20.80, 2.81, −0.15 and 15.68. Each point
  // of the fall costs 0.36.
  expect table_rows(tab, ".verdicts") == [
    "On your desk|Holds|Up to 57%|$17.00m|$26.00m|20.5%|20.5%|",
    "The ministers' draft|Overdrawn in 2030|Up to 7%|−$6.68m|$2.81m|5.5%|5.5%|Open",
    "Take every gift|Overdrawn in 2030|None|−$9.84m|−$0.15m|13.0%|14.6%|Open",
    "Earn first|Holds|Up to 43%|$12.30m|$21.30m|21.4%|21.4%|Open",
  ]
}

test "the share once all are open has no fall in it, and sorts by its own values" {
  tab = open_with([
    (4, :fund(:hospital, 2.00)),
    (4, :fund(:school, 1.50)),
    (4, :fund(:stadium, 0.50)),
    (4, :fund(:airport, 2.50)),
  ])

  apply_fall(tab, 10, "for good")
  tab.click("Once all are open, if no fall")
  expect listed_names(tab)
    == ["The ministers' draft", "On your desk", "Take every gift", "Earn first"]
  expect table_rows(tab, ".verdicts").map(row => row.split('|').list()[5..7].join(" then "))
    == ["5.5% then 5.5%", "20.5% then 12.9%", "13.0% then 14.6%", "21.4% then 21.4%"]
}

test "a budget that holds can still hand on a negative share" {
  // Hiring costs 4.40 in 2031 and 8.80 after, when 2033 would have had 8.50 free.
  var choices = List<(Year, Choice)>()
  for ministry in Ministry.all {
    choices.extend([(3, :hire(ministry, 10)), (4, :hire(ministry, 10))])
  }

  tab = open_with(choices)
  tab.click("Stress test")
  expect table_rows(tab, ".verdicts")[0]
    == "On your desk|Holds|Up to 35%|$3.80m|$12.80m|−0.7%|−0.7%|"
}

test "an opening overdraft that's cleared in 2028 costs its interest, but the budget holds" {
  set_time_limit(120s)
  tab = open_tab("/")
  tab.click("Start afresh")
  enter_figure(tab, "Opening reserve", "−2")
  expect ledger_line(tab, "Interest")?.starts_with("0.16|") == true
  expect closings(tab)?.starts_with("1.84|") == true
  tab.click("Stress test")
  expect verdict_of(tab, 0) == "Holds|Up to 43%|$11.84m"
  tab.click("Plan")
  expect tab.is_visible("The reserve would hold.")
}

test "Open says what it has put on the desk, unless the desk hasn't changed" {
  set_time_limit(120s)
  tab = open_tab("/")
  tab.click("Stress test")
  tab.click("Open The ministers' draft")
  expect tab.is_visible("Hire 15 nurses") and not tab.is_visible("Dismiss")
  tab.click("Stress test")
  tab.click(desk_figures_switch)
  tab.click("Open Earn first")
  expect tab.is_visible("Dismiss")
    and tab.is_visible(
      "The choices of “Earn first” are on your desk. Undo brings back what was there."
    )
}

test "opening a budget can be undone, and changing the desk leaves the saved one alone" {
  tab = open_with([(0, :hire(:health, 9))])
  tab.click("Stress test")
  before = table_rows(tab, ".verdicts")
  tab.click("Open The ministers' draft")
  tab.click("Discard")
  expect tab.is_visible("Hire 15 nurses")
  tab.type("Hiring", "0")
  tab.click("Stress test")
  expect table_rows(tab, ".verdicts")[1..] == before[1..]
  tab.click("Undo")
  tab.click("Undo")
  expect table_rows(tab, ".verdicts") == before
}

test "deleting asks first, and the examples stay deleted" {
  tab = open_with([])
  tab.click("Stress test")
  tab.click("Delete Earn first")
  tab.click("Cancel")
  expect table_rows(tab, ".verdicts").size == 4
  for name in ["Take every gift", "Earn first", "The ministers' draft"] {
    tab.click("Delete {name}")
    tab.click("Delete")
  }

  tab.reload()
  tab.click("Stress test")
  expect tab.is_visible("Save a budget, and it will be tested here too.")
}

test "Undo after a deletion takes back the desk's last change, and the budget stays gone" {
  set_time_limit(120s)
  tab = open_tab("/")
  tab.type("Hiring", "4")
  tab.click("Stress test")
  tab.click("Delete Earn first")
  pause()
  tab.click("Delete")
  pause()
  tab.click("Undo")
  expect table_rows(tab, ".verdicts")[0].split('|').list()[4] == "$2.81m"
  expect listed_names(tab) == ["On your desk", "The ministers' draft", "Take every gift"]
  expect tab.is_disabled("Undo")
}

test "deleting spares what another tab saves under that name while the question is open" {
  first = open_with([(0, :hire(:health, 7))])
  first.click("Stress test")
  first.click("Delete Earn first")
  second = open_tab("/")
  enter_name(second, "Earn first")
  second.click("Replace")
  first.click("Delete")
  expect stored_names(first) == ["The ministers' draft", "Take every gift", "Earn first"]
  expect first.is_visible("“Earn first” has changed in another tab, so it wasn't deleted here.")
}

test "if damage has given two budgets one name, deleting one spares the other" {
  tab = open_with([])
  store_budgets(tab, [
    Budget { name: "Try a", plan: Plan() },
    Budget { name: "Try A", plan: plan_of([(0, :hire(:health, 7))]) },
  ])
  tab.click("Stress test")
  tab.click("Delete Try A")
  tab.click("Delete")
  expect stored_names(tab) == ["Try a"]
}

test "the largest safe fall follows the fall's timing, and one point more is too much" {
  tab = open_with([])
  tab.click("Stress test")
  tab.type("Starting", "in 2028")
  tab.type("Lasting", "for one year")
  tab.type("License income falls by", "38")
  expect table_rows(tab, ".verdicts")[0].starts_with("On your desk|Holds|Up to 38%|")
  tab.type("License income falls by", "39")
  expect table_rows(tab, ".verdicts")[0].starts_with("On your desk|Overdrawn in 2028|Up to 38%|")
}

test "a budget that can't be read hides no other, and brings no example back" {
  tab = open_with([])
  tab.store(
    :local,
    budgets_key,
    each(
      `{"budgets":[{"name":"Bad","plan":{"hires":[[["health",0],-4]]}},{"name":"Sound","plan":{}}]}`,
      `{"budgets":[{"name":"Sound","plan":{}},{"name":"Bad","plan":{"hir`,
    ),
  )
  tab.reload()
  tab.click("Stress test")
  expect table_rows(tab, ".verdicts")[1..]
    == ["Sound|Holds|Up to 57%|$17.00m|$26.00m|20.5%|20.5%|Open"]

  save_as(tab, "New")
  tab.reload()
  tab.click("Stress test")
  expect listed_names(tab) == ["On your desk", "Sound", "New"]
  expect (tab.stored(:local, budgets_key) else "").contains("Bad")
}

test "a budget that's past the table's first page can be reached" {
  tab = open_with([])
  store_budgets(tab, List.filled_by(30, i => Budget { name: "Try {i}", plan: Plan() }))
  tab.click("Stress test")
  tab.click("Next page")
  expect tab.is_visible("Open Try 29")
}

test "a budget that survives no fall sorts as the weakest" {
  tab = open_with([])
  tab.click("Stress test")
  tab.click("Survives a fall of")
  expect listed_names(tab)
    == ["Take every gift", "The ministers' draft", "Earn first", "On your desk"]
}

fn hiring_spree(name: Str, ministries: Int, years: [Year]) -> Budget {
  var plan = Plan()
  for ministry in Ministry.all[..ministries] {
    for year in years { plan.choose(year, :hire(ministry, 10)) }
  }

  Budget { name, plan }
}

test "every column sorts from worst to best, and back" {
  // By every measure, A is worse than B, B than C, and C than the empty desk.
  tab = open_with([])
  store_budgets(tab, [
    hiring_spree("B", 5, [0]),
    hiring_spree("A", 5, [0, 1]),
    hiring_spree("C", 4, [0]),
  ])
  tab.click("Stress test")
  headings = tab.texts(css(".verdicts thead button"))
  expect headings.size == 7
  for heading in headings {
    tab.click(heading)
    expect listed_names(tab) == ["A", "B", "C", "On your desk"]
    tab.click(heading)
    expect listed_names(tab) == ["On your desk", "C", "B", "A"]
  }
}

const desk_figures_switch = "Try all on the desk's figures"

fn open_with_less_fishing(choices: [(Year, Choice)]) -> BrowserTab {
  figures = List<(Figure, Value)>.filled_by(6, year => (:year(year, :fishing), :money(16.00)))
  tab = open_with(choices, figures: figures)
  tab.click("Stress test")
  tab
}

fn marked(tab: BrowserTab) -> List<Text> { tab.texts(css(".verdicts tr:has(.other-figures) b")) }

// With this fall, the largest that it survives, and what it ends with.
fn verdict_of(tab: BrowserTab, row: Int) -> Text {
  table_rows(tab, ".verdicts")[row].split('|').list()[1..4].join("|")
}

test "each budget is tried on its own figures, or by the switch on the desk's" {
  set_time_limit(120s)
  tab = open_with_less_fishing([])
  examples = first_shelf().budgets
  expect tab.is_visible("$8.00m is lost by the end of 2032.")
  expect verdict_of(tab, 0) == "Holds|Up to 40%|$8.00m"
  expect verdict_of(tab, 3) == "Holds|Up to 43%|$12.30m"
  expect marked(tab) == examples.map(it => it.name)
  expect tab.is_visible("Budgets with no overdraft up to 2032: 2 of 4")

  tab.click(desk_figures_switch)
  expect verdict_of(tab, 3) == "Overdrawn in 2031|Up to 24%|$3.28m"
  expect tab.count(css(".wide-only [data-tip='Earn first, 2032: $3.28m']")) == 1
  expect tab.is_visible("Budgets with no overdraft up to 2032: 1 of 4")
  expect marked(tab) == examples.map(it => it.name)

  figures = stored_plan(tab).figures()
  tab.click("Open Earn first")
  expect tab.count(css("dialog[open]")) == 0
  tab.reload()
  expect stored_plan(tab) == examples[2].plan.with_figures(figures)
  tab.click("Stress test")
  expect not tab.is_checked(desk_figures_switch)
  expect verdict_of(tab, 0) == "Overdrawn in 2031|Up to 24%|$3.28m"
  expect verdict_of(tab, 3) == "Holds|Up to 43%|$12.30m"
}

test "only budgets whose figures aren't the desk's are marked, and each line starts at its own" {
  tab = open_with([], figures: [(:reserve, :money(4.00))])
  store_budgets(tab, [
    Budget {
      name: "Same",
      plan: plan_of([(0, :hire(:health, 1))], figures: [(:reserve, :money(4.00))]),
    },
    Budget { name: "Other", plan: plan_of([], figures: [(:reserve, :money(-1.00))]) },
  ])
  tab.click("Stress test")
  expect marked(tab) == ["Other"]
  start = css(".wide-only [data-series='2'] circle:nth-of-type(1)")
  expect tab.attribute(start, "data-tip") == "Other, Start: −$1.00m"
  tab.click(desk_figures_switch)
  expect tab.attribute(start, "data-tip") == "Other, Start: $4.00m"
}

test "with the switch on, Open still asks about unsaved choices, and Delete still deletes" {
  tab = open_with_less_fishing([(0, :hire(:health, 1))])
  tab.click(desk_figures_switch)
  tab.click("Open Earn first")
  expect tab.is_visible("Discard the plan on your desk?")
  tab.click("Cancel")
  tab.click("Delete Take every gift")
  tab.click("Delete")
  expect stored_budgets(tab) == [first_shelf().budgets[0], first_shelf().budgets[2]]
}
