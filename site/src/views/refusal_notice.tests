import random
import test_tabs { BrowserTab, css, open_tab }
import ../helpers { closings, enter_figure, ledger_line, open_with, store_plan, stored_plan }
import ../rules/figures { Figure, Value }
import ../rules/plan { plan_of }

with test_tabs

const fishing = "Fishing licenses, 2028"

fn notices(tab: BrowserTab) -> List<Text> { tab.texts(css(".refused-figures[role=alert] p")) }

fn reason_beside(tab: BrowserTab, label: Str) -> List<Text> {
  tab.texts(css(`[aria-label="` + label + `"] + .notes .refusal`))
}

test "a figure that's refused on the way to Accounts is reported there, and keeps its reason" {
  set_time_limit(120s)
  tab = open_tab("/")
  tab.click("Figures")
  tab.type(fishing, "12,50")
  tab.click("Accounts")
  expect notices(tab)
    == ["“Fishing licenses, 2028” wasn't changed. It must be a number, such as 18.00."]
  expect ledger_line(tab, "Fishing licenses")?.starts_with("18.00|") == true

  tab.click("Plan")
  tab.click("Figures")
  expect tab.value(fishing) == "18.00"
  expect reason_beside(tab, fishing) == ["Not changed. It must be a number, such as 18.00."]

  tab.type(fishing, "12.50")
  tab.click("Accounts")
  expect notices(tab).is_empty() and closings(tab)?.starts_with("−2.41|") == true
}

// Each has the value that typing "2" gives it.
const fields: List<(Text, Figure, Value)> = [
  ("Opening reserve", :reserve, :money(2)),
  ("Taxes, 2033", :year(5, :taxes), :money(2)),
  ("A team's pay, Health", :ministry(:health, :team_salary), :money(2)),
  ("Years of work, Airport terminal", :project(:airport, :build_years), :years(2)),
]

test "however a field is left, its entry takes effect or is refused where the officer then is" {
  set_time_limit(180s)
  tab = open_with([])
  way_out = each("Plan", "Accounts", "Stress test", "Save budget")
  var draws = random.new(way_out.size)
  for (label, figure, two) in fields {
    tab.click("Figures")
    before = stored_plan(tab)
    tab.type(label, ["", "1,5", "1000", "1.005"][draws.below(4)])

    // On a phone, a field's own reason may be out of sight by the time that it's left.
    if draws.below(2) == 0 { tab.press("tab") }
    tab.click(way_out)
    told = notices(tab)
    expect told.size == 1 and stored_plan(tab) == before
    if way_out == "Save budget" { tab.click("Cancel") } else { tab.click("Figures") }
    why = told[0].strip_prefix("“{label}” wasn't changed. ") else panic("it names the figure")
    expect reason_beside(tab, label) == ["Not changed. {why}"]

    tab.type(label, "2")
    tab.click(way_out)
    expect notices(tab).is_empty() and stored_plan(tab).figures().get(figure) == two
    if way_out == "Save budget" { tab.click("Cancel") }
  }
}

test "a reason lasts until its own figure changes, on whatever screen, and doesn't come back" {
  set_time_limit(180s)
  tab = open_with([])
  enter_figure(tab, fishing, "15")
  enter_figure(tab, fishing, "")
  enter_figure(tab, "Opening reserve", "")
  tab.click("Stress test")
  expect notices(tab).size == 2
  match each("Undo", "Open", "another tab") {
    "Undo" => {
      tab.click("Undo")
      tab.click("Redo")
    }
    "Open" => {
      tab.click("Open Earn first")
      tab.click("Discard")
    }
    else => store_plan(tab, plan_of([]))
  }

  expect notices(tab) == ["“Opening reserve” wasn't changed. It can't be empty."]
  tab.click("Figures")
  expect reason_beside(tab, fishing).is_empty()
  expect reason_beside(tab, "Opening reserve") == ["Not changed. It can't be empty."]

  // The officer has been told, so a visit that refuses nothing brings no notice.
  tab.click("Accounts")
  expect notices(tab).is_empty()
  tab.reload()
  tab.click("Figures")
  expect reason_beside(tab, "Opening reserve").is_empty()
}
