import test_tabs { css, open_tab }
import ../helpers {
  apply_fall, closings, draft_closings, enter_figure, ledger_line, open_with, pick, stored_plan,
}
import ../rules/figures { Terms, YearFigures }

with test_tabs

test "there's a field for every figure, and none for a grant with no donor" {
  tab = open_with([])
  tab.click("Figures")
  expect tab.count(css(".figure-field input")) == 1 + 6 * 5 + 5 * 2 + 10 * 6 - 2
  expect tab.texts(css("tr:has(.no-donor) .name")) == ["Outer island clinic", "Fish market"]
}

test "each field sets the figure that it's named for" {
  set_time_limit(120s)
  tab = open_with([])
  for i, label in [
    "Fishing licenses, 2033", "Taxes, 2033", "Trust fund, 2033", "Existing salaries, 2033",
    "Existing running costs, 2033", "A team's pay, Utilities", "Existing upkeep, Utilities",
    "Local cost, Seawall", "Whole grant, Seawall", "Running cost, Seawall", "Upkeep, Seawall",
    "Earnings, Seawall",
  ] {
    enter_figure(tab, label, "{i + 1}")
  }

  enter_figure(tab, "Years of work, Seawall", "4")
  plan = stored_plan(tab)
  expect plan.figures().of_year(5)
    == YearFigures { fishing: 1, taxes: 2, trust_fund: 3, salaries: 4, running_costs: 5 }
  expect plan.team_salary(:utilities) == 6 and plan.existing_upkeep(:utilities) == 7
  expect plan.terms(:seawall)
    == Terms { local_cost: 8, grant: 9, running_cost: 10, upkeep: 11, earnings: 12, build_years: 4 }
  expect tab.count(css(".original")) == 13
}

test "each year's free money counts the desk's choices, and no fall" {
  tab = open_with([(0, :hire(:health, 10))])
  apply_fall(tab, 50, "for good")
  enter_figure(tab, "Existing salaries, 2033", "40")
  expect tab.texts(css(".free")) == ["7.00", "6.40", "6.70", "7.00", "7.30", "−8.40"]
  expect tab.count(css(".fall-notice")) == 0
}

test "a local cost that rises leaves a project short, and one that falls shrinks its payments" {
  set_time_limit(120s)
  (cost, grant) = ("Local cost, Hospital wing", "Grant received: Hospital wing")
  tab = open_with([])
  tab.click("Fund in full: Hospital wing")
  enter_figure(tab, cost, "2.35")
  expect ledger_line(tab, grant) is none
  expect ledger_line(tab, "Running new buildings") == "0.00|0.00|0.00|0.00|0.00"
  expect closings(tab) == "5.00|9.30|13.90|18.80|24.00"

  tab.click("Plan")
  expect tab.is_visible("$0.35m short, so the donor pays nothing.")
  pick(tab, "2029")
  tab.click("Fund in full: Hospital wing")
  expect tab.is_visible("Pay $0.35m in 2029") and tab.is_visible("It opens in 2031.")
  expect ledger_line(tab, grant) == "0.00|4.00|4.00|0.00|0.00"
  expect closings(tab) == "5.00|8.95|13.55|17.05|20.85"

  enter_figure(tab, cost, "1.50")
  expect ledger_line(tab, "Construction, our part") == "1.50|0.00|0.00|0.00|0.00"
  tab.click("Plan")
  expect tab.is_visible("It opens in 2030.")

  enter_figure(tab, cost, "2.35")
  expect ledger_line(tab, "Construction, our part") == "2.00|0.35|0.00|0.00|0.00"
  expect closings(tab) == "5.00|8.95|13.55|17.05|20.85"
}

test "a payment that had shrunk to nothing comes back when the local cost rises" {
  set_time_limit(120s)
  tab = open_tab("/")
  tab.click("Start afresh")
  for year in ["2030", "2028"] {
    pick(tab, year)
    tab.click("Fund in full: Hospital wing")
  }

  expect ledger_line(tab, "Construction, our part") == "2.00|0.00|0.00|0.00|0.00"
  enter_figure(tab, "Local cost, Hospital wing", "3.00")
  expect ledger_line(tab, "Construction, our part") == "2.00|0.00|1.00|0.00|0.00"
  expect ledger_line(tab, "Grant received: Hospital wing") == "0.00|0.00|4.00|4.00|0.00"
  expect closings(tab)?.ends_with("|21.60") == true
}

test "a grant of nothing has no line in the accounts, and its project is still built" {
  set_time_limit(120s)
  tab = open_tab("/")
  enter_figure(tab, "Whole grant, Hospital wing", "0")
  expect ledger_line(tab, "Grant received: Hospital wing") is none
  expect ledger_line(tab, "Grant spent: Hospital wing") is none
  expect ledger_line(tab, "Total income")?.starts_with("44.50|48.70|") == true
  expect ledger_line(tab, "Running new buildings")?.split('|').list()[2] == "2.35"
  expect closings(tab) == draft_closings
  tab.click("Plan")
  expect tab.is_visible("It opens in 2030.")
}

test "a grant is spread over the typed years of work" {
  set_time_limit(120s)
  tab = open_with([])
  enter_figure(tab, "Local cost, Airport terminal", "12.00")
  enter_figure(tab, "Whole grant, Airport terminal", "10.00")
  tab.click("Plan")
  pick(tab, "Transport")
  tab.click("Fund in full: Airport terminal")
  expect ledger_line(tab, "Grant received: Airport terminal") == "3.33|3.33|3.34|0.00|0.00"
  expect closings(tab) == "−5.00|−1.10|3.42|7.67|12.22"

  enter_figure(tab, "Years of work, Airport terminal", "5")
  tab.click("Plan")
  tab.click("Drop Airport terminal")
  pick(tab, "2029")
  tab.click("Fund in full: Airport terminal")
  expect tab.is_visible(
    "With usual income, it's 20.5% in 2033, and 19.2% once all buildings are open."
  )
  expect ledger_line(tab, "Grant received: Airport terminal") == "0.00|2.00|2.00|2.00|2.00"
  expect ledger_line(tab, "Running new buildings") == "0.00|0.00|0.00|0.00|0.00"
}

test "on a phone or a tablet, no field is out of sight" {
  set_time_limit(120s)
  tab = open_with([])
  enter_figure(tab, "Years of work, Fish market", "5")
  for width in [360, 780] {
    tab.resize(width, 800)
    for label in ["Opening reserve", "Existing running costs, 2033", "Years of work, Fish market"] {
      field = tab.bounding_box(label)
      expect field.x >= 0.0 and field.x + field.width < F64(width) - 24.0
    }

    name = tab.bounding_box(css(".name", text: "Fish market"))
    expect name.x >= 12.0
  }
}
