import test_tabs { css, open_tab }
import ../helpers { closings, ledger_line, open_with, pick }

with test_tabs

// This is the example in README.md.
test "dropping the stadium from the ministers' draft leaves more free, and more in the reserve" {
  tab = open_tab("/")
  expect tab.is_visible("The free share shrinks from 17.5% to 5.5%")
  pick(tab, "Education")
  tab.click("Drop Games stadium")
  expect tab.is_visible("The free share shrinks from 17.5% to 7.6%")
  expect closings(tab) == "3.59|4.02|5.24|6.72|6.91"
}

test "hiring is paid from this year's free money, and shrinks the next year's" {
  tab = open_with([])
  pick(tab, "Education")
  tab.type("Hiring", "4")
  expect tab.texts(css(".lever.ink-staff :is(h3, b, p)"))
    == ["Hire 20 teachers", "$0.32m", "Their pay takes $0.32m from each later year."]
  expect tab.texts(css(".quiet small")) == ["$0.60m", "$1.02m", "$1.00m", "$0.50m", "$0.20m"]
  expect tab.texts(css(".purse li")) == ["Hiring $0.32m", "Upkeep $3.00m", "Construction $0"]
  expect tab.is_visible("$3.68m is left over. The reserve ends the year at $6.68m.")

  pick(tab, "2029")
  expect tab.is_visible("$6.98m is free in 2029")
  expect tab.is_visible("Of $40.30m in revenue, salaries take $24.32m and other bills $9.00m.")
  expect tab.value("Hiring") == "0"
}

test "skipped upkeep is billed in the year that the page says" {
  tab = open_with([])
  pick(tab, "2029")
  pick(tab, "Transport")
  tab.type("Upkeep", "30")
  expect tab.texts(css(".lever.ink-upkeep :is(h3, b, p)"))
    == ["Do 30% of the upkeep", "$0.30m", "Brings $1.40m of repairs in 2031."]
  pick(tab, "2031")
  expect tab.is_visible("Of $40.90m in revenue, salaries take $24.00m and other bills $10.40m.")
}

test "a deficit shows, even when the reserve covers it" {
  tab = open_with([(0, :fund(:wharf, 3.00)), (0, :fund(:hospital, 2.00))])
  expect tab.is_visible("The deficit is $1.00m. The reserve ends the year at $2.00m.")
  expect tab.texts(css("[aria-label='Budget year'] small"))
    == ["$1.00m deficit", "$4.30m left", "$3.90m left", "$4.20m left", "$4.50m left"]
  expect tab.attribute(css(".bar .ink-buildings"), "style") == "width: 62.5%;"
  expect tab.attribute(css(".bar .excess"), "style") == "width: 12.5%;"
}

test "the smallest deficit shows everywhere, and breaking even isn't one" {
  tab = open_with([(0, :fund(:wharf, 3.00)), (0, :fund(:hospital, 1.00))])
  expect tab.texts(css(".outcome")) == ["$0 is left over. The reserve ends the year at $3.00m."]
  expect tab.is_visible("$0 left") and tab.count(css(".outcome.deficit")) == 0

  tab.type("Payment for Hospital wing", "90")
  pick(tab, "Fisheries")
  expect tab.is_visible("A team of 5 costs $0.11m, every year.")
  tab.type("Hiring", "1")
  expect tab.texts(css(".outcome.deficit"))
    == ["The deficit is $0.01m. The reserve ends the year at $2.99m."]
  expect tab.is_visible("$0.01m deficit")
  tab.click("Accounts")
  expect tab.texts(css(".ledger .danger")) == ["−0.01"]
}

test "an overdraft shows, and an empty reserve isn't one" {
  tab = open_with([(0, :fund(:wharf, 3.00)), (0, :fund(:airport, 2.50)), (0, :fund(:school, 1.50))])
  expect tab.is_visible("The deficit is $3.00m. The reserve ends the year at $0.")
  expect not tab.is_visible("Overdrawn")
  tab.type("Hiring", "1")
  expect tab.is_visible("The deficit is $3.09m. The year ends $0.09m overdrawn.")
  expect tab.is_visible("Overdrawn")
}

test "the plan is still there after a reload" {
  tab = open_with([])
  tab.type("Hiring", "7")
  tab.reload()
  expect tab.is_visible("Hire 35 nurses")
}

test "a ministry's choices are costed with its figures" {
  tab = open_with([], figures: [
    (:ministry(:health, :team_salary), :money(0.25)),
    (:ministry(:health, :upkeep), :money(1.35)),
  ])

  expect tab.is_visible("A team of 5 costs $0.25m, every year.")
  tab.type("Hiring", "4")
  tab.type("Upkeep", "50")
  expect tab.texts(css(".purse li")) == ["Hiring $1.00m", "Upkeep $3.07m", "Construction $0"]
  expect tab.is_visible("Brings $1.36m of repairs in 2030.")
  expect ledger_line(tab, "Repairs") == "0.00|0.00|1.36|0.00|0.00"
  expect closings(tab) == "5.93|8.48|9.97|13.12|16.57"
}

test "a year's bills are its own" {
  tab = open_with([], figures: [
    (:year(1, :salaries), :money(20.00)), (:year(1, :running_costs), :money(7.50)),
  ])
  pick(tab, "2029")
  expect tab.is_visible("Of $40.30m in revenue, salaries take $20.00m and other bills $7.50m.")
  expect ledger_line(tab, "Running existing services") == "9.00|7.50|9.00|9.00|9.00"
}
