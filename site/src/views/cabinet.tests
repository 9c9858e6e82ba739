import test_tabs { css, open_tab }
import ../helpers { closings, open_with, open_with_every_goal_met, pick, table_rows }
import ../rules/money { Money }

with test_tabs

test "the ministers' draft meets only one goal" {
  tab = open_tab("/")
  expect tab.is_visible("1 of the cabinet's 6 goals met")
  expect tab.texts(css(".cabinet .met b")) == ["Open the hospital wing by 2031"]
  expect tab.texts(css(".cabinet li p")) == [
    "70 are hired by then.",
    "It opens in 2030.",
    "This plan finishes 5.",
    "You leave $2.14m.",
    "With usual income, it's 5.5% in 2033.",
    "You'd be overdrawn in 2030.",
  ]
}

test "a fall that's shown in the plan doesn't move the goals" {
  tab = open_with([])
  before = tab.texts(css(".cabinet li p"))
  tab.click("Stress test")
  tab.type("License income falls by", "90")
  tab.type("Lasting", "for good")
  tab.click("Show this fall in the plan and the accounts")
  tab.click("Plan")
  expect tab.texts(css(".cabinet li p")) == before
  expect tab.count(css(".pip.met")) == 3 and tab.count(css(".met [aria-label='Met']")) == 3
}

test "one budget can meet every goal, and a year's delay misses two" {
  tab = open_with_every_goal_met()
  expect tab.is_visible("Every goal is met. Save this budget, and take it to parliament.")
  pick(tab, "2030")
  tab.click("Drop Hospital wing")
  tab.click("Fund in full: Hospital wing")
  tab.type("Hiring", "9")
  pick(tab, "2031")
  tab.type("Hiring", "1")
  expect tab.texts(css(".cabinet li:not(.met) p")) == ["95 are hired by then.", "It opens in 2032."]
  expect not tab.is_visible("Every goal is met. Save this budget, and take it to parliament.")
}

test "a stadium whose bills are left to the successor misses the free share's goal" {
  tab = open_with_every_goal_met()
  expect tab.is_visible("6 of the cabinet's 6 goals met")
  expect tab.is_visible("With usual income, it's 15.2% in 2033.")
  pick(tab, "2032")
  pick(tab, "Education")
  tab.click("Fund in full: Games stadium")
  expect tab.is_visible("5 of the cabinet's 6 goals met")
  expect tab.texts(css(".cabinet li:not(.met) p"))
    == ["With usual income, it's 15.2% in 2033, and 13.2% once all buildings are open."]
}

test "a share of just 14.95% is 15.0% everywhere and meets the goal, and one step less doesn't" {
  (salaries, shown, is_met) =
    each((Money.units(2502), "15.0%", true), (Money.units(2503), "14.9%", false))
  tab = open_with([], figures: [
    (:year(5, :taxes), :money(17.00)),
    (:year(5, :salaries), :money(salaries)),
  ])
  expect tab.is_visible("The free share shrinks from 17.5% to {shown}")
  expect tab.texts(css("[data-year='2033'] .share")) == [shown]
  standing = "With usual income, it's {shown} in 2033."
  expect tab.is_visible(standing) and tab.texts(css(".cabinet .met p")).has(standing) == is_met
  expect closings(tab) == "7.00|11.30|15.90|20.80|26.00"
  tab.click("Stress test")
  expect table_rows(tab, ".verdicts")[0].ends_with("|{shown}|{shown}|")
}

test "only the originals come with the promise that one budget can do it all" {
  promise = "One budget can do it all. It helps to build first what earns its keep."
  expect open_with([]).is_visible(promise)
  expect not open_with([], figures: [(:project(:market, :upkeep), :money(0.11))])
    .is_visible(promise)
}
