import test_tabs { css, open_tab, role, wait }
import ../helpers { apply_fall, band_span, open_with, open_with_every_goal_met, pick, table_rows }

with test_tabs

test "with nothing new, the free share grows" {
  tab = open_with([])
  expect tab.is_visible("The free share grows from 17.5% to 20.5%")
  expect tab.texts(css(".share")) == ["17.5%", "18.1%", "18.7%", "19.3%", "19.9%", "20.5%"]
  expect tab.texts(css(".share-chart .legend li")) == ["Free"]
}

test "each commitment is stacked on the free money, to scale" {
  tab = open_with([
    (0, :hire(:health, 10)),
    (0, :fund(:hospital, 2.00)),
    (0, :maintain(:transport, 0)),
  ])

  // 2030 has revenue of 40.60, with 3.50 free, 0.90 of salaries, 1.20 to run and 2.00 of repairs.
  expect band_span(tab, 2030, "free") == "0.0 to 8.6"
  expect band_span(tab, 2030, "staff") == "8.6 to 10.8"
  expect band_span(tab, 2030, "buildings") == "10.8 to 13.8"
  expect band_span(tab, 2030, "upkeep") == "13.8 to 18.7"
  expect tab.attribute(css("[data-year='2030'] .ink-upkeep"), "data-tip") == "Repairs: $2.00m"
  expect tab.is_visible("The free share shrinks from 17.5% to 15.4%")
}

test "interest takes its part of the year after an overdraft" {
  tab = open_with([
    (0, :fund(:wharf, 3.00)),
    (0, :fund(:airport, 2.50)),
    (0, :fund(:hospital, 2.00)),
    (0, :fund(:school, 1.50)),
  ])

  // 2028 ends 2.00 overdrawn, which takes 0.16 of the 7.30 that 2029 would have had.
  expect band_span(tab, 2029, "interest") == "17.7 to 18.1"
  expect tab.texts(css(".share-chart [data-year='2029'] text")) == ["17.7%", "2029"]
  expect tab.texts(css(".share-chart [data-tick='10']")) == ["10%"]
}

test "a share is negative when the bills are more than the revenue" {
  tab = open_with([])
  apply_fall(tab, 100, "for good")
  tab.click("Plan")
  expect tab.texts(css(".share.negative"))
    == ["−50.0%", "−51.9%", "−55.0%", "−58.4%", "−62.0%", "−65.9%"]
  expect tab.is_visible("The free share shrinks from −50.0% to −65.9%")
}

test "a change that's too small to show isn't called shrinking" {
  // 2033 has 7.26 free of 41.50, which is 17.49%.
  tab = open_with([(0, :hire(:utilities, 10)), (0, :hire(:education, 3))])
  expect tab.is_visible("The free share ends where it began, at 17.5%")
}

test "the keyboard can find out what the successor is handed" {
  set_time_limit(120s)
  tab = open_tab("/")
  tab.focus("Play five years")
  for _ in 2028..=2033 { tab.press("tab") }
  wait(1s)
  expect tab.texts(role(:tooltip))
    == ["2033. Free: $2.27m. New salaries: $1.19m. New running costs: $2.90m. Repairs: $2.14m."]
}

test "a sentence names a building that's under way, and there's none without one" {
  tab = open_with_every_goal_met()
  expect tab.count(css(".under-way")) == 0
  pick(tab, "2032")
  pick(tab, "Education")
  tab.click("Fund in full: Games stadium")
  expect tab.texts(css(".under-way"))
    == ["The Games stadium is still under way in 2033, and the free share is 13.2% once it's open."]
}

test "buildings under way are all named and miss the goal, but cost the accounts nothing to run" {
  tab = open_with([
    (4, :fund(:hospital, 2.00)),
    (4, :fund(:school, 1.50)),
    (4, :fund(:stadium, 0.50)),
    (4, :fund(:airport, 2.50)),
  ])

  expect tab.texts(css("[data-year='2033'] .share")) == ["20.5%"]
  expect tab.texts(css(".under-way")) == [
    "The Hospital wing, the High school, the Games stadium and the Airport terminal are still "
      + "under way in 2033, and the free share is 12.9% once they're open.",
  ]

  expect tab.texts(css(".cabinet li:not(.met) p"))
    .has("With usual income, it's 20.5% in 2033, and 12.9% once all buildings are open.")
  tab.click("Accounts")
  expect table_rows(tab, ".ledger").has("Running new buildings|0.00|0.00|0.00|0.00|0.00")
}

test "the sentence has the fall that the chart has, and the goal doesn't" {
  tab = open_with([(3, :fund(:airport, 2.50)), (4, :fund(:stadium, 0.40))])
  goal = "With usual income, it's 20.5% in 2033, and 19.2% once all buildings are open."
  opening = "The Airport terminal is still under way in 2033, and the free share is"
  expect tab.texts(css(".under-way")) == ["{opening} 19.2% once it's open."]
  expect tab.texts(css(".cabinet .met p")).has(goal)

  apply_fall(tab, 10, "for good")
  tab.type("Starting", "in 2032")
  tab.click("Plan")
  expect tab.texts(css("[data-year='2033'] .share")) == ["16.9%"]
  expect tab.texts(css(".under-way")) == ["{opening} 15.6% once it's open."]
  expect tab.texts(css(".cabinet .met p")).has(goal)
}
