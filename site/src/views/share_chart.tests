import test_tabs { css, open_tab, role, wait }
import ../helpers { apply_fall, band_span, open_with }

with test_tabs

test "with nothing new, the free share grows" {
  tab = open_with([])
  expect tab.is_visible("The free share grows from 17.5% to 20.5%")
  expect tab.texts(css(".share")) == ["17.5%", "18.1%", "18.7%", "19.3%", "19.9%", "20.5%"]
  expect tab.texts(css(".share-chart .legend li")) == ["Free"]
}

test "each commitment is stacked on the free money, to scale" {
  tab = open_with([
    (0, :hire(:health, 10)),
    (0, :fund(:hospital, 2.00)),
    (0, :maintain(:transport, 0)),
  ])

  // 2030 has revenue of 40.60, with 3.50 free, 0.90 of salaries, 1.20 to run and 2.00 of repairs.
  expect band_span(tab, 2030, "free") == "0.0 to 8.6"
  expect band_span(tab, 2030, "staff") == "8.6 to 10.8"
  expect band_span(tab, 2030, "buildings") == "10.8 to 13.8"
  expect band_span(tab, 2030, "upkeep") == "13.8 to 18.7"
  expect tab.attribute(css("[data-year='2030'] .ink-upkeep"), "data-tip") == "Repairs: $2.00m"
  expect tab.is_visible("The free share shrinks from 17.5% to 15.4%")
}

test "interest takes its part of the year after an overdraft" {
  tab = open_with([
    (0, :fund(:wharf, 3.00)),
    (0, :fund(:airport, 2.50)),
    (0, :fund(:hospital, 2.00)),
    (0, :fund(:school, 1.50)),
  ])

  // 2028 ends 2.00 overdrawn, which takes 0.16 of the 7.30 that 2029 would have had.
  expect band_span(tab, 2029, "interest") == "17.7 to 18.1"
  expect tab.texts(css(".share-chart [data-year='2029'] text")) == ["17.7%", "2029"]
  expect tab.texts(css(".share-chart [data-tick='10']")) == ["10%"]
}

test "a share is negative when the bills are more than the revenue" {
  tab = open_with([])
  apply_fall(tab, 100, "for good")
  tab.click("Plan")
  expect tab.texts(css(".share.negative"))
    == ["−50.0%", "−51.9%", "−55.0%", "−58.4%", "−62.0%", "−65.9%"]
  expect tab.is_visible("The free share shrinks from −50.0% to −65.9%")
}

test "a change that's too small to show isn't called shrinking" {
  // 2033 has 7.26 free of 41.50, which is 17.49%.
  tab = open_with([(0, :hire(:utilities, 10)), (0, :hire(:education, 3))])
  expect tab.is_visible("The free share ends where it began, at 17.5%")
}

test "the keyboard can find out what the successor is handed" {
  set_time_limit(120s)
  tab = open_tab("/")
  tab.focus("Play five years")
  for _ in 2028..=2033 { tab.press("tab") }
  wait(1s)
  expect tab.texts(role(:tooltip))
    == ["2033. Free: $2.27m. New salaries: $1.19m. New running costs: $2.90m. Repairs: $2.14m."]
}
