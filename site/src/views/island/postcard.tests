import test_tabs { css, wait }
import ../../helpers { open_with, pick }

with test_tabs

test "the picture follows the plan from year to year" {
  tab = open_with([
    (0, :fund(:solar, 2.40)),
    (0, :hire(:health, 2)),
    (1, :hire(:health, 1)),
    (1, :maintain(:transport, 50)),
  ])

  (solar, depot) = (css("[data-plot=solar]"), css("[data-ministry=transport] .house"))
  expect tab.attribute(solar, "data-tip") == "Solar farm: Being built"
  expect tab.attribute(depot, "data-tip") == "In good repair"
  expect tab.count(css(".tuna-boat")) == 6
  expect tab.attribute(css(".postcard > svg"), "aria-label")
    == "The island in 2028, with 0 new buildings open and 1 being built"
  expect tab.count(css(".crane")) == 1 and tab.count(css(".alarm")) == 0

  pick(tab, "2029")
  expect tab.count(css(".stage-open")) == 1 and tab.count(css("[data-plot=solar] .stage-open")) == 1
  expect tab.attribute(depot, "data-tip") == "Run down, with $1.00m of repairs to come"
  expect tab.texts(css(".sign"))
    == ["Health +15", "Education", "Transport", "Utilities", "Fisheries"]
  expect tab.count(css(".crane")) == 0 and tab.count(css("[data-ministry=transport] .alarm")) == 1
  pick(tab, "2031")
  expect tab.attribute(depot, "data-tip") == "In good repair"

  tab.click(css(".sign", text: "Utilities"))
  expect tab.is_visible("Hire no technicians")
}

test "playing goes from the first year to the last" {
  tab = open_with([])
  pick(tab, "2030")
  tab.click("Play five years")
  expect tab.is_visible("Motuvai in 2028")
  wait(6s)
  expect tab.is_visible("Motuvai in 2032") and tab.is_visible("Play five years")
}

test "Stop leaves the year where it is" {
  tab = open_with([])
  tab.click("Play five years")
  wait(2s)
  tab.click("Stop")
  wait(6s)
  expect tab.is_visible("Motuvai in 2029")
}

test "touching a control for the year stops the playing, so that a choice can't land in the wrong year" {
  tab = open_with([])
  tab.click("Play five years")
  wait(2s)
  tab.type("Hiring", "1")
  wait(6s)
  expect tab.is_visible("Motuvai in 2029") and tab.is_visible("Hire 5 nurses")
}

test "the fleet stops growing once the horizon is full" {
  tab = open_with([], figures: [(:year(0, :fishing), :money(999.99))])
  expect tab.count(css(".tuna-boat")) == 14
}
