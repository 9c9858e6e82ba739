import test_tabs { css }
import ../helpers { busiest_choices, open_with, table_rows }

with test_tabs

test "each choice has its costs in the right years" {
  tab = open_with([
    (0, :fund(:solar, 1.00)),
    (1, :fund(:solar, 1.40)),
    (1, :hire(:health, 2)),
    (2, :hire(:health, 2)),
    (2, :maintain(:transport, 70)),
    (3, :maintain(:fisheries, 0)),
    (4, :fund(:airport, 0.50)),
    (4, :fund(:stadium, 0.50)),
  ])

  expect table_rows(tab, ".trails") == [
    "Solar farm|1.00|1.40|−0.60|−0.60|−0.60|−0.60 a year",
    "Hire 10 nurses||0.18|0.18|0.18|0.18|0.18 a year",
    "Hire 10 nurses|||0.18|0.18|0.18|0.18 a year",
    "Skip 30% of transport upkeep|||−0.30||0.60|",
    "Skip 100% of fisheries upkeep||||−0.20||0.40 in 2033",
    "Games stadium|||||0.50|1.20 a year",
    "Airport terminal|||||0.50|Never built",
    "All together|1.00|1.58|−0.54|−0.44|1.36|",
  ]
  expect tab.texts(css(".chosen")) == ["1.00", "0.18", "0.18", "−0.30", "−0.20", "0.50", "0.50"]
}

test "with no choices, it says how to make one" {
  tab = open_with([])
  expect tab.is_visible("Hire someone, fund a building or skip some upkeep, and it will show here.")
}

test "the busiest plan shows every row, and the interest that it runs up" {
  shown = table_rows(open_with(busiest_choices()), ".trails")
  expect shown.size == 62

  // 2028 has 10.00, and spends 16.40 on buildings and 4.40 on staff. 8% of 10.80 is 0.86.
  expect shown[60].starts_with("Interest on the overdraft||0.86|")
}
