import test_tabs { BrowserTab, css, role, wait }
import unicode
import ../helpers {
  apply_fall, band_span, enter_name, listed_names, number_at, open_with, overdrawn_plan, pick,
  read_axis, save_as, store_budgets, table_rows,
}
import ../rules/plan { Plan }

with test_tabs

fn line_heights(tab: BrowserTab, series: Int) -> List<Text> {
  chart = ".balances .wide-only"
  List.filled_by(5, year => {
    y = number_at(tab, "{chart} [data-series='{series}'] line:nth-of-type({year + 1})", "y2")
    read_axis(tab, chart, y).to_fixed(2)
  })
}

test "each line follows its own budget's balance under the chosen fall" {
  tab = open_with([])
  save_as(tab, "Nothing new")
  tab.type("Hiring", "10")
  tab.click("Stress test")
  expect tab.is_visible("$9.00m is lost by the end of 2032.")
  expect tab.is_visible("Budgets with no overdraft up to 2032: 3 of 5")
  expect line_heights(tab, 4) == ["7.00", "11.30", "11.40", "11.80", "17.00"]
  expect tab.texts(css(".wide-only .year")) == ["Start", "2028", "2029", "2030", "2031", "2032"]
  expect tab.texts(css(".wide-only [data-tick='-10']")) == ["−$10m"]

  tab.type("License income falls by", "10")
  tab.type("Starting", "in 2029")
  tab.type("Lasting", "for good")
  expect tab.is_visible("$7.20m is lost by the end of 2032.")
  expect line_heights(tab, 4) == ["7.00", "9.50", "12.30", "15.40", "18.80"]
  expect line_heights(tab, 0) == ["6.10", "7.70", "9.60", "11.80", "14.30"]
}

test "a fall lasts as long as its words say" {
  (words, lost, income) = each(
    ("for one year", "$1.80m", "16.20|18.00|18.00|18.00|18.00"),
    ("for two years", "$3.60m", "16.20|16.20|18.00|18.00|18.00"),
    ("for three years", "$5.40m", "16.20|16.20|16.20|18.00|18.00"),
    ("for good", "$9.00m", "16.20|16.20|16.20|16.20|16.20"),
  )

  tab = open_with([])
  apply_fall(tab, 10, words)
  expect tab.is_visible("{lost} is lost by the end of 2032.")
  tab.click("Accounts")
  expect table_rows(tab, ".ledger")[1] == "Fishing licenses|{income}"
}

test "the fall reaches the plan and the accounts only while it's switched on" {
  tab = open_with([])
  tab.click("Stress test")
  tab.type("License income falls by", "50")
  tab.click("Show this fall in the plan and the accounts")
  tab.click("Accounts")
  expect tab.is_visible("These figures have fishing income down 50% from 2030, for two years.")
  expect table_rows(tab, ".ledger")[1] == "Fishing licenses|18.00|18.00|9.00|9.00|18.00"

  // The bills of 33.00 are 1.40 more than the revenue of 31.60.
  tab.click("Plan")
  pick(tab, "2030")
  expect tab.is_visible("Nothing is free in 2030") and tab.count(css(".tuna-boat")) == 3
  expect band_span(tab, 2030, "short") == "-4.4 to 0.0"
  expect tab.attribute(css(".bar .excess"), "style") == "width: 100%;"

  tab.click("Back to usual income")
  expect tab.is_visible("$7.60m is free in 2030")
}

test "a line runs unbroken from the opening reserve, and is in the shade when it's overdrawn" {
  tab = open_with([])
  apply_fall(tab, 50, "for one year")
  (chart, desk) = (".balances .wide-only", ".wide-only [data-series='0']")
  starts = List.filled_by(5, year => number_at(tab, "{desk} line:nth-of-type({year + 1})", "y1"))
  expect starts.map(y => read_axis(tab, chart, y).to_fixed(2))
    == ["3.00", "-2.00", "2.14", "6.74", "11.64"]
  expect tab.attribute(css("{desk} circle:nth-of-type(2)"), "data-tip")
    == "On your desk, 2028: −$2.00m"
  expect read_axis(tab, chart, number_at(tab, "{chart} .overdraft", "y")) == 0.0
}

test "a budget has the same color in the chart, the legend and the table" {
  tab = open_with([])
  tab.click("Stress test")
  for color, name in ["On your desk", "The ministers' draft", "Take every gift", "Earn first"] {
    expect tab.attribute(css(".wide-only .color-{color} circle:nth-of-type(1)"), "data-tip")
      == "{name}, Start: $3.00m"
    expect tab.texts(css(".legend li:has(.color-{color})")) == [name]
    expect tab.texts(css(".verdicts b:has(.color-{color})")) == [name]
  }
}

fn open_with_budgets(count: Int) -> BrowserTab {
  plan = overdrawn_plan()
  tab = open_with([])
  store_budgets(tab, List.filled_by(count, i => Budget { name: "Try {i + 1}", plan }))
  tab.click("Stress test")
  tab
}

// All that sets one line, or its sample, apart from another.
fn look_of(tab: BrowserTab, line: Str) -> (Text, Text?) {
  classes = tab.attribute(css(line), "class") else panic("every line has a class")
  (classes.replace("sample ", ""), tab.attribute(css(line), "stroke-dasharray"))
}

test "the eighth saved budget doesn't look like the first" {
  tab = open_with_budgets(8)
  expect look_of(tab, ".wide-only [data-series='8']")
    != look_of(tab, ".wide-only [data-series='1']")
}

test "the desk and 21 budgets each have a look of their own, the same everywhere, even when sorted" {
  set_time_limit(120s)
  tab = open_with_budgets(21)
  names = ["On your desk"] + List.filled_by(21, i => "Try {i + 1}")
  expect tab.count(css(".wide-only [data-series]")) == 22
  expect tab.texts(css(".balances .legend li")) == names

  var looks = Map<Text, (Text, Text?)>()
  for number, name in names {
    look = look_of(tab, ".wide-only .series[aria-label^='{name}. ']")
    expect looks.filter((_, other) => other == look).keys() == []
    expect look_of(tab, ".narrow-only .series[aria-label^='{name}. ']") == look
    expect look_of(tab, ".legend li:nth-child({number + 1}) .sample") == look
    looks[name] = look
  }

  // The table is unsorted, then ascending, and then descending.
  for rows in [names, names, names.reversed()] {
    expect listed_names(tab) == rows
    for i, name in rows {
      expect look_of(tab, ".verdicts tbody tr:nth-child({i + 1}) .sample") == looks[name]
    }

    tab.click("Budget")
  }
}

test "a budget isn't called never overdrawn when most of the fall is still to come" {
  // This closes 2032 at 8.00, and the same forecast closes 2033 at −4.50.
  tab = open_with([])
  tab.click("Stress test")
  tab.type("License income falls by", "100")
  tab.type("Starting", "in 2032")
  tab.type("Lasting", "for three years")
  expect tab.texts(css(".balances h2")) == ["Budgets with no overdraft up to 2032: 2 of 4"]
  expect tab.texts(css(".verdicts .horizon"))
    == ["This fall goes on after 2032, and those years aren't tested."]
}

test "whenever less is lost than the fall's words promise, the verdicts say so" {
  set_time_limit(120s)
  tab = open_with([])
  store_budgets(tab, [])
  tab.click("Stress test")
  tab.type("License income falls by", "10")
  (words, whole_loss) = each(
    ("for one year", "$1.80m"),
    ("for two years", "$3.60m"),
    ("for three years", "$5.40m"),
    ("for good", "no end of it"),
  )

  tab.type("Lasting", words)
  for year in 2028..=2032 {
    tab.type("Starting", "in {year}")
    expect tab.is_visible(css(".horizon")) == (tab.texts(css(".loss b")) != [whole_loss])
  }
}

test "the keyboard can read a saved budget's balances without opening it" {
  set_time_limit(120s)
  tab = open_with([])
  save_as(tab, "Nothing new")
  tab.click("Stress test")
  tab.press_in("Show this fall in the plan and the accounts", "tab")
  wait(1s)
  expect tab.texts(role(:tooltip)) == [
    "Nothing new. Start: $3.00m. 2028: $7.00m. 2029: $11.30m. 2030: $11.40m. 2031: $11.80m. "
      + "2032: $17.00m.",
  ]
}

test "however a listed name is typed again, no two rows come to share a name" {
  set_time_limit(120s)
  tab = open_with([])
  store_budgets(tab, [Budget { name: "Mine", plan: Plan() }])
  tab.click("Stress test")
  listed = listed_names(tab)
  name = listed[each(0..listed.size)]
  enter_name(tab, each(name, name.upper_ascii(), "\u{a0} {name.lower_ascii()}\u{3000}"))
  if tab.is_visible("Replace") { tab.click("Replace") }
  for place in [".verdicts tbody b", ".balances .legend li"] {
    expect tab.texts(css(place)).map(it => unicode.name_key(it)) == ["on your desk", "mine"]
  }
}

test "fishing's share of 2028's revenue is the desk's, and has no fall in it" {
  tab = open_with([], figures: [(:year(0, :fishing), :money(16.00))])
  apply_fall(tab, 50, "for good")
  expect tab.has_text(
    css(".fall-form"),
    "With no fall, fishing licenses bring $16.00m in 2028, 42.1% of all revenue.",
  )
  expect tab.is_visible("$44.00m is lost by the end of 2032.")
}
