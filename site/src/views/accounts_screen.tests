import csv
import test_tabs { BrowserTab, css, open_tab }
import ../helpers {
  apply_fall, bleakest_figures, closings, enter_figure, ledger_line, open_with,
  open_with_everything, pick, save_as, store_budgets, stored_texts, table_rows,
}

with test_tabs

// Checks that the CSV has the table's lines and amounts, and returns its first cell.
fn download_and_compare(tab: BrowserTab) -> Text {
  tab.click("Download CSV")
  rows = csv.rows(tab.downloads().last()?.text() else "", ',')
  expect rows[1..].map(row => row.join("|"))
    == table_rows(tab, ".ledger").map(row => row.replace("−", "-"))
  rows[0][0]
}

test "the accounts show every line, with the deficit and the overdraft" {
  tab = open_with([
    (0, :fund(:hospital, 2.00)),
    (0, :fund(:wharf, 3.00)),
    (0, :fund(:airport, 2.40)),
    (0, :hire(:health, 10)),
    (0, :maintain(:transport, 70)),
  ])

  // The airport's match is 0.10 short, so it has no grant.
  tab.click("Accounts")
  expect tab.texts(css(".ledger thead th"))[1..] == ["2028", "2029", "2030", "2031", "2032"]
  expect table_rows(tab, ".ledger") == [
    "Opening balance|3.00|−1.00|2.32|4.72|8.02",
    "Fishing licenses|18.00|18.00|18.00|18.00|18.00",
    "Taxes and duties|17.00|17.30|17.60|17.90|18.20",
    "Trust fund|5.00|5.00|5.00|5.00|5.00",
    "Earnings of new buildings|0.00|0.00|1.30|1.30|1.30",
    "Grant received: Hospital wing|4.00|4.00|0.00|0.00|0.00",
    "Grant received: Tuna wharf|2.50|2.50|0.00|0.00|0.00",
    "Total income|46.50|46.80|41.90|42.20|42.50",
    "Salaries of existing staff|24.00|24.00|24.00|24.00|24.00",
    "Salaries of earlier hires|0.00|0.90|0.90|0.90|0.90",
    "Running existing services|9.00|9.00|9.00|9.00|9.00",
    "Running new buildings|0.00|0.00|1.60|1.60|1.60",
    "Repairs|0.00|0.00|0.60|0.00|0.00",
    "Interest|0.00|0.08|0.00|0.00|0.00",
    "Hiring|0.90|0.00|0.00|0.00|0.00",
    "Upkeep|2.70|3.00|3.40|3.40|3.40",
    "Construction, our part|7.40|0.00|0.00|0.00|0.00",
    "Grant spent: Hospital wing|4.00|4.00|0.00|0.00|0.00",
    "Grant spent: Tuna wharf|2.50|2.50|0.00|0.00|0.00",
    "Total spending|50.50|43.48|39.50|38.90|38.90",
    "Surplus or deficit|−4.00|3.32|2.40|3.30|3.60",
    "Closing balance|−1.00|2.32|4.72|8.02|11.62",
  ]
  expect tab.texts(css(".sums dd"))[..2]
    == ["46.50 + 3.00 = 50.50 − 1.00 = 49.50", "46.80 − 1.00 = 43.48 + 2.32 = 45.80"]

  tab.click("Download CSV")
  file = tab.downloads()[0].text().lines()
  expect file[0] == `"$ millions","2028","2029","2030","2031","2032"`
  expect file[21] == `"Surplus or deficit","-4.00","3.32","2.40","3.30","3.60"`
  expect file[22] == `"Closing balance","-1.00","2.32","4.72","8.02","11.62"`
}

test "the CSV has just what the screen has, even when every year is in deficit" {
  tab = open_with([(0, :fund(:hospital, 2.00)), (1, :hire(:health, 3)), (1, :maintain(:health, 0))])
  apply_fall(tab, 60, "for good")
  tab.click("Accounts")

  // There are five deficits, five overdrafts at a year's end, and four at its start.
  expect tab.count(css(".ledger .danger")) == 14
  _ = download_and_compare(tab)
}

test "all five years are shown to balance, even once the overdraft is more than the income" {
  tab = open_with([])
  apply_fall(tab, 100, "for good")
  tab.click("Accounts")
  expect tab.texts(css(".sums dt")) == ["2028", "2029", "2030", "2031", "2032"]
  expect tab.texts(css(".sums dd")) == [
    "22.00 + 3.00 = 36.00 − 11.00 = 25.00",
    "22.30 − 11.00 = 36.88 − 25.58 = 11.30",
    "22.60 − 25.58 = 38.04 − 41.02 = −2.98",
    "22.90 − 41.02 = 39.28 − 57.40 = −18.12",
    "23.20 − 57.40 = 40.59 − 74.79 = −34.20",
  ]
}

test "a CSV of accounts under a fall says so" {
  tab = open_with([])
  apply_fall(tab, 10, "for good")
  tab.click("Accounts")
  tab.click("Download CSV")
  expect csv.rows(tab.downloads()[0].text(), ',')[0][0]
    == "$ millions, with fishing income down 10% from 2028, for good"
}

test "a CSV names a fall just when its amounts have one, and in the screen's words" {
  tab = open_with([])
  store_budgets(tab, [])
  apply_fall(tab, each(0, 1, 100), each("for one year", "for good"))
  tab.click("Accounts")
  if each(false, true) { tab.click("Back to usual income") }
  tab.click("Download CSV")
  rows = csv.rows(tab.downloads()[0].text(), ',')
  if rows[2].join("|") == "Fishing licenses|18.00|18.00|18.00|18.00|18.00" {
    expect rows[0][0] == "$ millions"
  } else {
    expect tab.is_visible(rows[0][0].replace("$ millions, with", "These figures have") + ".")
  }
}

test "the accounts, a fall and the CSV follow the nation's figures" {
  tab = open_with([], figures: [
    (:reserve, :money(-2.55)), (:year(1, :fishing), :money(15.55)),
    (:year(2, :salaries), :money(26.50)),
  ])

  expect tab.texts(css(".share"))[..3] == ["17.0%", "12.8%", "12.6%"]
  expect ledger_line(tab, "Interest") == "0.20|0.00|0.00|0.00|0.00"
  expect ledger_line(tab, "Salaries of existing staff") == "24.00|24.00|26.50|24.00|24.00"
  expect closings(tab) == "1.25|3.10|5.20|10.10|15.30"

  apply_fall(tab, 33, "for two years")
  tab.type("Starting", "in 2029")
  expect tab.is_visible("$11.07m is lost by the end of 2032.")
  expect ledger_line(tab, "Fishing licenses") == "18.00|10.42|12.06|18.00|18.00"
  expect closings(tab) == "1.25|−2.03|−6.03|−1.61|3.47"
  _ = download_and_compare(tab)
}

const round_switch = "Round to $0.1m"

fn flip_rounding(tab: BrowserTab) {
  tab.click("Accounts")
  tab.click(round_switch)
}

fn in_2032(tab: BrowserTab, label: Str) -> Text? { (try ledger_line(tab, label)).cut_last('|').1 }

fn hire_three_teams_in_2032(tab: BrowserTab) {
  tab.click("Plan")
  pick(tab, "2032")
  tab.type("Hiring", "3")
}

test "the switch gives the accounts and their CSV to one decimal" {
  tab = open_with([(0, :fund(:hospital, 2.00))])
  flip_rounding(tab)
  expect ledger_line(tab, "Grant received: Hospital wing") == "4.0|4.0|0.0|0.0|0.0"
  expect ledger_line(tab, "Total income") == "44.0|44.3|40.6|40.9|41.2"
  expect ledger_line(tab, "Total spending") == "42.0|40.0|37.4|37.4|37.4"
  expect closings(tab) == "5.0|9.3|12.5|16.0|19.8"
  expect tab.texts(css(".sums dd"))[0] == "44.0 + 3.0 = 42.0 + 5.0 = 47.0"
  expect tab.count(css(".line-rounding, .note")) == 0
  expect tab.texts(css(".ledger thead th"))[0] == "$ millions, rounded to 0.1"
  expect download_and_compare(tab) == "$ millions, rounded to 0.1"
}

test "the switch outlasts a visit to Plan, which keeps two decimals" {
  tab = open_with([])
  flip_rounding(tab)
  hire_three_teams_in_2032(tab)
  expect tab.has_text(css(".lever.ink-staff"), "$0.27m")
  labels = ["Hiring", "Total spending", "Surplus or deficit", "Closing balance"]
  expect labels.filter_map(label => in_2032(tab, label)) == ["0.3", "36.3", "4.9", "25.7"]
  expect tab.is_checked(round_switch)

  flip_rounding(tab)
  expect labels.filter_map(label => in_2032(tab, label)) == ["0.27", "36.27", "4.93", "25.73"]
  expect download_and_compare(tab) == "$ millions"
}

test "a half rounds up, and the figure that was typed is kept in full" {
  tab = open_with([])
  flip_rounding(tab)
  enter_figure(tab, "Taxes, 2028", "17.25")
  expect ledger_line(tab, "Taxes and duties") == "17.3|17.3|17.6|17.9|18.2"
  expect ledger_line(tab, "Total income") == "40.3|40.3|40.6|40.9|41.2"
  expect closings(tab) == "7.3|11.6|16.2|21.1|26.3"

  enter_figure(tab, "Taxes, 2028", "17.24")
  expect ledger_line(tab, "Taxes and duties") == "17.2|17.3|17.6|17.9|18.2"
  expect closings(tab) == "7.2|11.5|16.1|21.0|26.2"
  tab.click("Figures")
  expect tab.value("Taxes, 2028") == "17.24"
}

test "a negative half rounds away from zero" {
  tab = open_with([], figures: [(:reserve, :money(-4.25))])
  flip_rounding(tab)
  expect ledger_line(tab, "Opening balance") == "−4.3|−0.6|3.7|8.3|13.2"
  expect ledger_line(tab, "Interest") == "0.3|0.0|0.0|0.0|0.0"
  expect ledger_line(tab, "Surplus or deficit") == "3.7|4.3|4.6|4.9|5.2"
  expect closings(tab) == "−0.6|3.7|8.3|13.2|18.4"
  expect tab.texts(css(".sums dd"))[0] == "40.0 − 4.3 = 36.3 − 0.6 = 35.7"
}

test "a rounded CSV names its fall after the rounding, and the stress test isn't rounded" {
  tab = open_with([])
  store_budgets(tab, [])
  flip_rounding(tab)
  apply_fall(tab, 33, "for one year")
  tab.type("Starting", "in 2029")
  expect ledger_line(tab, "Fishing licenses") == "18.0|12.1|18.0|18.0|18.0"
  expect ledger_line(tab, "Total income") == "40.0|34.4|40.6|40.9|41.2"
  expect ledger_line(tab, "Surplus or deficit") == "4.0|−1.6|4.6|4.9|5.2"
  expect closings(tab) == "7.0|5.4|10.0|14.9|20.1"
  expect download_and_compare(tab)
    == "$ millions, rounded to 0.1, with fishing income down 33% from 2029, for one year"
  tab.click("Stress test")
  expect table_rows(tab, ".verdicts")[0].contains("$20.06m")
}

test "the switch isn't saved or undone, and is off after a reload" {
  tab = open_with([])
  store_budgets(tab, [])
  flip_rounding(tab)
  hire_three_teams_in_2032(tab)
  save_as(tab, "Mine")
  flip_rounding(tab)
  flip_rounding(tab)
  tab.click("Undo")
  expect tab.is_checked(round_switch) and in_2032(tab, "Closing balance") == "26.0"

  tab.click("Stress test")
  tab.click("Open Mine")
  expect tab.count(css("dialog")) == 0
  expect in_2032(tab, "Closing balance") == "25.7"

  tab.reload()
  expect in_2032(tab, "Closing balance") == "25.73" and not tab.is_checked(round_switch)
}

test "rounded amounts that wouldn't add up get a line of rounding, which isn't red" {
  tab = open_with([], figures: [(:reserve, :money(3.05)), (:year(0, :taxes), :money(17.25))])
  flip_rounding(tab)

  // It's really 3.05 + 4.25 = 7.30.
  expect table_rows(tab, ".ledger")[15..] == [
    "Total spending|36.0|36.0|36.0|36.0|36.0",
    "Surplus or deficit|4.3|4.3|4.6|4.9|5.2",
    "Rounding in closing balance|−0.1|0.0|0.0|0.0|0.0",
    "Closing balance|7.3|11.6|16.2|21.1|26.3",
  ]
  expect tab.texts(css(".sums dd"))[..2]
    == ["40.3 + 3.1 − 0.1 of rounding = 36.0 + 7.3 = 43.3", "40.3 + 7.3 = 36.0 + 11.6 = 47.6"]
  expect tab.count(css(".ledger .danger")) == 0
  expect tab.has_text(css(".note"), "A line of rounding holds the difference")
  _ = download_and_compare(tab)

  flip_rounding(tab)
  expect tab.count(css(".line-rounding, .note")) == 0
}

test "a year's sum names its rounding only if that year needs some" {
  tab = open_tab("/")
  tab.click("Start afresh")
  tab.type("Hiring", "1")
  flip_rounding(tab)
  sums = tab.texts(css(".sums dd"))
  expect sums[4] == "41.2 + 20.4 + 0.1 of rounding = 36.1 + 25.6 = 61.7"
  expect sums.map(sum => sum.contains("rounding")) == [false, false, false, false, true]
}

test "a deficit and an overdraft that round to nothing are still shown" {
  tab = open_with([], figures: [
    (:reserve, :money(0)),
    (:year(0, :salaries), :money(each(28.01, 28.04))),
  ])
  flip_rounding(tab)
  expect ledger_line(tab, "Opening balance") == "0.0|−0.0|4.3|8.9|13.8"
  expect ledger_line(tab, "Surplus or deficit") == "−0.0|4.3|4.6|4.9|5.2"
  expect closings(tab) == "−0.0|4.3|8.9|13.8|19.0"
  expect tab.texts(css(".ledger .danger")) == ["−0.0", "−0.0", "−0.0"]
  expect tab.texts(css(".note")) == ["−0.0 is a deficit or an overdraft of less than $0.05m."]
  expect tab.texts(css(".sums dd"))[0] == "40.0 + 0.0 = 40.0 − 0.0 = 40.0"
  _ = download_and_compare(tab)
}

test "the switch changes no other screen, and nothing that's stored" {
  tab = open_with([(0, :hire(:health, 3))], figures: [(:reserve, :money(-4.25))])
  store_budgets(tab, [])
  save_as(tab, "Mine")
  screen = each("Plan", "Stress test", "Figures")
  tab.click(screen)
  before = (tab.texts(css("main")), stored_texts(tab))
  flip_rounding(tab)
  tab.click(screen)
  expect (tab.texts(css("main")), stored_texts(tab)) == before
  expect tab.is_disabled("Undo")
}

test "a phone shows the switch and all five rounded years" {
  set_time_limit(120s)
  tab = open_with([], figures: [
    (:reserve, :money(3.05)), (:year(0, :taxes), :money(17.25)), (:year(4, :fishing), :money(0)),
  ])
  tab.resize(360, 740)
  flip_rounding(tab)
  deficit = tab.bounding_box(css(".ledger .danger"))
  expect deficit.x + deficit.width < 348.0 and not tab.overflows_horizontally(css("html"))
}

test "at the ends of the ranges, the rounded accounts fit a phone and match their CSV" {
  set_time_limit(120s)
  tab = open_with_everything(if each(true, false) { bleakest_figures() } else { [] })
  tab.resize(360, 740)
  flip_rounding(tab)
  expect tab.count(css(".line-rounding")) > 0 and not tab.overflows_horizontally(css("html"))
  _ = download_and_compare(tab)
}
