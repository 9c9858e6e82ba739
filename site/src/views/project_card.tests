import test_tabs { BrowserTab, css }
import ../helpers { ledger_line, open_with, pick, table_rows }

with test_tabs

fn standing(tab: BrowserTab, project: Project) -> Text {
  tab.texts(css("[data-project={project.name}] :is(.badge, .progress span)")).join(": ")
}

test "a card gives the project's terms" {
  tab = open_with([])
  pick(tab, "Fisheries")
  expect tab.texts(css("[data-project=wharf] dd"))
    == ["$3.00m", "$5.00m", "$0.40m", "$0.20m", "$1.30m"]
  expect tab.texts(css("[data-project=market] dd"))
    == ["$1.20m", "None", "$0.10m", "$0.10m", "$0.30m"]
  expect standing(tab, :wharf) == "Proposed: Takes 2 years to build."
  tab.type("Payment for Fish market", "20")
  expect standing(tab, :market) == "Part funded: $1.00m short, so work can't start."
}

test "a match can be paid over two years" {
  tab = open_with([])
  tab.type("Payment for Hospital wing", "150")
  expect standing(tab, :hospital) == "Part funded: $0.50m short, so the donor pays nothing."

  pick(tab, "2029")
  tab.click("Fund in full: Hospital wing")
  expect tab.is_visible("Pay $0.50m in 2029") and tab.is_disabled("Fund in full: Hospital wing")
  expect standing(tab, :hospital) == "Being built: Opens in 2031, and the bills begin."

  pick(tab, "2028")
  expect tab.value("Payment for Hospital wing") == "150"
  expect standing(tab, :hospital) == "Part funded: Work starts in 2029. Opens in 2031."
  pick(tab, "2030")
  expect tab.is_visible("$7.60m is free in 2030")
    and not tab.is_visible("Payment for Hospital wing")
  pick(tab, "2031")
  expect tab.is_visible("$6.70m is free in 2031")
  expect standing(tab, :hospital) == "Open: Open from 2031."
}

test "a payment lands in the year that's shown, and Fund in full tops it up" {
  tab = open_with([(0, :fund(:hospital, 0.50))])
  pick(tab, "2030")
  expect tab.attribute("Payment for Hospital wing", "max") == "150"
  tab.type("Payment for Hospital wing", "40")
  expect tab.is_visible("Pay $0.40m in 2030")
  tab.click("Fund in full: Hospital wing")
  expect table_rows(tab, ".trails")[0] == "Hospital wing|0.50||1.50||1.40|1.40 a year"
}

test "a later payment shrinks when an earlier one is raised, and comes back when it's lowered" {
  tab = open_with([(0, :fund(:hospital, 0.50)), (1, :fund(:hospital, 1.50))])
  for (early, later) in [("120", "$0.80m"), ("50", "$1.50m"), ("20", "$1.50m")] {
    pick(tab, "2028")
    tab.type("Payment for Hospital wing", early)
    pick(tab, "2029")
    expect tab.is_visible("Pay {later} in 2029")
  }

  expect standing(tab, :hospital) == "Part funded: $0.30m short, so the donor pays nothing."
}

test "dropping a project takes back every year's payment, and no other project's" {
  tab = open_with([
    (0, :fund(:hospital, 1.00)), (1, :fund(:hospital, 1.00)), (0, :fund(:clinic, 0.90)),
  ])
  tab.click("Drop Hospital wing")
  expect standing(tab, :hospital) == "Proposed: Takes 2 years to build."
  expect not tab.is_visible("Drop Hospital wing")
  expect standing(tab, :clinic) == "Being built: Opens in 2029, and the bills begin."
}

test "a project can be dropped from a year before it's paid for, and Undo brings it back" {
  tab = open_with([(4, :fund(:hospital, 2.00))])
  tab.click("Drop Hospital wing")
  expect standing(tab, :hospital) == "Proposed: Takes 2 years to build."
  tab.click("Undo")
  expect standing(tab, :hospital) == "Proposed: Work starts in 2032. Opens in 2034."
}

test "a card gives the typed terms, and the slider can pay any local cost exactly" {
  set_time_limit(120s)
  tab = open_with([], figures: [
    (:project(:hospital, :local_cost), :money(99.99)),
    (:project(:hospital, :grant), :money(0.07)),
    (:project(:hospital, :running_cost), :money(1.11)),
    (:project(:hospital, :upkeep), :money(2.22)),
    (:project(:hospital, :earnings), :money(3.33)),
    (:project(:hospital, :build_years), :years(4)),
  ])

  expect tab.texts(css("[data-project=hospital] dd"))
    == ["$99.99m", "$0.07m", "$1.11m", "$2.22m", "$3.33m"]
  expect standing(tab, :hospital) == "Proposed: Takes 4 years to build."
  tab.press_in("Payment for Hospital wing", "end")
  expect tab.is_visible("Pay $99.99m in 2028")
  expect standing(tab, :hospital) == "Being built: Opens in 2032, and the bills begin."
  expect table_rows(tab, ".trails")[0] == "Hospital wing|99.99|||||0.00 a year"
  expect ledger_line(tab, "Grant received: Hospital wing") == "0.01|0.01|0.01|0.04|0.00"
}

test "the slider stands on a payment that lies between its usual steps" {
  set_time_limit(120s)
  tab = open_with([(0, :fund(:hospital, 0.35))])
  expect tab.value("Payment for Hospital wing") == "35"
  expect tab.attribute("Payment for Hospital wing", "step") == "1"
  expect tab.attribute("Payment for Outer island clinic", "step") == "10"
  tab.press_in("Payment for Hospital wing", "end")
  tab.click("Undo")
  expect tab.value("Payment for Hospital wing") == "35"
}
