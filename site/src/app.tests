import test_tabs { BrowserTab, css, open_tab }
import ./helpers {
  bleakest_figures, closings, desk_key, ledger_line, listed_names, open_with, open_with_everything,
  overdrawn_plan, pause, save_as, store_budgets, store_plan, stored_names, stored_plan,
}
import ./rules/examples { ministers_draft }
import ./rules/plan { plan_of }
import ./rules/shelf { Budget }

with test_tabs

test "a plan on the desk that breaks a rule isn't used" {
  tab = open_tab("/")
  tab.store(:local, desk_key, `{"hires":[[["health",0],4]]}`)
  tab.reload()
  expect tab.is_visible("Hire 20 nurses")
  for damaged in [`{"hires":[[["health",0],-4]]}`, `{"pledges":[[["solar",0],-1.00]]}`, "oops"] {
    tab.store(:local, desk_key, damaged)
    tab.reload()
    expect tab.is_visible("Hire 15 nurses")
  }
}

type Step = hire | save | delete

// Each step's number makes it differ from the others.
fn take_step(tab: BrowserTab, step: Step, number: Int) {
  match step {
    :hire => {
      tab.click("Plan")
      tab.type("Hiring", "{number}")
      tab.click("Stress test")
    }
    :save => save_as(tab, "Try {number}")
    :delete => {
      tab.click(css(".verdicts tbody tr:nth-child(2) .icon"))
      pause()
      tab.click("Delete")
    }
  }

  pause()
}

test "whichever writes the browser refuses, the page says so, and passes nothing off as kept" {
  set_time_limit(120s)
  plan = overdrawn_plan()
  tab = open_tab("/")
  store_plan(tab, plan)
  store_budgets(tab, [Budget { name: "A", plan }, Budget { name: "B", plan }])
  tab.click("Stress test")
  var teams = 0
  for number in 1..=2 {
    (step, is_refused) = (each(Step.all), each(true, false))
    tab.set_storage_full(is_refused)
    take_step(tab, step, number)
    if step == :hire { teams = number }
    if is_refused {
      expect tab.has_text(css("[role=alert], [aria-live]"), "storage is full or turned off")
    }

    for way_out in ["Cancel", "Dismiss"] {
      if tab.is_visible(way_out) { tab.click(way_out) }
      pause()
    }

    expect listed_names(tab)[1..] == stored_names(tab)
    kept = stored_plan(tab)
    expect tab.is_visible(css(".unkept")) == (kept.teams_hired(:health, 0) != teams)
  }
}

test "no step after a refused write erases what another tab has stored since" {
  set_time_limit(120s)
  tab = open_tab("/")
  budgets = [
    Budget { name: "A", plan: ministers_draft() },
    Budget { name: "Yours", plan: ministers_draft() },
  ]
  store_budgets(tab, budgets[..1])
  tab.click("Stress test")
  tab.set_storage_full(true)
  for step in Step.all {
    take_step(tab, step, 1)
    if tab.is_visible("Cancel") { tab.click("Cancel") }
    pause()
  }

  tab.set_storage_full(false)
  store_budgets(tab, budgets)
  store_plan(tab, plan_of([(4, :hire(:fisheries, 6))]))
  match each("hire", "save", "delete", "Undo", "Drop Hospital wing") {
    name if Step.from_name(name) is some(step) => take_step(tab, step, 2)
    button => {
      tab.click("Plan")
      tab.click(button)
    }
  }

  expect stored_names(tab).has("Yours")
  expect stored_plan(tab).teams_hired(:fisheries, 4) == 6
}

// The island's tips only repeat the year's controls, the table of choices and the accounts.
test "on every screen, the focus can reach whatever has a tooltip, or its group" {
  tab = open_tab("/")
  tab.click(each(Screen.all).label)
  expect tab.count(css("[data-tip]")) > 0
  expect tab.count(
    css("[data-tip]:not(button, [tabindex='0'], [data-tip][tabindex='0'] > *, .postcard *)")
  ) == 0
}

test "every screen fits a phone, even with the longest name" {
  set_time_limit(120s)
  tab = open_tab("/")
  tab.resize(360, 740)
  save_as(tab, "W".repeat(40))
  for screen in Screen.all {
    tab.click(screen.label)
    expect not tab.overflows_horizontally(css("html"))
  }
}

test "a phone shows all five years of the accounts, so a late deficit isn't out of sight" {
  set_time_limit(120s)
  tab = open_tab("/")
  tab.resize(390, 800)
  tab.click("Accounts")
  deficit = tab.bounding_box(css(".ledger .danger"))
  expect deficit.x + deficit.width < 378.0
}

test "a small laptop shows every column of the verdicts, and the buttons after them" {
  set_time_limit(120s)
  tab = open_tab("/")
  tab.resize(1024, 768)
  tab.click("Stress test")
  button = tab.bounding_box("Delete Earn first")
  expect button.x + button.width < 1000.0
}

test "the bleakest figures still add up" {
  tab = open_with([], figures: bleakest_figures())
  expect tab.texts(css(".share-list li"))[0] == "2028 −20799600.0%"
  expect ledger_line(tab, "Interest")?.starts_with("79.99|") == true
  expect closings(tab) == "−3082.95|−5332.55|−7762.12|−10386.05|−13219.90"
}

test "at the ends of the ranges, every screen draws and fits, and no axis is cut off" {
  set_time_limit(180s)
  tab = match each("bleak", "bleak and busy", "rich and busy") {
    "bleak" => open_with([], figures: bleakest_figures())
    "bleak and busy" => open_with_everything(bleakest_figures())
    else => open_with_everything([])
  }

  tab.resize(360, 740)
  for (screen, chart) in [("Plan", ".share-chart svg"), ("Stress test", ".narrow-only .plot")] {
    tab.click(screen)
    lowest_label = tab.bounding_box(css("{chart} .gridline:nth-of-type(1) text"))
    expect lowest_label.x >= tab.bounding_box(css(chart)).x
  }

  for screen in Screen.all {
    tab.click(screen.label)
    expect tab.count(css(".panel")) >= 3 and not tab.overflows_horizontally(css("html"))
  }
}

test "random use never breaks the page" {
  set_time_limit(5m)
  tab = open_tab("/")
  tab.click(each("Plan", "Stress test", "Figures"))
  tab.run_random_steps(80)
}
