import json
import test_tabs { BrowserTab, css, open_tab }
import ../helpers {
  desk_key, enter_figure, open_with, pick, save_as, store_budgets, store_plan, stored_plan,
}
import ../rules/plan { Plan, plan_of }
import ../rules/shelf { Budget }

with test_tabs

test "Cancel keeps the plan, and one that's been changed since it was saved is asked about too" {
  tab = open_with([(0, :hire(:health, 9))])
  save_as(tab, "Mine")
  tab.type("Hiring", "8")
  tab.click("Stress test")
  tab.click(each("Start afresh", "Open Mine"))
  expect tab.is_visible("Discard the plan on your desk?")
  tab.click("Cancel")
  tab.click("Plan")
  expect tab.value("Hiring") == "8"
}

test "there's no question when the desk is empty, or its plan is saved" {
  tab = open_tab("/")
  tab.click("Start afresh")
  expect tab.value("Hiring") == "0"
  tab.click("Stress test")
  tab.click("Open The ministers' draft")
  expect tab.value("Hiring") == "3"
}

fn expect_both_to_ask(tab: BrowserTab) {
  before = tab.stored(:local, desk_key)
  tab.click("Stress test")
  for button in ["Start afresh", "Open Earn first"] {
    tab.click(button)
    expect tab.is_visible("Discard the plan on your desk?")
    tab.click("Cancel")
    expect tab.stored(:local, desk_key) == before
  }
}

test "a plan with no hires is still work" {
  expect_both_to_ask(open_with([(0, :fund(:solar, 2.40))]))
}

test "a plan that only skips upkeep is still work" {
  expect_both_to_ask(open_with([(1, :maintain(:transport, 60))]))
}

test "a plan isn't saved just because a budget has the same hires" {
  tab = open_with([])
  tab.click("Stress test")
  tab.click("Open Earn first")
  pick(tab, "2032")
  pick(tab, "Transport")
  tab.click("Fund in full: Seawall")
  expect_both_to_ask(tab)
}

test "a plan isn't saved just because a budget has the same balances" {
  // Both plans add 0.09 to 2032's spending.
  tab = open_with([(4, :hire(:health, 1))])
  save_as(tab, "Mine")
  pick(tab, "2032")
  tab.type("Hiring", "0")
  pick(tab, "Fisheries")
  tab.type("Upkeep", "90")
  tab.type("Hiring", "1")
  expect_both_to_ask(tab)
}

test "a yes to discarding one plan doesn't discard what another tab has put on the desk since" {
  first = open_with([(0, :hire(:health, 1))])
  first.click("Start afresh")
  second = open_tab("/")
  second.type("Hiring", "9")
  first.click("Discard")
  expect second.value("Hiring") == "9"
  expect first.is_visible("The plan on your desk has changed meanwhile, so nothing was discarded.")
}

type Meddling = new_plan_before | new_plan_while_asked | saved_copy_deleted

// A tab that's been frozen doesn't hear what the others store.
test "whatever another tab does, heard or not, unsaved work goes only after a yes that's about it" {
  set_time_limit(120s)
  (mine, theirs) = (plan_of([(0, :hire(:health, 1))]), plan_of([(4, :fund(:seawall, 1.60))]))
  (meddling, is_heard) = (each(Meddling.all), each(true, false))
  button = each("Start afresh", "Open Empty")
  empty = Budget { name: "Empty", plan: Plan() }
  tab = open_with([(0, :hire(:health, 1))])
  store_budgets(tab, [empty])
  if meddling != :new_plan_while_asked {
    store_budgets(tab, [empty, Budget { name: "Mine", plan: mine }])
  }

  tab.click("Stress test")
  match meddling {
    :new_plan_before => store_plan(tab, theirs, is_heard: is_heard)
    :new_plan_while_asked => {
      tab.click(button)
      store_plan(tab, theirs, is_heard: is_heard)
      tab.click("Discard")
    }
    :saved_copy_deleted => store_budgets(tab, [empty], is_heard: is_heard)
  }

  tab.click(button)
  at_stake = if meddling == :saved_copy_deleted { mine } else { theirs }
  expect tab.stored(:local, desk_key) == json.encode(at_stake)
  tab.click("Discard")
  expect tab.stored(:local, desk_key) == json.encode(Plan())
}

test "a plan that the browser refused to store is asked about, and Cancel keeps it" {
  tab = open_with([])
  tab.set_storage_full(true)
  tab.type("Hiring", "3")
  tab.set_storage_full(false)
  is_stored_elsewhere = each(false, true)
  if is_stored_elsewhere { store_plan(tab, plan_of([(0, :hire(:health, 9))])) }

  tab.click("Start afresh")
  tab.click("Cancel")
  expect tab.value("Hiring") == "3"
  tab.click("Start afresh")
  tab.click("Discard")

  // The yes was to losing this tab's plan, so the other tab's is spared.
  expect tab.value("Hiring") == if is_stored_elsewhere { "9" } else { "0" }
}

test "figures belong to a budget, and changed ones go only after a yes or once they're saved" {
  set_time_limit(120s)
  tab = open_with([])
  enter_figure(tab, "Opening reserve", "4.00")
  for (screen, button, question) in [
    ("Stress test", "Open Earn first", "Discard the plan on your desk?"),
    ("Figures", "Restore the originals", "Discard the figures that you've changed?"),
  ] {
    tab.click(screen)
    tab.click(button)
    expect tab.is_visible(question)
    tab.click("Cancel")
  }

  expect tab.value("Opening reserve") == "4.00"
  save_as(tab, "Mine")
  tab.click("Restore the originals")
  expect tab.value("Opening reserve") == "3.00" and tab.is_disabled("Restore the originals")
  tab.click("Undo")
  expect tab.value("Opening reserve") == "4.00"

  tab.click("Plan")
  tab.type("Hiring", "1")
  tab.click("Start afresh")
  tab.click("Discard")
  expect stored_plan(tab) == plan_of([], figures: [(:reserve, :money(4.00))])
  expect tab.is_disabled("Start afresh")

  for (name, reserve) in [("Earn first", "3.00"), ("Mine", "4.00")] {
    tab.click("Stress test")
    tab.click("Open {name}")
    tab.click("Figures")
    expect tab.value("Opening reserve") == reserve
  }
}

test "Restore the originals resets every figure in one step, and leaves the choices" {
  tab = open_with([(0, :hire(:health, 1))], figures: [
    (:year(5, :trust_fund), :money(0)),
    (:project(:market, :build_years), :years(2)),
  ])

  before = stored_plan(tab)
  tab.click("Figures")
  tab.click("Restore the originals")
  tab.click("Discard")
  expect stored_plan(tab) == plan_of([(0, :hire(:health, 1))])
  tab.click("Undo")
  expect stored_plan(tab) == before and tab.is_disabled("Undo")
}

test "a plan isn't saved just because a budget has its choices, and another has its figures" {
  tab = open_with([(0, :hire(:health, 1))], figures: [(:reserve, :money(4.00))])
  store_budgets(tab, [
    Budget { name: "Earn first", plan: plan_of([(0, :hire(:health, 1))]) },
    Budget { name: "Figures only", plan: plan_of([], figures: [(:reserve, :money(4.00))]) },
  ])

  expect_both_to_ask(tab)
}

test "Open doesn't ask if the budget has the desk's choices and all of its changed figures" {
  tab = open_with([(0, :hire(:health, 1))], figures: [(:reserve, :money(4.00))])
  plan = plan_of([(0, :hire(:health, 1))], figures: [
    (:reserve, :money(4.00)), (:year(0, :taxes), :money(20)),
  ])
  store_budgets(tab, [Budget { name: "More", plan }])
  tab.click("Stress test")
  tab.click("Open More")
  expect tab.count(css("dialog[open]")) == 0 and stored_plan(tab) == plan
}

test "a yes doesn't discard a figure that another tab has typed since, heard or not" {
  tab = open_with([], figures: [(:reserve, :money(4.00))])
  tab.click("Figures")
  tab.click("Restore the originals")
  theirs = plan_of([], figures: [(:reserve, :money(5.00))])
  store_plan(tab, theirs, is_heard: each(true, false))
  tab.click("Discard")
  expect stored_plan(tab) == theirs
  expect tab.is_visible("The plan on your desk has changed meanwhile, so nothing was discarded.")
}
