import test_tabs { BrowserTab, open_tab }
import ../helpers { open_with, pick, save_as, store_budgets }

with test_tabs

test "Cancel keeps the plan, and a saved plan that's been changed is asked about too" {
  tab = open_with([(0, :hire(:health, 9))])
  save_as(tab, "Mine")
  tab.type("Hiring", "8")
  tab.click("Stress test")
  tab.click(each("Start afresh", "Open Mine"))
  expect tab.is_visible("Discard the plan on your desk?")
  tab.click("Cancel")
  tab.click("Plan")
  expect tab.value("Hiring") == "8"
}

test "there's no question when the desk is empty, or its plan is saved" {
  tab = open_tab("/")
  tab.click("Start afresh")
  expect tab.value("Hiring") == "0"
  tab.click("Stress test")
  tab.click("Open The ministers' draft")
  expect tab.value("Hiring") == "3"
}

fn expect_both_to_ask(tab: BrowserTab) {
  before = tab.stored(:local, "draft")
  tab.click("Stress test")
  for button in ["Start afresh", "Open Earn first"] {
    tab.click(button)
    expect tab.is_visible("Discard the plan on your desk?")
    tab.click("Cancel")
    expect tab.stored(:local, "draft") == before
  }
}

test "a plan with no hires is still work" {
  expect_both_to_ask(open_with([(0, :fund(:solar, 2.40))]))
}

test "a plan that only skips upkeep is still work" {
  expect_both_to_ask(open_with([(1, :maintain(:transport, 60))]))
}

test "a plan isn't saved just because a budget has the same hires" {
  tab = open_with([])
  tab.click("Stress test")
  tab.click("Open Earn first")
  pick(tab, "2032")
  pick(tab, "Transport")
  tab.click("Fund in full: Seawall")
  expect_both_to_ask(tab)
}

test "a plan isn't saved just because a budget has the same balances" {
  // Both plans add 0.09 to 2032's spending.
  tab = open_with([(4, :hire(:health, 1))])
  save_as(tab, "Mine")
  pick(tab, "2032")
  tab.type("Hiring", "0")
  pick(tab, "Fisheries")
  tab.type("Upkeep", "90")
  tab.type("Hiring", "1")
  expect_both_to_ask(tab)
}

test "a yes to discarding one plan doesn't discard what another tab has put on the desk since" {
  first = open_with([(0, :hire(:health, 1))])
  first.click("Start afresh")
  second = open_tab("/")
  second.type("Hiring", "9")
  first.click("Discard")
  expect second.value("Hiring") == "9"
  expect first.is_visible("The plan on your desk has changed meanwhile, so nothing was discarded.")
}
