import test_tabs { open_tab }
import ../helpers { open_with, save_as }

with test_tabs

test "Cancel keeps the plan, and a saved plan that's been changed is asked about too" {
  tab = open_with([(0, :hire(:health, 9))])
  save_as(tab, "Mine")
  tab.type("Hiring", "8")
  tab.click("Stress test")
  tab.click(each("Start afresh", "Open Mine"))
  expect tab.is_visible("Discard the plan on your desk?")
  tab.click("Cancel")
  tab.click("Plan")
  expect tab.value("Hiring") == "8"
}

test "there's no question when the desk is empty, or its plan is saved" {
  tab = open_tab("/")
  tab.click("Start afresh")
  expect tab.value("Hiring") == "0"
  tab.click("Stress test")
  tab.click("Open The ministers' draft")
  expect tab.value("Hiring") == "3"
}
