import json
import test_tabs { css, open_tab }
import ../helpers { open_with, save_as, stored_names }
import ../rules/plan { plan_of }
import ../rules/shelf { Shelf }

with test_tabs

test "a budget needs a name, and Cancel saves nothing" {
  tab = open_with([])
  tab.click("Save budget")
  tab.type("Name", "  ")
  expect tab.is_disabled("Save")
  tab.type("Name", "Half done")
  tab.click("Cancel")
  expect tab.stored(:local, "budgets") is none
  tab.click("Save budget")
  expect tab.value("Name") == ""
}

test "a name that's taken warns, and then replaces just that budget" {
  tab = open_with([])
  tab.click("Save budget")
  tab.type("Name", " take EVERY gift ")
  expect tab.is_visible("A saved budget has this name, and will be replaced.")
  tab.click("Replace")
  expect stored_names(tab) == ["The ministers' draft", "take EVERY gift", "Earn first"]
}

test "what's saved is the plan on the desk, with its latest change" {
  tab = open_with([(2, :fund(:solar, 1.00))])
  tab.type("Hiring", "7")
  save_as(tab, "Mine")
  expect json.decode<Shelf>(tab.stored(:local, "budgets") else "").budgets[3].plan
    == plan_of([(2, :fund(:solar, 1.00)), (0, :hire(:health, 7))])
}

test "two tabs that are saving at once keep both budgets" {
  (first, second) = (open_tab("/"), open_tab("/"))
  first.click("Save budget")
  first.type("Name", "Mine")
  save_as(second, "Yours")
  first.click("Save")
  expect stored_names(first)[3..] == ["Yours", "Mine"]
  expect first.is_visible("Saved “Mine”. It's under Stress test.")
}

test "a save that fails isn't announced as done" {
  tab = open_with([])
  tab.set_storage_full(true)
  save_as(tab, "Mine")
  expect not tab.is_visible("Saved “Mine”. It's under Stress test.")
}

test "a budget that the browser refuses isn't listed as saved, and can be tried again" {
  tab = open_with([])
  tab.click("Stress test")
  tab.set_storage_full(true)
  save_as(tab, "Mine")
  expect tab.count(css("[aria-label='Open Mine']")) == 0
  expect tab.texts(css("dialog .danger"))
    == ["This budget wasn't saved. The browser's storage is full or turned off."]

  tab.set_storage_full(false)
  tab.click("Save")
  expect tab.count(css("[aria-label='Open Mine']")) == 1 and stored_names(tab)[3..] == ["Mine"]
}

test "trying a refused save again keeps what another tab has saved since" {
  (first, second) = (open_tab("/"), open_tab("/"))
  first.set_storage_full(true)
  save_as(first, "Mine")
  first.set_storage_full(false)
  save_as(second, "Yours")
  first.click("Save")
  expect stored_names(first)[3..] == ["Yours", "Mine"]
}
