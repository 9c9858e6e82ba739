import json
import test_tabs { BrowserTab, css, open_tab }
import ../helpers { budgets_key, desk_key, listed_names, save_as }
import ../rules/plan { plan_of }

with test_tabs

fn open_stress_test(stored: Str) -> BrowserTab {
  tab = open_tab("/")
  tab.store(:local, budgets_key, stored)
  tab.reload()
  tab.click("Stress test")
  tab
}

test "what can't be read is reported until it's deleted, and deleting asks first" {
  tab = open_stress_test(`{"budgets":[{"name":"Bad"},{"name":"Sound","plan":{}},7]}`)
  save_as(tab, "New")
  tab.click("Delete what can't be read")
  tab.click("Cancel")
  expect tab.texts(css(".damage p")) == [
    "A budget saved as “Bad” can't be read, so it isn't tested here.",
    "Some of what was saved can't be read, so budgets may be missing here.",
  ]

  tab.click("Delete what can't be read")
  tab.click("Delete")
  tab.reload()
  tab.click("Stress test")
  expect tab.count(css(".damage")) == 0 and listed_names(tab) == ["On your desk", "Sound", "New"]
}

test "if nothing can be read, the page says so, and the examples don't come back" {
  tab = open_stress_test(each("oops", "", "[]"))
  expect tab.count(css(".damage")) == 1 and listed_names(tab) == ["On your desk"]
  save_as(tab, "New")
  expect tab.count(css(".damage")) == 1 and listed_names(tab) == ["On your desk", "New"]
}

test "deleting spares whatever another tab stores while the question is open" {
  tab = open_stress_test(`{"budgets":[{"name":"Bad"}]}`)
  tab.click("Delete what can't be read")
  tab.store(
    :local,
    budgets_key,
    `{"budgets":[{"name":"Yours","plan":{}},{"name":"Bad"},{"name":"Late"}]}`,
  )
  tab.click("Delete")
  expect tab.texts(css(".damage p"))
    == ["A budget saved as “Late” can't be read, so it isn't tested here."]
  expect listed_names(tab) == ["On your desk", "Yours"]
}

test "a plan on the desk that can't be read is reported until there's a new one" {
  tab = open_tab("/")
  expect tab.count(css(".damage")) == 0
  tab.store(:local, desk_key, "oops")
  tab.reload()
  expect tab.texts(css(".damage"))
    == ["The plan that was on your desk can't be read, so the ministers' draft is there instead."]
  tab.type("Hiring", "1")
  expect tab.count(css(".damage")) == 0 and tab.stored(:local, "draft.unread") == "oops"
}

test "a garbled word or an impossible year is reported, and doesn't just drop choices" {
  damaged = each(`{"hirez":[[["health",0],9]]}`, `{"hires":[[["health",7],9]]}`)
  tab = open_stress_test(`{"budgets":[{"name":"Mine","plan":` + damaged + "}]}")
  expect listed_names(tab) == ["On your desk"]
  save_as(tab, "New")
  expect (tab.stored(:local, budgets_key) else "").contains(damaged)

  tab.store(:local, desk_key, damaged)
  expect tab.texts(css(".damage[role=alert], .damage p")) == [
    "The plan that was on your desk can't be read, so the ministers' draft is there instead.",
    "A budget saved as “Mine” can't be read, so it isn't tested here.",
  ]
}

test "figures on the desk that break their rules are reported as damage" {
  tab = open_tab("/")
  sound = json.encode(plan_of([], figures: [(:reserve, :money(4.44))]))
  tab.store(:local, desk_key, sound.replace("4.44", each("4444", "4.444")))
  tab.reload()
  tab.click("Figures")
  expect tab.value("Opening reserve") == "3.00"
  expect tab.texts(css(".damage"))
    == ["The plan that was on your desk can't be read, so the ministers' draft is there instead."]
}
