import test_tabs { css, open_tab }
import ../helpers {
  budgets_key, enter_name, listed_names, open_with, press_all, save_as, store_budgets,
  stored_budgets, stored_names,
}
import ../rules/examples { first_shelf }
import ../rules/plan { Plan, plan_of }

with test_tabs

test "a budget needs a name, and Cancel saves nothing" {
  tab = open_with([])
  tab.click("Save budget")
  tab.type("Name", "  ")
  expect tab.is_disabled("Save")
  tab.type("Name", "Half done")
  tab.click("Cancel")
  expect tab.stored(:local, budgets_key) is none
  tab.click("Save budget")
  expect tab.value("Name") == ""
}

test "a name that's taken warns, asks, and then replaces just that budget" {
  tab = open_with([])
  tab.click("Save budget")
  tab.type("Name", " take EVERY gift ")
  expect tab.is_visible("A saved budget has this name, and will be replaced.")
  tab.click("Replace")
  expect tab.is_visible("Replace “Take every gift”?")
  tab.click("Replace")
  expect stored_names(tab) == ["The ministers' draft", "take EVERY gift", "Earn first"]
}

test "Enter asks before replacing, and declining keeps the budget and the typed name" {
  tab = open_with([(0, :hire(:health, 1))])
  enter_name(tab, "earn first")
  expect tab.is_visible("Replace “Earn first”?")
  match each("click", "escape", "enter") {
    "click" => tab.click("Cancel")
    key => tab.press(key)
  }

  expect not tab.is_visible("Replace “Earn first”?")
  expect tab.stored(:local, budgets_key) is none and tab.value("Name") == "earn first"

  tab.press_in("Name", "enter")
  tab.click("Replace")
  mine = Budget { name: "earn first", plan: plan_of([(0, :hire(:health, 1))]) }
  expect stored_budgets(tab) == first_shelf().budgets[..2] + [mine]
  expect tab.count(css("dialog[open]")) == 0
}

test "Ctrl+Z takes back the name's typing, but not from behind the question" {
  set_time_limit(120s)
  tab = open_with([])
  tab.click("Save budget")
  press_all(tab, "e a r n space f i r s t enter ctrl+z")
  tab.click("Cancel")
  expect tab.value("Name") == "earn first"
  tab.press_in("Name", "ctrl+z")
  expect tab.value("Name") == ""
}

test "a yes spares what a second tab saves under that name while the question is up" {
  first = open_with([(0, :hire(:health, 1))])
  enter_name(first, "earn first")
  second = open_tab("/")
  second.type("Hiring", "2")
  enter_name(second, "Earn first")
  second.click("Replace")
  first.click("Replace")
  theirs = Budget { name: "Earn first", plan: plan_of([(0, :hire(:health, 2))]) }
  expect stored_budgets(first) == first_shelf().budgets[..2] + [theirs]
  expect first.is_visible("“Earn first” has changed in another tab, so nothing was replaced.")
}

test "whatever another tab does to the list, heard or not, a yes costs only the budget it was for" {
  set_time_limit(120s)
  tab = open_with([(0, :hire(:health, 1))])
  mine = Budget { name: "a", plan: plan_of([(0, :hire(:health, 1))]) }
  asked = Budget { name: "A", plan: Plan() }
  changed = Budget { name: "A", plan: plan_of([(4, :fund(:seawall, 1.60))]) }
  other = Budget { name: "B", plan: Plan() }
  store_budgets(tab, [asked])
  enter_name(tab, "a")

  outcomes: List<(List<Budget>, List<Budget>)> = [
    ([other, asked], [other, mine]),
    ([asked, changed], [mine, changed]),
    ([changed, asked], [changed, asked]),
    ([changed], [changed]),
    ([other], [other]),
  ]
  (theirs, expected) = each(outcomes)
  store_budgets(tab, theirs, is_heard: each(true, false))
  tab.click("Replace")
  expect stored_budgets(tab) == expected
  expect tab.is_visible("“A” has changed in another tab, so nothing was replaced.")
    == (expected == theirs)
}

test "a name that was taken without this tab hearing of it isn't replaced unasked" {
  tab = open_with([(0, :hire(:health, 1))])
  theirs = [Budget { name: "Mine", plan: Plan() }]
  store_budgets(tab, theirs, is_heard: false)
  enter_name(tab, "Mine")
  expect stored_budgets(tab) == theirs
  expect tab.is_visible("“Mine” has changed in another tab, so nothing was replaced.")
  tab.press_in("Name", "enter")
  expect tab.is_visible("Replace “Mine”?")
}

test "a replacement that the browser refuses keeps the old budget, and says so" {
  tab = open_with([])
  store_budgets(tab, first_shelf().budgets)
  enter_name(tab, "Earn first")
  tab.set_storage_full(true)
  tab.click("Replace")
  expect stored_budgets(tab) == first_shelf().budgets
  expect tab.is_visible("This budget wasn't saved. The browser's storage is full or turned off.")
}

test "what's saved is the plan on the desk, with its latest change" {
  tab = open_with([(2, :fund(:solar, 1.00))])
  tab.type("Hiring", "7")
  save_as(tab, "Mine")
  expect stored_budgets(tab)[3].plan == plan_of([(2, :fund(:solar, 1.00)), (0, :hire(:health, 7))])
}

test "two tabs that are saving at once keep both budgets" {
  (first, second) = (open_tab("/"), open_tab("/"))
  first.click("Save budget")
  first.type("Name", "Mine")
  save_as(second, "Yours")
  first.click("Save")
  expect stored_names(first)[3..] == ["Yours", "Mine"]
  expect first.is_visible("Saved “Mine”. It's under Stress test.")
}

test "a save that fails isn't announced as done" {
  tab = open_with([])
  tab.set_storage_full(true)
  save_as(tab, "Mine")
  expect not tab.is_visible("Saved “Mine”. It's under Stress test.")
}

test "a budget that the browser refuses isn't listed as saved, and can be tried again" {
  tab = open_with([])
  tab.click("Stress test")
  tab.set_storage_full(true)
  save_as(tab, "Mine")
  expect tab.count(css("[aria-label='Open Mine']")) == 0
  expect tab.texts(css("dialog .danger"))
    == ["This budget wasn't saved. The browser's storage is full or turned off."]

  tab.set_storage_full(false)
  tab.click("Save")
  expect tab.count(css("[aria-label='Open Mine']")) == 1 and stored_names(tab)[3..] == ["Mine"]
}

test "trying a refused save again keeps what another tab has saved since" {
  (first, second) = (open_tab("/"), open_tab("/"))
  first.set_storage_full(true)
  save_as(first, "Mine")
  first.set_storage_full(false)
  save_as(second, "Yours")
  first.click("Save")
  expect stored_names(first)[3..] == ["Yours", "Mine"]
}

test "the desk's own name is refused, by the button or by Enter, and the dialog says why" {
  tab = open_with([])
  enter_name(tab, " on YOUR desk ")
  expect tab.stored(:local, budgets_key) is none
  expect tab.is_disabled("Save")
  expect tab.texts(css("dialog [role=status]"))
    == ["“On your desk” is the stress test's name for the plan you're working on. Choose another."]

  tab.type("Name", "On your desk 2")
  tab.click("Save")
  expect stored_names(tab)[3..] == ["On your desk 2"]
}

test "a budget that already has the desk's name can be opened and deleted, but not saved over" {
  tab = open_with([])
  earlier = Budget { name: "On your desk", plan: plan_of([(0, :hire(:health, 7))]) }
  store_budgets(tab, [earlier])
  enter_name(tab, "On your desk")
  expect tab.is_disabled("Save") and stored_budgets(tab) == [earlier]
  tab.click("Cancel")
  tab.click("Stress test")
  tab.click("Open On your desk")
  expect tab.value("Hiring") == "7"
  tab.click("Stress test")
  tab.click("Delete On your desk")
  tab.click("Delete")
  expect stored_budgets(tab).is_empty()
}

test "a run of spaces inside a name counts as one" {
  set_time_limit(120s)
  tab = open_tab("/")
  save_as(tab, "Plan A")
  before = stored_budgets(tab)
  enter_name(tab, "plan  a")
  expect tab.is_visible("Replace “Plan A”?")
  tab.click("Cancel")
  expect stored_budgets(tab) == before and tab.value("Name") == "plan  a"

  tab.type("Name", "On  your desk")
  tab.press_in("Name", "enter")
  expect tab.is_disabled("Save") and stored_budgets(tab) == before
  expect tab.texts(css("dialog [role=status]"))
    == ["“On your desk” is the stress test's name for the plan you're working on. Choose another."]

  tab.type("Name", "PlanA")
  tab.click("Save")
  expect stored_names(tab)[3..] == ["Plan A", "PlanA"]
}

test "budgets whose names already read the same all stay, and each can be opened and deleted" {
  set_time_limit(120s)
  tab = open_with([])
  names = ["Plan A", "Plan  A", "On  your desk"]
  budgets =
    List.filled_by(3, i => Budget { name: names[i], plan: plan_of([(0, :hire(:health, i + 1))]) })
  store_budgets(tab, budgets)
  tab.click("Stress test")
  expect listed_names(tab)[1..] == ["Plan A", "Plan A", "On your desk"]
  chosen = each(0..3)
  tab.click(css(`[aria-label="Open ` + names[chosen] + `"]`))
  expect tab.value("Hiring") == "{chosen + 1}"
  tab.click("Stress test")
  tab.click(css(`[aria-label="Delete ` + names[chosen] + `"]`))
  tab.click("Delete")
  expect stored_budgets(tab) == budgets[..chosen] + budgets[chosen + 1..]
}
