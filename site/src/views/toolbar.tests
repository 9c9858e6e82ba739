import test_tabs { BrowserTab, open_tab }
import ../helpers { open_with, store_plan, stored_plan }
import ../rules/plan { plan_of }

with test_tabs

test "each change can be undone and redone, by button or by key" {
  tab = open_with([])
  expect tab.is_disabled("Undo") and tab.is_disabled("Start afresh")
  tab.type("Hiring", "2")
  tab.click("Fund in full: Hospital wing")
  tab.click("Start afresh")
  tab.click("Discard")
  expect tab.is_visible("Hire no nurses")
  tab.click("Undo")
  expect tab.is_visible("Hire 10 nurses") and tab.is_visible("Pay $2.00m in 2028")
  tab.press_in("Hiring", "ctrl+z")
  expect tab.is_visible("Hire 10 nurses") and not tab.is_visible("Pay $2.00m in 2028")
  tab.click("Undo")
  expect tab.value("Hiring") == "0" and tab.is_disabled("Undo")
  tab.press("ctrl+shift+z")
  tab.click("Redo")
  expect tab.value("Hiring") == "2" and tab.is_visible("Pay $2.00m in 2028")
}

// Presses on a slider and moves through these fractions of its width, without letting go.
fn drag_through(tab: BrowserTab, slider: Str, fractions: [F64]) {
  box = tab.bounding_box(slider)
  for i, fraction in fractions {
    tab.point_at(slider, box.width * fraction, box.height / 2.0)
    if i == 0 { tab.pointer_down() }
  }
}

test "a whole drag is one step, and one that ends where it began is none" {
  set_time_limit(120s)
  tab = open_with([])
  drag_through(tab, "Hiring", [0.01, 0.5, 0.01])
  tab.pointer_up()
  expect tab.is_disabled("Undo")
  drag_through(tab, "Hiring", [0.01, 0.2, 0.8, 0.3])
  tab.pointer_up()

  // This drag is interrupted by the Undo.
  drag_through(tab, "Upkeep", [0.99, 0.7, 0.5])
  expect tab.value("Upkeep") == "50"
  tab.press("ctrl+z")
  tab.pointer_up()
  expect tab.value("Hiring") == "3" and tab.value("Upkeep") == "100"
  tab.click("Undo")
  expect tab.value("Hiring") == "0" and tab.is_disabled("Undo")
}

test "Undo can't erase another tab's work" {
  first = open_with([])
  first.type("Hiring", "2")
  second = open_tab("/")
  second.type("Hiring", "5")
  expect first.is_visible("Hire 25 nurses") and first.is_disabled("Undo")
}

test "no step on the desk erases work that this tab never heard of" {
  set_time_limit(120s)
  tab = open_with([(0, :fund(:clinic, 0.90))])
  tab.type("Hiring", "2")
  tab.click("Fund in full: Hospital wing")
  tab.click("Undo")
  store_plan(tab, plan_of([(4, :hire(:fisheries, 6))]), is_heard: false)
  match each("slide", "Undo", "Redo", "Fund in full: Hospital wing", "Drop Outer island clinic") {
    "slide" => tab.type("Hiring", "3")
    button => tab.click(button)
  }

  for _ in 0..2 {
    expect stored_plan(tab).teams_hired(:fisheries, 4) == 6
    if tab.is_enabled("Undo") { tab.click("Undo") }
  }
}

test "one click and a reload can't lose a plan that was never saved" {
  tab = open_with([(0, :hire(:health, 9))])
  tab.click("Stress test")
  tab.click(each("Start afresh", "Open Earn first"))
  tab.reload()
  expect tab.value("Hiring") == "9"
}
