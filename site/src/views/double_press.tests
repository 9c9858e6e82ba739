import random
import test_tabs { BrowserTab, css, open_tab, wait }
import ../helpers {
  closings, draft_closings, open_on_phone, scroll_until, store_budgets, store_plan, stored_texts,
}
import ../rules/examples { ministers_draft }
import ../rules/plan { plan_of }
import ../rules/shelf { Budget }

with test_tabs

type Pointer = finger | mouse

// Presses whatever is at this point of the window.
fn press_at(tab: BrowserTab, pointer: Pointer, x: F64, y: F64) {
  whole = css(if tab.count(css("dialog[open]")) > 0 { "dialog[open]" } else { "html" })
  box = tab.bounding_box(whole)
  match pointer {
    :finger => {
      tab.finger_down(whole, x - box.x, y - box.y)
      tab.finger_up()
    }
    :mouse => {
      tab.point_at(whole, x - box.x, y - box.y)
      tab.pointer_down()
      tab.pointer_up()
    }
  }
}

fn middle_of(tab: BrowserTab, target: Str) -> (F64, F64) {
  box = tab.bounding_box(target)
  (box.x + box.width / 2.0, box.y + box.height / 2.0)
}

fn press_twice(tab: BrowserTab, pointer: Pointer, target: Str) {
  (x, y) = middle_of(tab, target)
  press_at(tab, pointer, x, y)
  wait(200ms)
  press_at(tab, pointer, x, y)
  wait(1s)
}

test "a double tap or click on Open opens the budget as it was saved" {
  set_time_limit(120s)
  tab = open_on_phone()
  tab.click("Stress test")
  (name, expected) =
    each(("Earn first", "3.00|5.30|10.60|15.68|21.30"), ("The ministers' draft", draft_closings))

  scroll_until(tab, "Open {name}", 400.0)
  press_twice(tab, each(Pointer.all), "Open {name}")
  expect tab.is_visible(css(".plan-screen")) and closings(tab) == expected
  if name == "Earn first" { tab.click("Undo") }
  expect closings(tab) == draft_closings and tab.is_disabled("Undo")
}

// Presses a button, and then again 0.2 seconds later and `slip` pixels lower.
fn expect_second_press_does_nothing(tab: BrowserTab, pointer: Pointer, target: Str, slip: F64) {
  (x, y) = middle_of(tab, target)
  press_at(tab, pointer, x, y)
  wait(200ms)
  after_one = (tab.screen(), stored_texts(tab))
  press_at(tab, pointer, x, y + slip)
  expect (tab.screen(), stored_texts(tab)) == after_one
  wait(1s)
}

test "whatever a button puts in its own place, and wherever that is, a second press leaves it be" {
  set_time_limit(240s)
  tab = open_on_phone()
  store_budgets(tab, List.filled_by(3, i => Budget { name: "{i}", plan: ministers_draft() }))
  pointer = each(Pointer.all)
  most_slip = if pointer == :finger { 30.0 } else { 4.0 }
  var draws = random.new(1)
  for round in 0..6 {
    slip = (draws.float() * 2.0 - 1.0) * most_slip
    store_plan(tab, plan_of([(0, :hire(:health, 1))]))
    tab.click("Stress test")
    open = "Open {round % 3}"
    scroll_until(tab, open, 300.0 + draws.float() * 400.0)
    expect_second_press_does_nothing(tab, pointer, open, slip)
    expect_second_press_does_nothing(tab, pointer, "Discard", slip)
    expect tab.is_visible("Hire 15 nurses")
    expect_second_press_does_nothing(tab, pointer, "Dismiss", slip)

    // These dialogs close over Plan, which is scrolled so that a control lies under the button.
    (opener, closer) = [("Save budget", "Cancel"), ("Start afresh", "Discard")][round % 2]
    tab.type("Hiring", "9")
    tab.click(opener)
    (_, y) = middle_of(tab, closer)
    tab.scroll_by(closer, 0.0, middle_of(tab, ["Hiring", "Upkeep", "Hiring"][round % 3]).1 - y)
    expect_second_press_does_nothing(tab, pointer, closer, slip)
  }
}

test "a double click on Fund in full doesn't set the slider that moves up into its place" {
  set_time_limit(120s)
  tab = open_tab("/")
  tab.resize(1000, 800)
  tab.click("Drop Hospital wing")
  wait(1s)
  (_, y) = middle_of(tab, "Fund in full: Hospital wing")
  press_twice(tab, :mouse, "Fund in full: Hospital wing")
  slider = tab.bounding_box("Payment for Hospital wing")
  expect slider.y < y < slider.y + slider.height
  expect tab.is_visible("Pay $2.00m in 2028")
}

test "a press counts if it's half a second later, or further off, or on a button that stayed" {
  set_time_limit(120s)
  tab = open_on_phone()
  tab.click("Stress test")
  scroll_until(tab, "Open The ministers' draft", 400.0)
  (x, y) = middle_of(tab, "Open The ministers' draft")
  press_at(tab, :mouse, x, y)
  wait(450ms)
  press_at(tab, :mouse, x + 7.0, y)
  expect tab.value("Upkeep") == "100"
  if each(true, false) {
    wait(100ms)
    press_at(tab, :mouse, x, y)
  } else {
    press_at(tab, :mouse, x - 9.0, y)
  }

  expect tab.value("Upkeep") == "80"
  tab.type("Hiring", "9")
  tab.hover("Undo")
  press_twice(tab, :mouse, "Undo")
  expect tab.value("Hiring") == "3" and tab.value("Upkeep") == "100"
}
