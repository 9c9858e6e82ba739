import test_tabs { BrowserTab, css, wait }
import ../helpers { closings, draft_closings, open_on_phone, scroll_until }

with test_tabs

type Pointer = finger | mouse

// Presses whatever is at this point of the window.
fn press_at(tab: BrowserTab, pointer: Pointer, x: F64, y: F64) {
  whole = css("html")
  down = y - tab.bounding_box(whole).y
  match pointer {
    :finger => {
      tab.finger_down(whole, x, down)
      tab.finger_up()
    }
    :mouse => {
      tab.point_at(whole, x, down)
      tab.pointer_down()
      tab.pointer_up()
    }
  }
}

fn middle_of(tab: BrowserTab, target: Str) -> (F64, F64) {
  box = tab.bounding_box(target)
  (box.x + box.width / 2.0, box.y + box.height / 2.0)
}

fn press_twice(tab: BrowserTab, pointer: Pointer, target: Str) {
  (x, y) = middle_of(tab, target)
  press_at(tab, pointer, x, y)
  wait(200ms)
  press_at(tab, pointer, x, y)
  wait(1s)
}

test "a double tap or click on Open opens the budget as it was saved" {
  set_time_limit(120s)
  tab = open_on_phone()
  tab.click("Stress test")
  (name, expected) =
    each(("Earn first", "3.00|5.30|10.60|15.68|21.30"), ("The ministers' draft", draft_closings))

  scroll_until(tab, "Open {name}", 400.0)
  press_twice(tab, each(Pointer.all), "Open {name}")
  expect tab.is_visible(css(".planner")) and closings(tab) == expected
  if name == "Earn first" { tab.click("Undo") }
  expect closings(tab) == draft_closings and tab.is_disabled("Undo")
}
