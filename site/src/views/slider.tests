import random
import test_tabs { BrowserTab, css }
import ../helpers { closings, desk_key, draft_closings, open_on_phone, scroll_until }

with test_tabs

const hospital = "Payment for Hospital wing"
const fall = "License income falls by"

// Puts a finger down this fraction of the way along a slider, and moves it by each of `moves`, in
// pixels to the right and down. Returns whether the page scrolled.
fn touch(tab: BrowserTab, slider: Str, fraction: F64, moves: [(F64, F64)]) -> Bool {
  // This leaves even the stress test's slider some room to scroll down.
  scroll_until(tab, slider, 300.0)
  box = tab.bounding_box(slider)
  var x = box.width * fraction, y = box.height / 2.0
  tab.finger_down(slider, x, y)
  for (right, down) in moves {
    (x, y) = (x + right, y + down)
    tab.finger_move(slider, x, y + box.y - tab.bounding_box(slider).y)
  }

  tab.finger_up()
  (tab.bounding_box(slider).y - box.y).abs() > 40.0
}

test "a swipe up from the middle of a slider scrolls the page, and changes nothing" {
  set_time_limit(120s)
  tab = open_on_phone()
  for (screen, slider, value) in [
    ("Plan", hospital, "200"),
    ("Plan", "Hiring", "3"),
    ("Plan", "Upkeep", "100"),
    ("Stress test", fall, "25"),
  ] {
    tab.click(screen)
    expect touch(tab, slider, 0.5, [(0.0, -150.0)])
    expect tab.value(slider) == value and tab.is_disabled("Undo")
  }

  expect tab.is_visible("License income falls by 25%") and closings(tab) == draft_closings
  tab.reload()
  expect tab.is_visible("Pay $2.00m in 2028") and closings(tab) == draft_closings
}

test "dragging a knob sideways sets it, as one step" {
  set_time_limit(120s)
  tab = open_on_phone()
  width = tab.bounding_box(hospital).width
  expect not touch(tab, hospital, 0.98, [(-0.48 * width, 0.0)])
  expect tab.is_visible("Pay $1.00m in 2028") and closings(tab)?.ends_with("|8.01") == true
  tab.click("Undo")
  expect closings(tab) == draft_closings and tab.is_disabled("Undo")
  tab.click("Plan")
  expect tab.value(hospital) == "200"
}

test "a finger moves a slider once it has gone 16 pixels sideways, and the keys still do" {
  set_time_limit(120s)
  tab = open_on_phone()
  tab.click("Stress test")
  tab.tap(fall)
  expect not touch(tab, fall, 0.5, [(15.0, 0.0)])
  tab.finger_down(fall, 300.0, 10.0)
  expect tab.value(fall) == "25"
  tab.cancel_touch()
  tab.press_in(fall, "right")
  expect tab.is_visible("License income falls by 26%")
  expect not touch(tab, fall, 0.5, [(16.0, 0.0)])
  expect tab.is_visible("License income falls by 55%")
}

// What a touch could disturb. The sliders' own values are where their knobs are drawn.
fn standing(tab: BrowserTab, sliders: [Text]) -> (List<Text>, List<Text>, Text?, Bool, Bool) {
  (
    sliders.map(slider => tab.value(slider)),
    tab.texts(css(".lever, .fall-form")),
    tab.stored(:local, desk_key),
    tab.is_enabled("Undo"),
    tab.is_enabled("Redo"),
  )
}

test "no touch that scrolls changes any slider, the plan, Undo or Redo, wherever it goes" {
  set_time_limit(180s)
  tab = open_on_phone()
  tab.click("Drop Hospital wing")
  tab.click("Undo")
  screens: List<(Text, List<Text>)> = [
    ("Plan", ["Hiring", "Upkeep", hospital, "Payment for Outer island clinic"]),
    ("Stress test", [fall]),
  ]
  (screen, sliders) = each(screens)
  tab.click(screen)

  // A slider that's added later has to be tried too.
  expect tab.count(css("input[type=range]")) == sliders.size

  before = standing(tab, sliders)
  var draws = random.new(1)
  for slider in sliders {
    for _ in 0..4 {
      // It may wobble first, and may slant, and may end up going sideways.
      wobble = (draws.float() * 20.0 - 10.0, 0.0)
      stroke = (draws.float() * 100.0 - 50.0, if draws.below(2) == 0 { -120.0 } else { 120.0 })
      fraction = 0.02 + draws.float() * 0.96
      veer = (if fraction < 0.5 { 150.0 } else { -150.0 }, 0.0)
      expect touch(tab, slider, fraction, [wobble, stroke, veer][..2 + draws.below(2)])
      expect standing(tab, sliders) == before
    }
  }
}
