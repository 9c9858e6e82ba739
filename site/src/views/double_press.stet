// Ignores the second half of a double click or tap, if the first put something else in its place.
// Stet ignores such a click by itself, but a slider acts on the press that comes before the click.
import browser

const double_press_time = 500ms

// How many pixels apart the halves can be.
const mouse_reach = 8.0
const finger_reach = 40.0

// `control` is the button that was clicked, or else the dialog, as for a click on its backdrop.
data Click { control: Element, event: MouseEvent }

var recent_click: Click? = none

// Whether the latest press is being ignored.
var is_ignoring = false

// These listen ahead of every control, in dialogs too.
pub fn ignore_double_presses() {
  document.on_pointerdown(press => @is_ignoring = is_second_half(press), capture: true)
  document.on_mousedown(press => if @is_ignoring { ignore(press) }, capture: true)
  document.on_click(click => hear_click(click), capture: true)
}

fn hear_click(click: MouseEvent) {
  // A key's click has no count, and is never half of anything.
  if click.detail == 0 { return }
  if @is_ignoring { return ignore(click) }
  control = click.target_element?.closest("button, dialog") else return
  remember(Click { control, event: click })
}

action remember(click: Click) {
  restart if running

  @recent_click = click

  // A slow phone may spend the whole time on drawing, while the second tap waits to be heard.
  _ = await Window.next_frame()
  await sleep(double_press_time)
  @recent_click = none
}

fn is_second_half(press: browser.PointerEvent) -> Bool {
  first = @recent_click else return false

  // A button that stays can still be moved by the text above it, as Fund in full is.
  is_on_slider = press.target_element?.matches("[type=range]") == true
  if not is_on_slider and not has_given_way(first.control) { return false }
  distance = (press.client_x - first.event.client_x).hypot(press.client_y - first.event.client_y)
  distance <= if press.pointer_type == "mouse" { mouse_reach } else { finger_reach }
}

// Whether it has gone, or a dialog has opened over it.
fn has_given_way(control: Element) -> Bool {
  not control.is_connected
    or document.query_selector_all("dialog[open]").list().last()?.contains(control) == false
}

fn ignore(event: MouseEvent) {
  event.prevent_default()
  event.stop_propagation()
}
