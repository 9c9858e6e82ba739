// A slider that a finger can scroll past. The browser's own jumps to a finger as soon as it lands,
// before anyone can know whether that's the start of a swipe.
import browser

// In pixels. By now a browser has chosen whether to scroll, and if it does, it reports no more of
// the pointer's moves.
const least_drag = 16.0

// `on.slide` hears each new position, and `on.finish` the end of a drag or a key press.
pub view Slider(position: Int, on.slide: Int, on.finish, ...input) {
  var start = (0.0, 0.0)

  // Whether a finger is on the slider, and hasn't yet dragged it.
  var is_held_still = false

  fn follow(x: F64, y: F64) {
    sideways = (x - @start.0).abs()
    if sideways >= least_drag and sideways > (y - @start.1).abs() { @is_held_still = false }
  }

  <input
    type="range"
    ...
    value={position}
    on.pointerdown={@start = (event.client_x, event.client_y)}
    on.touchstart={@is_held_still = true}
    on.pointermove={follow(event.client_x, event.client_y)}
    on.touchend={@is_held_still = false}
    on.touchcancel={@is_held_still = false}
    on.input={if @is_held_still { put_knob_back(event.handle, position) } else { on.slide(value) }}
    on.change={on.finish()}
  />
}

fn put_knob_back(handle: EventHandle, position: Int) {
  knob = browser.event_of(handle)?.target?.as<HTMLInputElement>() else return
  knob.value = "{position}"
}
