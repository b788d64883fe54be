// The coil's slider. A browser moves one as soon as a finger lands on it, though that finger may be
// about to scroll the page. So the coil waits until the finger has shown what it means.
import ../controls { Coil, strongest_coil }
import ./turns

// A finger that has `landed` could still tap, drag or scroll. `tapped` is what its tap would set.
type Gesture = setting | landed(Landing) | scrolling
data Landing { finger: Int, x: F64, y: F64, tapped: Coil? = none }
var gesture = Gesture.setting

// How many pixels a finger can stray and still be tapping.
const tap_reach = 15.0

fn hear_press(event: PointerEvent) {
  @gesture = if event.touch or event.pen {
    :landed(Landing { finger: event.id, x: event.client_x, y: event.client_y })
  } else {
    :setting
  }
}

// A finger that joins a scroll makes no press.
fn hear_touch() {
  if @gesture is :setting { @gesture = :scrolling }
}

fn hear_move(event: PointerEvent) {
  :landed(landing) = @gesture else return
  (across, down) = (event.client_x - landing.x, event.client_y - landing.y)
  if event.id != landing.finger or across.hypot(down) <= tap_reach { return }
  @gesture = if down.abs() > across.abs() { :scrolling } else { :setting }
}

fn hear_value(coil: Coil) {
  if @gesture is :setting {
    turns.set_coil(coil)
    return
  }

  if edit @gesture is :landed(landing) { landing.tapped = coil }

  // Until a slider's change is over, its knob wouldn't follow a sweep or the lesson.
  Window.report_change("coil")
}

fn hear_release() {
  if @gesture is :landed(Landing { tapped: some(coil), .. }) { turns.set_coil(coil) }
  @gesture = :setting
}

// A browser cancels the pointer as it starts to scroll, so only the touch's end says when that's
// over. A mouse has no such end.
fn hear_cancel(event: PointerEvent) {
  if event.touch or event.pen { @gesture = :scrolling }
}

pub view Slider() {
  <input
    id="coil"
    type="range"
    aria-label="Coil"
    min={-strongest_coil}
    max={strongest_coil}
    value={turns.in_effect.coil}
    on.input={hear_value(value)}
    on.pointerdown={hear_press(event)}
    on.pointermove={hear_move(event)}
    on.pointerup={hear_release()}
    on.pointercancel={hear_cancel(event)}
    on.touchstart={hear_touch()}
    on.touchend={@gesture = :setting}
    on.touchcancel={@gesture = :setting}
  />
}
