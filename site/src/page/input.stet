// Reads the pointers and the keys on the bench, and moves the person's hand by them.
import browser
import shading { Vec2, vec2 }
import ../plane { slab_size }
import ./hand { Holder }
import ./turns

fn source_of(event: PointerEvent) -> Holder {
  if event.touch { :finger(event.id) } else if event.pen { :pen(event.id) } else { :mouse }
}

fn place_of(event: PointerEvent) -> Vec2 {
  size = vec2(F32(max(event.width, 1.0)), F32(max(event.height, 1.0)))
  camera = plane.camera(size.x / size.y)
  camera.top_left + vec2(F32(event.x), F32(event.y)) / size * camera.size
}

pub fn hear_press(event: PointerEvent) {
  if event.button != 0 or not hand.is_heeded(source_of(event)) { return }
  hand.move_to(place_of(event))
  turns.press(source_of(event))
}

// A button's release may go to another window, and it's only a move if another button is held.
pub fn hear_move(event: PointerEvent) {
  if not hand.is_heeded(source_of(event)) { return }
  hand.move_to(place_of(event))
  if not event.touch and not is_main_button_down(event) { hand.release(source_of(event)) }
}

fn is_main_button_down(event: PointerEvent) -> Bool {
  mouse = browser.event_of(event.handle)?.as<MouseEvent>() else panic("a move is a mouse event")
  mouse.buttons % 2 == 1
}

pub fn hear_release(event: PointerEvent) { hand.release(source_of(event)) }

pub fn hear_leave(event: PointerEvent) { leave(source_of(event)) }

// A drag is followed off the bench, so whatever leaves it isn't dragging any more.
fn leave(source: Holder) {
  if hand.is_heeded(source) { hand.move_to(none) }
  hand.release(source)
}

const cells_per_arrow = 3

// The arrows move the tool from the slab's middle, or from where it is, and Space presses it.
pub fn hear_key(event: KeyEvent) {
  if event.ctrl or event.alt or event.meta { return }
  way = match event.key {
    "ArrowRight" => vec2(1, 0)
    "ArrowDown" => vec2(0, 1)
    "ArrowLeft" => vec2(-1, 0)
    "ArrowUp" => vec2(0, -1)
    " " => Vec2.zero()
    else => return
  }

  event.prevent_default()
  if not hand.is_heeded(:space_bar) { return }
  from = hand.pointer else slab_size / 2
  hand.move_to((from + way * cells_per_arrow).max(Vec2.zero()).min(slab_size))
  if event.key == " " and not event.repeat { turns.press(:space_bar) }
}

pub fn hear_key_up(event: KeyEvent) {
  if event.key == " " { hand.release(:space_bar) }
}

pub fn hear_blur() { leave(:space_bar) }

// The browser's menu takes a button's release. A finger that's held still asks for a menu too, but
// it goes on being reported.
pub fn hear_menu() {
  if hand.holder is not some(:finger(_)) { hand.let_go() }
}

// Whatever is let go in another window or tab is never reported.
task release_on_leaving {
  loop {
    await Window.wait_for(["blur"])
    hand.let_go()
  }
}
