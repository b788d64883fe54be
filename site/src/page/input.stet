// What the person is doing with the pointer and the controls.
import browser
import shading { vec2 }
import ../controls { Coil, Controls, Tool }
import ../lesson
import ../plane

var held = Controls {}
var is_finger = false

// While the lesson runs it has the controls, until the person touches one.
var lesson_step: Int? = none
pub live cue = if @lesson_step is some(step) { lesson.cue_at(step) } else { none }
pub live in_effect = @cue?.controls else @held

// A tap can begin and end between two steps, so it's kept until one has seen it.
var unseen_press: Controls? = none

// A button's release may go to another window, and it's only a move if another button is held.
pub fn hear_move(event: PointerEvent) {
  point(event)
  if not event.touch and not is_main_button_down(event) { release() }
}

fn is_main_button_down(event: PointerEvent) -> Bool {
  mouse = browser.event_of(event.handle)?.as<MouseEvent>() else panic("a move is a mouse event")
  mouse.buttons % 2 == 1
}

fn point(event: PointerEvent) {
  size = vec2(F32(max(event.width, 1.0)), F32(max(event.height, 1.0)))
  camera = plane.camera(size.x / size.y)
  @held.pointer = camera.top_left + vec2(F32(event.x), F32(event.y)) / size * camera.size
}

pub fn press(event: PointerEvent) {
  if event.button != 0 { return }
  stop_lesson()
  point(event)
  @held.is_pressed = true
  @is_finger = event.touch
  @unseen_press = @held
}

pub fn release() { @held.is_pressed = false }

// The browser's menu takes a button's release. A finger that's held still asks for a menu too, but
// it goes on being reported.
pub fn hear_menu() {
  if not @is_finger { release() }
}

// Whatever is let go in another window or tab is never reported.
task release_on_leaving {
  loop {
    await Window.wait_for(["blur"])
    release()
  }
}

pub fn forget_unseen_press() { @unseen_press = none }

pub fn leave() { @held.pointer = none }

pub fn pick_up(tool: Tool) {
  stop_lesson()
  @held.tool = tool
}

pub fn set_coil(coil: Coil) {
  stop_lesson()
  @held.coil = coil
}

pub fn start_lesson() {
  @held = Controls {}
  @lesson_step = 0
}

pub fn stop_lesson() { @lesson_step = none }

pub fn for_next_step() -> Controls {
  if @lesson_step is some(step) {
    @lesson_step = if @cue is none { none } else { step + 1 }
  }

  @unseen_press.take() else @in_effect
}
