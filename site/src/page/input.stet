// What the person is doing with the pointer and the controls.
import browser
import shading { Vec2, vec2 }
import ../controls { Coil, Controls, Tool }
import ../lesson
import ../plane

// There's one tool, so whatever presses first has it, and the rest are ignored until it lets go.
type Holder = mouse | pen(Int) | finger(Int)
var holder: Holder? = none

var picked = Tool.magnet
var pointer: Vec2? = none
var coil: Coil = 0

live held = Controls {
  tool: @picked,
  pointer: @pointer,
  is_pressed: @holder is not none,
  coil: @coil,
}

// While the lesson runs it has the controls, until the person touches one.
var lesson_step: Int? = none
pub live cue = if @lesson_step is some(step) { lesson.cue_at(step) } else { none }
pub live in_effect = @cue?.controls else @held

// A tap can begin and end between two steps, so it's kept until one has seen it.
var unseen = Deque<Controls>()

fn source_of(event: PointerEvent) -> Holder {
  if event.touch { :finger(event.id) } else if event.pen { :pen(event.id) } else { :mouse }
}

fn is_heeded(source: Holder) -> Bool { @holder is none or @holder == source }

fn place_of(event: PointerEvent) -> Vec2 {
  size = vec2(F32(max(event.width, 1.0)), F32(max(event.height, 1.0)))
  camera = plane.camera(size.x / size.y)
  camera.top_left + vec2(F32(event.x), F32(event.y)) / size * camera.size
}

pub fn hear_press(event: PointerEvent) {
  if event.button != 0 or not is_heeded(source_of(event)) { return }
  @pointer = place_of(event)
  press(source_of(event))
}

// The world is first shown a step with nothing pressed, or it might take this press for the last.
fn press(source: Holder) {
  stop_lesson()
  @holder = source
  @unseen.push_back(Controls { ..@held, is_pressed: false })
  @unseen.push_back(@held)
}

// A button's release may go to another window, and it's only a move if another button is held.
pub fn hear_move(event: PointerEvent) {
  if not is_heeded(source_of(event)) { return }
  @pointer = place_of(event)
  if not event.touch and not is_main_button_down(event) { @holder = none }
}

fn is_main_button_down(event: PointerEvent) -> Bool {
  mouse = browser.event_of(event.handle)?.as<MouseEvent>() else panic("a move is a mouse event")
  mouse.buttons % 2 == 1
}

pub fn hear_release(event: PointerEvent) {
  if is_heeded(source_of(event)) { @holder = none }
}

// A drag is followed off the bench, so whatever leaves it isn't dragging any more.
pub fn hear_leave(event: PointerEvent) {
  if not is_heeded(source_of(event)) { return }
  @holder = none
  @pointer = none
}

// The browser's menu takes a button's release. A finger that's held still asks for a menu too, but
// it goes on being reported.
pub fn hear_menu() {
  if @holder is not some(:finger(_)) { @holder = none }
}

// Whatever is let go in another window or tab is never reported.
task release_on_leaving {
  loop {
    await Window.wait_for(["blur"])
    @holder = none
  }
}

pub fn forget_unseen_presses() { @unseen.clear() }

pub fn pick_up(tool: Tool) {
  stop_lesson()
  @picked = tool
}

pub fn set_coil(coil: Coil) {
  stop_lesson()
  @coil = coil
}

pub fn start_lesson() {
  @holder = none
  @picked = :magnet
  @pointer = none
  @coil = 0
  @lesson_step = 0
}

pub fn stop_lesson() { @lesson_step = none }

pub fn for_next_step() -> Controls {
  if @lesson_step is some(step) {
    @lesson_step = if @cue is none { none } else { step + 1 }
  }

  @unseen.pop_front() else @in_effect
}
