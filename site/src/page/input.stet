// What the person is doing with the pointer, the keys and the controls.
import browser
import shading { Vec2, vec2 }
import ../controls { Coil, Controls, Tool }
import ../hysteresis { coil_at }
import ../lesson
import ../plane { slab_size }
import ./room
import ./sweep_state

// There's one tool, so whatever presses first has it, and the rest are ignored until it lets go.
type Holder = mouse | pen(Int) | finger(Int) | space_bar
var holder: Holder? = none

var picked = Tool.magnet
var pointer: Vec2? = none
var coil: Coil = 0

live held = Controls {
  tool: @picked,
  pointer: @pointer,
  is_pressed: @holder is not none,
  coil: @coil,
}

// While the lesson runs it has the controls, until the person touches one.
var lesson_step: Int? = none
pub live cue = if @lesson_step is some(step) { lesson.cue_at(step) } else { none }

// A sweep has only the coil. The person's own is off meanwhile, so that's how the sweep leaves it.
pub live in_effect = @cue?.controls
  else Controls { ..@held, coil: sweep_state.setting.map(setting => coil_at(setting)) else @coil }

// A tap can begin and end between two steps, so it's kept until one has seen it.
var unseen = Deque<Controls>()

fn source_of(event: PointerEvent) -> Holder {
  if event.touch { :finger(event.id) } else if event.pen { :pen(event.id) } else { :mouse }
}

fn is_heeded(source: Holder) -> Bool { @holder is none or @holder == source }

fn place_of(event: PointerEvent) -> Vec2 {
  size = vec2(F32(max(event.width, 1.0)), F32(max(event.height, 1.0)))
  camera = plane.camera(size.x / size.y)
  camera.top_left + vec2(F32(event.x), F32(event.y)) / size * camera.size
}

pub fn hear_press(event: PointerEvent) {
  if event.button != 0 or not is_heeded(source_of(event)) { return }
  @pointer = place_of(event)
  press(source_of(event))
}

// The world is first shown a step with nothing pressed, or it might take this press for the last.
fn press(source: Holder) {
  stop_lesson()
  sweep_state.stop()
  @holder = source
  @unseen.push_back(Controls { ..@held, is_pressed: false })
  @unseen.push_back(@held)
}

// A button's release may go to another window, and it's only a move if another button is held.
pub fn hear_move(event: PointerEvent) {
  if not is_heeded(source_of(event)) { return }
  @pointer = place_of(event)
  if not event.touch and not is_main_button_down(event) { release(source_of(event)) }
}

fn is_main_button_down(event: PointerEvent) -> Bool {
  mouse = browser.event_of(event.handle)?.as<MouseEvent>() else panic("a move is a mouse event")
  mouse.buttons % 2 == 1
}

pub fn hear_release(event: PointerEvent) { release(source_of(event)) }

fn release(source: Holder) {
  if @holder == source { @holder = none }
}

pub fn hear_leave(event: PointerEvent) { leave(source_of(event)) }

// A drag is followed off the bench, so whatever leaves it isn't dragging any more.
fn leave(source: Holder) {
  if is_heeded(source) { @pointer = none }
  release(source)
}

const cells_per_arrow = 3

// The arrows move the tool from the slab's middle, or from where it is, and Space presses it.
pub fn hear_key(event: KeyEvent) {
  if event.ctrl or event.alt or event.meta { return }
  way = match event.key {
    "ArrowRight" => vec2(1, 0)
    "ArrowDown" => vec2(0, 1)
    "ArrowLeft" => vec2(-1, 0)
    "ArrowUp" => vec2(0, -1)
    " " => Vec2.zero()
    else => return
  }

  event.prevent_default()
  if not is_heeded(:space_bar) { return }
  @pointer = ((@pointer else slab_size / 2) + way * cells_per_arrow).max(Vec2.zero()).min(slab_size)
  if event.key == " " and not event.repeat { press(:space_bar) }
}

pub fn hear_key_up(event: KeyEvent) {
  if event.key == " " { release(:space_bar) }
}

pub fn hear_blur() { leave(:space_bar) }

// The browser's menu takes a button's release. A finger that's held still asks for a menu too, but
// it goes on being reported.
pub fn hear_menu() {
  if @holder is not some(:finger(_)) { @holder = none }
}

// Whatever is let go in another window or tab is never reported.
task release_on_leaving {
  loop {
    await Window.wait_for(["blur"])
    @holder = none
  }
}

pub fn has_unseen_presses() -> Bool { not @unseen.is_empty() }

pub fn forget_unseen_presses() { @unseen.clear() }

pub fn pick_up(tool: Tool) {
  stop_lesson()
  @picked = tool
}

pub fn set_coil(coil: Coil) {
  stop_lesson()
  sweep_state.stop()
  @coil = coil
}

pub fn call_room() {
  stop_lesson()
  sweep_state.stop()
  room.call()
}

pub fn hand_to_lesson() {
  @holder = none
  @picked = :magnet
  @pointer = none
  @coil = 0
  @lesson_step = 0
}

pub fn hand_to_sweep() {
  @holder = none
  set_coil(0)
  sweep_state.start()
}

pub fn stop_lesson() { @lesson_step = none }

pub fn for_next_step() -> Controls {
  controls = @unseen.pop_front() else @in_effect
  if @lesson_step is some(step) {
    @lesson_step = if @cue is none { none } else { step + 1 }
  }

  Controls { ..controls, calls_room: room.is_called }
}
