// What the person is doing with the pointer and the controls.
import shading { vec2 }
import ../controls { Coil, Controls, Tool }
import ../plane

pub var held = Controls {}

// A tap can begin and end between two steps, so it's kept until one has seen it.
var unseen_press: Controls? = none

pub fn point(event: PointerEvent) {
  size = vec2(F32(max(event.width, 1.0)), F32(max(event.height, 1.0)))
  camera = plane.camera(size.x / size.y)
  @held.pointer = camera.top_left + vec2(F32(event.x), F32(event.y)) / size * camera.size
}

pub fn press(event: PointerEvent) {
  if event.button != 0 { return }
  point(event)
  @held.is_pressed = true
  @unseen_press = @held
}

pub fn release() { @held.is_pressed = false }

pub fn leave() { @held.pointer = none }

pub fn pick_up(tool: Tool) { @held.tool = tool }

pub fn set_coil(coil: Coil) { @held.coil = coil }

pub fn for_next_step() -> Controls { @unseen_press.take() else @held }
