// The person's own controls. turns.stet decides when they're the ones in effect.
import shading { Vec2 }
import ../controls { Coil, Controls, Tool }

// There's one tool, so whatever presses first has it, and the rest are ignored until it lets go.
pub type Holder = mouse | pen(Int) | finger(Int) | space_bar
pub var holder: Holder? = none

pub var pointer: Vec2? = none
var picked = Tool.magnet
var coil: Coil = 0

pub live held = Controls {
  tool: @picked,
  pointer: @pointer,
  is_pressed: @holder is not none,
  coil: @coil,
}

// A tap can begin and end between two steps, so it's kept until one has seen it.
var unseen = Deque<Controls>()

pub fn is_heeded(source: Holder) -> Bool { @holder is none or @holder == source }

pub fn move_to(place: Vec2?) { @pointer = place }

pub fn pick_up(tool: Tool) { @picked = tool }

pub fn set_coil(coil: Coil) { @coil = coil }

// The world is first shown a step with nothing pressed, or it might take this press for the last.
pub fn press(source: Holder) {
  @holder = source
  @unseen.push_back(Controls { ..@held, is_pressed: false })
  @unseen.push_back(@held)
}

pub fn release(source: Holder) {
  if @holder == source { let_go() }
}

pub fn let_go() { @holder = none }

// Leaves the bench, with the magnet as the tool to come back to.
pub fn withdraw() {
  let_go()
  @picked = :magnet
  @pointer = none
}

pub fn has_unseen_presses() -> Bool { not @unseen.is_empty() }

pub fn next_unseen() -> Controls? { @unseen.pop_front() }

pub fn forget_unseen_presses() { @unseen.clear() }
