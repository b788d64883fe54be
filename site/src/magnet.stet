// The bar magnet, which follows the pointer and turns to face the way that it's going.
import math { pi }
import shading { Vec2, direction, modulo, smoothstep, vec2 }
import ./controls { Tool }
import ./plane { slab_size }

// Its field ends this many cells from its middle.
pub const reach = Tool.magnet.radius

const strength: F32 = 165
const resting_place = vec2(slab_size.x / 2, slab_size.y + 4.6)

// In cells for each step. Any faster, and it would outrun the wall that it's pushing.
const top_speed: F32 = 2.6

// It comes down a notch at each step, and goes up the same way.
const notch_count = 4
type Notches = u32 where it <= notch_count

pub data Magnet { at: Vec2 = resting_place, angle: F32 = 0, lowered: Notches = 0 }

pub fn Magnet.is_clear(self) -> Bool { @lowered == 0 }

// This is 0 when it's held clear of the slab, and 1 when it's touching.
pub fn Magnet.closeness(self) -> F32 { F32(@lowered) / notch_count }

// `was_held` says whether it was pressed on the bench at the last step too.
pub fn Magnet.follow(edit self, pointer: Vec2?, is_pressed: Bool, was_held: Bool) {
  claim (is_pressed and pointer is not none) or @lowered == max(old @lowered - 1, 0)
  claim if is_pressed and pointer is some(goal) and not was_held { identical(@at, goal) }

  if is_pressed and pointer is some(goal) {
    // A finger that lands somewhere new hasn't stroked the slab on its way there.
    if was_held { @slide_toward(goal) } else { @at = goal }
    @lowered = min(@lowered + 1, notch_count)
  } else if not @is_clear() {
    @lowered -= 1
  } else {
    @at = @at.mix(pointer else resting_place, 0.3)
    if pointer is none {
      @turn_toward(if @angle.cos() < 0 { F32(pi) } else { 0 }, 0.2)
    }
  }
}

fn Magnet.slide_toward(edit self, goal: Vec2) {
  gap = goal - @at
  speed = min(gap.length() * 0.3, top_speed)
  @at += gap.normalize_or_zero() * speed
  @turn_toward(gap.y.atan2(gap.x), min(speed * 0.4, 0.5))
}

fn Magnet.turn_toward(edit self, angle: F32, fraction: F32) {
  @angle += (modulo(angle - @angle + F32(pi), F32(2.0 * pi)) - F32(pi)) * fraction
}

// The field under the magnet runs from its north end, which trails, to its south end, which leads.
pub fn Magnet.field_at(self, place: Vec2) -> Vec2 {
  distance = (place - @at).length()
  if distance >= reach { return Vec2.zero() }
  direction(@angle) * (strength * @closeness() * smoothstep(reach, reach * 0.35, distance))
}
