// The bar magnet, and the coils at the slab's two ends.
import shading {
  Quad, Rgb, Rgba, Vec2, abs, black, direction, exp, fract, rgb, sin, smoothstep, vec2, white,
}
import ../magnet { Magnet }
import ../plane { slab_size }
import ./shapes { coverage, over, rounded_box, seen_along, segment }

const half_bar = vec2(10, 2.7)

pub fn bar_quad(magnet: Magnet) -> Quad { Quad.square(magnet.at, 18) }

// The color is premultiplied. A lifted magnet looks larger, and its shadow is softer.
pub fn bar_color(magnet: Magnet, at: Vec2, pixel_size: F32, time: F32) -> Rgba {
  (forward, height) = (direction(magnet.angle), 1 - magnet.closeness())
  local = seen_along(at - magnet.at, forward) / (1 + height * 0.08)
  fallen = seen_along(at - magnet.at - vec2(0.5, 0.8) * (1 + height * 1.5), forward)
  shadow =
    black.opaque() * (smoothstep(1 + height * 1.5, -1, rounded_box(fallen, half_bar, 1)) * 0.7)
  lines = rgb(0.8, 0.9, 1).opaque() * (field_lines(local, time) * magnet.closeness())
  edge = rounded_box(local, half_bar, 0.7)
  bar = paint(local, edge, pixel_size).opaque() * coverage(edge, pixel_size)
  over(bar, over(lines, shadow))
}

fn paint(local: Vec2, edge: F32, pixel_size: F32) -> Rgb {
  enamel = rgb(0.72, 0.75, 0.8).mix(rgb(0.72, 0.02, 0.035), coverage(local.x, pixel_size))
  lit = enamel * (0.55 + smoothstep(0, -0.7, edge) * 0.4)
    + white * (exp(-(local.y + 1.7).powi(2) * 6) * 0.12)
  lit
    .mix(white, coverage(letter_n(local + vec2(7, 0)) - 0.24, pixel_size))
    .mix(rgb(0.02, 0.03, 0.06), coverage(letter_s(local - vec2(7, 0)) - 0.24, pixel_size))
}

// Both letters are the same upside down, so only half of each is described.
fn letter_n(at: Vec2) -> F32 {
  half = if at.x < 0 { at } else { at * -1 }
  min(
    segment(half, vec2(-0.9, -1.2), vec2(-0.9, 1.2)),
    segment(at, vec2(-0.9, -1.2), vec2(0.9, 1.2)),
  )
}

fn letter_s(at: Vec2) -> F32 { min(hook(at), hook(at * -1)) }

fn hook(at: Vec2) -> F32 {
  around = (at + vec2(0, 0.62)) * vec2(0.8, 1)
  if around.x > 0 and around.y > -0.1 { 1 } else { abs(around.length() - 0.62) }
}

// Arcs from pole to pole, with pulses that run from north to south.
fn field_lines(local: Vec2, time: F32) -> F32 {
  pole = vec2(half_bar.x - 1, 0)
  (north, south) = (local + pole, local - pole)
  arc = (abs(north.cross(south)) + 0.001).atan2(north.dot(south)) * 3.2
  spacing = north.length() * south.length() / (pole.x * 6.4)
  line = smoothstep(0.2, 0.03, abs(fract(arc) - 0.5) * spacing)
  line * smoothstep(15, 7, local.length()) * (0.4 + sin(local.x * 0.7 - time * 7) * 0.25)
}

// Lays the coils over the bench. `current` is from -1 to 1.
pub fn with_coils(bench: Rgb, from_middle: Vec2, current: F32, pixel_size: F32, time: F32) -> Rgb {
  local = vec2(abs(from_middle.x) - slab_size.x / 2 - 3.6, from_middle.y)
  edge = rounded_box(local, vec2(1.8, slab_size.y / 2 + 2), 1.2)
  wire = 1 - (fract(local.x / 0.72 + 0.5) * 2 - 1).powi(2)
  curve = 1.1 - (local.y / (slab_size.y / 2 + 2)).powi(2) * 0.9
  pulse = abs(current) * (0.7 + sin(local.y * 0.45 - time * 9 * shading.sign(current)) * 0.3)
  copper = (rgb(0.3, 0.1, 0.035) * curve + rgb(0.7, 0.55, 0.3) * pulse) * (0.12 + wire * 0.88)
  halo = rgb(0.12, 0.05, 0.015) * (abs(current) * exp(-max(edge, 0) * 0.5))
  (bench * (0.3 + smoothstep(0, 1.5, edge) * 0.7) + halo).mix(copper, coverage(edge, pixel_size))
}
