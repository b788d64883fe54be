// How heat and cold show on the iron. Each figure goes from 0 to 1.
import shading { Rgba, exp, smoothstep }

pub fn frost_of(heat: F32) -> F32 { smoothstep(1350, 600, heat) }

// Like a thermal camera, this picks out what's warmer than both the room and the rest of the slab,
// or has just warmed. Iron that's hot enough to forget its heading always glows. Frost hides it.
pub fn glow_of(warmth: Rgba) -> F32 {
  streak = 1 - exp(-max(max(warmth.g, 0) * 0.5 + max(warmth.b, 0) * 2.2 - 10, 0) / 70)
  red_heat = smoothstep(2400, 4600, warmth.r) * 0.55 + smoothstep(4000, 9000, warmth.r) * 0.45
  (1 - (1 - streak * 0.72) * (1 - red_heat)) * (1 - frost_of(warmth.r))
}
