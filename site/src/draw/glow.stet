// How heat and cold show on the iron. Frost and glow each go from 0 to 1.
import shading { Rgba, exp, ln, smoothstep }

pub fn frost_of(heat: F32) -> F32 { smoothstep(1350, 600, heat) }

// Like a thermal camera, this picks out what's warmer than both the room and the rest of the slab,
// or has just warmed. Iron that's hot enough to forget its heading always glows. Frost hides it.
pub fn glow_of(warmth: Rgba) -> F32 {
  streak = streak_of(max(warmth.g, 0) * 0.5 + max(warmth.b, 0) * rise_weight)
  red_heat = smoothstep(2400, 4600, warmth.r) * 0.55 + smoothstep(4000, 9000, warmth.r) * 0.45
  (1 - (1 - streak * 0.72) * (1 - red_heat)) * (1 - frost_of(warmth.r))
}

const rise_weight = 2.2

// Warmth up to `unnoticed` shows nothing, and a streak is mostly lit by `noticed` more.
const unnoticed = 10
const noticed = 70

fn streak_of(warmth: F32) -> F32 { 1 - exp(-max(warmth - unnoticed, 0) / noticed) }

// The part of a rise that's no brighter once the frost has thinned than all of it was before.
pub fn rise_after_thaw(rise: F32, heat_before: F32, heat_after: F32) -> F32 {
  streak = streak_of(rise * rise_weight)
  (shown, clear) = (streak * (1 - frost_of(heat_before)), 1 - frost_of(heat_after))
  if streak * clear <= shown { return rise }
  (unnoticed - noticed * ln((clear - shown) / clear)) / rise_weight
}
