// How heat and cold show on the iron, and what the picture remembers of them. Frost and glow each
// go from 0 to 1.
import shading { Rgba, exp, ln, mix, rgba, smoothstep }
import ../rules/lattice { site_count }
import ../rules/room { gift_to, room_heat }
import ../rules/slab { Slab }
import ./easing { easing }

// What the picture remembers of one cell. It's all zeros until the first frame.
pub data Warmth {
  // This trails the cell's own heat by a moment.
  heat: F32 = 0,
  // How far that's above the slab's usual heat.
  excess: F32 = 0,
  // How far it has lately risen.
  rise: F32 = 0,
  // How many of the room's trades it has been through.
  room_trades: F32 = 0,
}

// A texture keeps it as a color.
pub fn Warmth.to_color(self) -> Rgba { rgba(@heat, @excess, @rise, @room_trades) }

pub fn Warmth.from_color(color: Rgba) -> Warmth {
  Warmth { heat: color.r, excess: color.g, rise: color.b, room_trades: color.a }
}

// A texture's 16-bit floats go little higher, and a cell is white hot long before this.
pub const most_heat_drawn = 30_000

pub fn frost_of(heat: F32) -> F32 { smoothstep(1350, 600, heat) }

// Like a thermal camera, this picks out what's warmer than both the room and the rest of the slab,
// or has just warmed. Iron that's hot enough to forget its heading always glows. Frost hides it.
pub fn glow_of(warmth: Warmth) -> F32 {
  Warmth { heat, excess, rise, .. } = warmth
  streak = streak_of(max(excess, 0) * 0.5 + max(rise, 0) * rise_weight)
  red_heat = smoothstep(2400, 4600, heat) * 0.55 + smoothstep(4000, 9000, heat) * 0.45
  (1 - (1 - streak * 0.72) * (1 - red_heat)) * (1 - frost_of(heat))
}

const rise_weight = 2.2

// Extra heat up to `unnoticed` shows nothing, and a streak is mostly lit by `noticed` more.
const unnoticed = 10
const noticed = 70

fn streak_of(extra_heat: F32) -> F32 { 1 - exp(-max(extra_heat - unnoticed, 0) / noticed) }

// The inverse of `streak_of`, for a streak of `part / whole`.
fn extra_heat_for(part: F32, whole: F32) -> F32 { unnoticed - noticed * ln((whole - part) / whole) }

// What's the same for every cell in one frame. `quick` is how far the remembered heat moves toward
// the cell's, and `slow` is the same for the heat that a rise is measured from.
pub data Exposure { usual_heat: F32, room_trades: u32, quick: F32, slow: F32 }

// `seconds` is the time since the last frame.
pub fn Exposure.new(slab: Slab, room_trades: Size, seconds: F32) -> Exposure {
  Exposure {
    usual_heat: usual_heat_of(slab),
    room_trades: u32(room_trades),
    quick: easing(seconds, 0.1),
    slow: easing(seconds, 0.8),
  }
}

// The median of a scattering of cells. Unlike the mean, one hot or cold spot doesn't move it. It's
// never below room heat, or icing most of a slab would make the rest look hot.
fn usual_heat_of(slab: Slab) -> F32 {
  stride = 37
  sample = List.filled_by(site_count / stride, k => slab.stores[k * stride]).sorted()
  F32(max(sample[sample.size / 2], room_heat))
}

// The heat that's remembered goes through the same trades with the room as the cell has, so they
// never look like warming.
pub fn next_warmth(before: Warmth, heat: F32, exposure: Exposure) -> Warmth {
  Exposure { usual_heat, room_trades, quick, slow } = exposure
  if before == Warmth {} { return Warmth { heat, room_trades: F32(room_trades) } }
  var now = before.heat, earlier = before.heat - before.rise
  for _ in before.room_trades.to_int_clamped(0, room_trades)..room_trades {
    traded = after_room_trade(now)

    // Nor may the room uncover a rise that frost was hiding.
    earlier = max(after_room_trade(earlier), traded - rise_after_thaw(now - earlier, now, traded))
    now = traded
  }

  now = mix(now, heat, quick)
  earlier = mix(earlier, heat, slow)
  Warmth { heat: now, excess: now - usual_heat, rise: now - earlier, room_trades: F32(room_trades) }
}

// A heat between two whole numbers stays between what they become.
fn after_room_trade(heat: F32) -> F32 {
  below = heat.to_int_clamped(0, most_heat_drawn)
  heat + mix(F32(gift_to(below)), F32(gift_to(below + 1)), heat - F32(below))
}

// The part of a rise that's no brighter once the frost has thinned than all of it was before.
fn rise_after_thaw(rise: F32, heat_before: F32, heat_after: F32) -> F32 {
  streak = streak_of(rise * rise_weight)
  (shown, clear) = (streak * (1 - frost_of(heat_before)), 1 - frost_of(heat_after))
  if streak * clear <= shown { return rise }
  extra_heat_for(shown, clear) / rise_weight
}
