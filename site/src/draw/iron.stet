// The face of the slab: its domains, needles, walls, flaws and heat.
import shading {
  Rgb, Rgba, Vec2, abs, floor, gray, noise, rgb, saturate, smoothstep, srgb, vec2, white,
}
import ./glow { Warmth, frost_of, glow_of }
import ./maps { Maps, smooth_at }
import ./shapes { coverage, seen_along }

// The domains are all cool colors, so that anything warm is heat. style.css has them for the key.
const east_color = srgb(0x14a583)
const south_color = srgb(0x3148c8)
const west_color = srgb(0x8a45c9)
const north_color = srgb(0x5fb4e0)

pub fn color_at(maps: Maps, at: Vec2, pixel_size: F32) -> Rgb {
  shares = smooth_at(maps.domains, at)
  warmth = Warmth.from_color(smooth_at(maps.warmth, at))
  frost = frost_of(warmth.heat)
  glow = glow_of(warmth)
  tint = tint_of(shares).mix(rgb(1.1, 1.4, 1.7), frost * (0.3 + noise(at * 0.9) * 0.3))
  ember = ember_color(glow)

  grain = 0.8 + noise(at * vec2(0.05, 0.11)) * 0.4
  ground = (tint * (0.3 * grain)).mix(ember * 0.6, smoothstep(0.1, 0.75, glow) * 0.92)
  metal =
    (tint * 1.15 + gray(0.015)).mix(ember * 1.5 + rgb(0.3, 0.12, 0.02), smoothstep(0.05, 0.6, glow))
  wall_light = tint.mix(white, 0.62).mix(rgb(2.5, 1.6, 0.6), smoothstep(0.05, 0.5, glow))

  iron =
    ground.mix(metal, needle_at(maps, at, pixel_size)) + wall_light * wall_at(shares, pixel_size)
  with_flaws(iron, maps, at, pixel_size, ember * glow)
}

// The color of whichever heading has most of the neighborhood.
fn tint_of(shares: Rgba) -> Rgb {
  squares = shares * shares
  votes = squares * squares * squares * squares
  sum = east_color * votes.r + south_color * votes.g + west_color * votes.b + north_color * votes.a
  sum / max(votes.r + votes.g + votes.b + votes.a, 1e-9)
}

// A wall is where the two leading headings are tied. Where it's too hot for any to lead, there are
// no domains, and so no walls.
fn wall_at(shares: Rgba, pixel_size: F32) -> F32 {
  (highs, lows) = (shares.rg().max(shares.ba()), shares.rg().min(shares.ba()))
  first = max(highs.x, highs.y)
  second = max(min(highs.x, highs.y), max(lows.x, lows.y))
  lead = first - second
  line = coverage(lead - 0.09, pixel_size * 0.8) * 0.7 + (1 - lead).powi(3) * 0.16
  line * smoothstep(0.6, 0.92, first + second)
}

// Each cell's magnet is a dart that points the way that it does.
fn needle_at(maps: Maps, at: Vec2, pixel_size: F32) -> F32 {
  shares = maps.headings.load(at.x.to_int_clamped(0, 999), at.y.to_int_clamped(0, 999))

  // A needle that's halfway through reversing has swung out to the side.
  reversing = shares.rg().min(shares.ba())
  forward = (shares.rg() - shares.ba() + reversing.perpendicular() * 2 + 0.001).normalize_or_zero()
  local = seen_along(at - at.map(floor) - 0.5, forward)
  sides = abs(local.y) * 0.96 + (local.x - 0.46) * 0.28
  notch = -0.22 - local.x - abs(local.y) * 0.8

  // Needles that are only a pixel or two long would shimmer, so they fade to their average.
  shading.mix(coverage(max(sides, notch), pixel_size), 0.25, smoothstep(0.2, 0.4, pixel_size))
}

fn ember_color(glow: F32) -> Rgb {
  rgb(0.25 + glow * 1.3, 0.02 + glow.powi(4) * 1.0, 0.04 * (1 - glow) + glow.powi(10) * 0.45)
}

// A flaw is a dark grain that's lit from the top left.
fn with_flaws(iron: Rgb, maps: Maps, at: Vec2, pixel_size: F32, firelight: Rgb) -> Rgb {
  depth = smooth_at(maps.matter, at, spread: 0.35).r
  if depth <= 0 { return iron }
  slope = depth - smooth_at(maps.matter, at - vec2(0.3, 0.4), spread: 0.35).r
  stone = rgb(0.03, 0.03, 0.04) + rgb(1.3, 1.25, 1.2) * saturate(slope).powi(2) + firelight * 0.03
  (iron * (1 - depth * 0.7)).mix(stone, coverage(0.48 - depth, pixel_size))
}
