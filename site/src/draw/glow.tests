// These work out each cell's glow as the shaders do, but on the CPU, where many slabs can be tried.
import random { Rng }
import shading { vec2 }
import ../brushes
import ../plane { slab_size }
import ../rules/cell { Cell }
import ../rules/heat { Stores }

test "iron glows if it's warmer than the rest, has just warmed or is very hot, and not otherwise" {
  expect glow_of(Warmth { heat: 1500 }) == 0 and glow_of(Warmth { heat: 2300 }) == 0
  expect glow_of(Warmth { heat: 1500, excess: -300, rise: -300 }) == 0
  expect glow_of(Warmth { heat: 1700, excess: 200 }) > 0.4
  expect glow_of(Warmth { heat: 1550, rise: 50 }) > 0.4
  expect glow_of(Warmth { heat: 4600 }) > 0.5 and glow_of(Warmth { heat: 9000 }) > 0.99
}

test "a warmth is the same after it's been a color" {
  warmth = Warmth { heat: 1, excess: 2, rise: 3, room_trades: 4 }
  expect Warmth.from_color(warmth.to_color()) == warmth
}

test "the extra heat for a streak gives that streak" {
  part = F32(each(0..8))
  expect (streak_of(extra_heat_for(part, 8)) - part / 8).abs() < 0.001
}

fn slab_with(stores: Stores) -> Slab {
  Slab(List.filled(site_count, Cell { heading: :east }), stores, 1)
}

const steps_per_frame = 4

fn draw_frame(edit warmth: List<Warmth>, slab: Slab, room_trades: Size = 0) {
  exposure = Exposure(slab, room_trades, F32(steps_per_frame) / 60)
  for site, heat in slab.stores {
    warmth[site] = next_warmth(warmth[site], F32(heat), exposure)
  }
}

// No cell flips here, so the ice is the only thing that could make one glow.
test "however a slab is iced, none of its iron that's at room heat glows" (seed: u32) {
  set_time_limit(5m)
  var rng = random.new(seed), slab = slab_with(List.filled(site_count, 1500))
  var warmth = List.filled(site_count, Warmth {})
  draw_frame(edit warmth, slab)
  for _ in 0..12 {
    at = vec2(F32(rng.float()), F32(rng.float())) * slab_size
    steps_held = 1 + rng.below(40)
    for step in 0..40 {
      if step < steps_held { brushes.apply(:ice, edit slab, at, edit rng) }
      slab.trade_heat()
      if step % steps_per_frame != 0 { continue }
      draw_frame(edit warmth, slab)
      for site, heat in slab.stores {
        if heat == 1500 { expect glow_of(warmth[site]) == 0 }
      }
    }
  }
}

// The slab has five bands, so the third warmest is its median. None is hot enough to glow for that.
type Mild = Int where 0 <= it <= 2400

test "steady iron glows only as far as it's above both most of the slab and room heat" (
  bands: [Mild; 5],
) {
  band_size = site_count / 5
  slab = slab_with(List.filled_by(site_count, site => bands[site / band_size]))
  var warmth = List.filled(site_count, Warmth {})
  for _ in 0..2 { draw_frame(edit warmth, slab) }
  for k, heat in bands {
    excess = min(heat - bands.sorted()[2], heat - 1500)
    expected = glow_of(Warmth { heat: F32(heat), excess: F32(excess) })
    expect (glow_of(warmth[k * band_size]) - expected).abs() < 0.001
  }
}

fn scattered_slab(hottest: Int, edit rng: Rng) -> Slab {
  slab_with(List.filled_by(site_count, _ => rng.below(hottest + 1)))
}

// Each cell has a past of its own: it had one heat, and a second ago it jumped to another. Only the
// room acts after that, and a frame may follow any number of its trades.
test "whatever heat a cell has and had, it only dims while the room works on it" {
  set_time_limit(5m)
  var rng = random.new(1), warmth = List.filled(site_count, Warmth {})
  hottest = each(1400, 2400, 4000, 9000, 20_000)
  draw_frame(edit warmth, scattered_slab(hottest, edit rng))
  var slab = scattered_slab(hottest, edit rng)
  for _ in 0..15 { draw_frame(edit warmth, slab) }

  var dimmest = warmth.map(glow_of), room_trades: Size = 0
  expect dimmest.count(glow => glow > 0.2) > 1000
  for _ in 0..150 {
    for _ in 0..rng.below(steps_per_frame + 1) {
      slab.trade_with_room()
      room_trades += 1
    }

    draw_frame(edit warmth, slab, room_trades: room_trades)
    for site, glow in warmth.map(glow_of) {
      expect glow < dimmest[site] + 0.002
      dimmest[site] = min(dimmest[site], glow)
    }
  }

  expect dimmest.all(glow => glow == 0)
}

// The heat is about what a stroke leaves, and the slab is past its frost by the time that it comes.
test "heat that iron gains while the room is at work glows, whether the slab is warm or cold" {
  set_time_limit(5m)
  (heat, frames) = each((1500, 0), (2300, 0), (2300, 10), (5000, 30), (1300, 0), (700, 15))
  var slab = slab_with(List.filled(site_count, heat)), warmth = List.filled(site_count, Warmth {})
  draw_frame(edit warmth, slab)
  for frame in 0..frames + 3 {
    if frame == frames { slab.warm(0, 100) }
    for _ in 0..steps_per_frame { slab.trade_with_room() }
    draw_frame(edit warmth, slab, room_trades: (frame + 1) * steps_per_frame)
  }

  expect glow_of(warmth[0]) > 0.5 and glow_of(warmth[1]) == 0
}
