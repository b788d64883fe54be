// A loop of 100 cells, given its leads at each coil on the way down and on the way up.
fn loop_of(down: fn(Int) -> Int, up: fn(Int) -> Int) -> Loop {
  leads = List.filled_by(81, k => down(40 - k)) + List.filled_by(80, k => up(k - 39))
  Loop { iron: 100, leads }
}

// A slab that jumps from one lead to the other at these two coils.
fn square_loop(falls_at: Int, rises_at: Int, top: Int = 90, bottom: Int = -87) -> Loop {
  loop_of(
    coil => if coil > falls_at { top } else { bottom },
    coil => if coil < rises_at { bottom } else { top },
  )
}

expect square_loop(-18, 15).reversal() == :reversed(Figures { remanence: 89, coercive_field: 16.5 })
expect square_loop(-40, 40).reversal() == :reversed(Figures { remanence: 89, coercive_field: 40.0 })
expect square_loop(39, -39).reversal() == :reversed(Figures { remanence: 0, coercive_field: 0.0 })

test "a reading of exactly 0 is a crossing, whatever follows" {
  afterward = each(50, 0, -50)
  measured = loop_of(
    coil => if coil > -17 {
      90
    } else if coil == -17 {
      0
    } else if coil > -30 {
      afterward
    } else {
      -87
    },
    coil => if coil < 15 { -87 } else if coil == 15 { 0 } else { -afterward },
  )

  expect measured.reversal() == :reversed(Figures { remanence: 89, coercive_field: 16.0 })
}

test "a loop that misses either crossing has partly reversed, if it has been on both sides of zero" {
  expect square_loop(-41, 15, bottom: 1).reversal() == :not_reversed
  expect square_loop(-18, 41).reversal() == :partly_reversed
  expect square_loop(40, 15).reversal() == :partly_reversed
  expect square_loop(-18, 15, bottom: 0).reversal() == :not_reversed
}

test "a slab with no iron reads 0 all the way round" {
  measured = Loop { iron: 0, leads: List.filled(161, 0) }
  expect measured.reversal() == :not_reversed
  expect measured.points().all(point => point.magnetization == 0.0)
}

test "a loop's points go from 40 down to -40 and back" {
  points = square_loop(-18, 15).points()
  expect [0, 1, 57, 58, 80, 81, 160].map(k => (points[k].field, points[k].magnetization)) == [
    (40.0, 0.9), (39.0, 0.9), (-17.0, 0.9), (-18.0, -0.87), (-40.0, -0.87), (-39.0, -0.87),
    (40.0, 0.9),
  ]
}

// README.md's words, with the readings as fractions and looked up by coil.
fn plain_reversal(down: Map<Int, F64>, up: Map<Int, F64>) -> (F64, F64)? {
  var downward: Int? = none, upward: Int? = none
  for coil in reverse -40..40 {
    if downward is none and down[coil + 1] > 0.0 and down[coil] <= 0.0 { downward = coil }
  }

  for coil in -39..=40 {
    if upward is none and up[coil - 1] < 0.0 and up[coil] >= 0.0 { upward = coil }
  }

  remanence = ((down[0] - up[0]) / 2.0 * 100.0 + 0.5).floor()
  (max(remanence, 0.0), max(F64(try upward - try downward) / 2.0, 0.0))
}

type Lead = Int where -4 <= it <= 4

// Each lead holds for a while, so that crossings fall anywhere, or nowhere.
test "the figures agree with a plain version" (runs: [(Lead, u8); 12]) {
  var leads = runs.flat_map(((lead, length)) => List.filled(Int(length % 50), Int(lead)))
  leads.grow_by(161, 0)
  leads.truncate(161)
  down = Map.of(List.filled_by(81, k => k), k => (40 - k, F64(leads[k]) / 4.0))
  up = Map.of(List.filled_by(81, k => k), k => (k - 40, F64(leads[80 + k]) / 4.0))
  plain = plain_reversal(down, up)
  has_two_sides = leads.any(lead => lead > 0) and leads.any(lead => lead < 0)
  match Loop { iron: 4, leads }.reversal() {
    :reversed(figures) => {
      expect plain == (F64(figures.remanence), F64(figures.coercive_field.units) / 10.0)
    }
    :partly_reversed => expect plain is none and has_two_sides
    :not_reversed => expect plain is none and not has_two_sides
  }
}
