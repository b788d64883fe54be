import random
import ./lattice { site_at }

fn after_spreading(from: Site, times: Int) -> Stores {
  var stores: Stores = List.filled(site_count, 0)
  stores[from] = 1_000_000
  for time in 0..times { spread(edit stores, dice.roll(1, time)) }
  stores
}

test "a hot spot spreads about as far in every direction" {
  stores = after_spreading(site_at(60, 40), 60)
  around = [site_at(55, 40), site_at(65, 40), site_at(60, 35), site_at(60, 45)]

  // A bell curve with a variance of 17 has about 4,500 units at five cells from its middle.
  expect around.all(site => 4300 < stores[site] < 4700)
  expect stores[site_at(10, 10)] == 0
}

test "heat doesn't leak from one side of the slab to the other" {
  stores = after_spreading(site_at(columns - 1, 40), 20)
  expect stores[site_at(columns - 2, 40)] > 0
  expect stores[site_at(0, 41)] == 0
}

// Each pair of neighbors trades once, starting at the top left, and nothing is rounded.
fn plain_spread(stores: [Heat]) -> List<F64> {
  var exact = stores.map(heat => F64(heat))
  for y in 0..80 {
    for x in 0..128 {
      for (across, down) in [(x + 1, y), (x, y + 1)] {
        if across == 128 or down == 80 { continue }
        given = (exact[y * 128 + x] - exact[down * 128 + across]) / 8.0
        exact[y * 128 + x] -= given
        exact[down * 128 + across] += given
      }
    }
  }

  exact
}

test "every pair of neighbors trades once, starting from one corner or the other" (seed: u32) {
  var rng = random.new(seed)
  before: Stores = List.filled_by(site_count, _ => rng.below(1_000_000))
  var stores: Stores = copy before
  spread(edit stores, seed)
  exact = if seed % 2 == 0 {
    plain_spread(before)
  } else {
    plain_spread(before.reversed()).reversed()
  }

  // A cell has four trades, each rounded by less than a unit.
  for site, heat in stores { expect (F64(heat) - exact[site]).abs() < 4.0 }
}
