import ./lattice { site_at }

fn after_spreading(from: Site, times: Int) -> Stores {
  var stores: Stores = List.filled(site_count, 0)
  stores[from] = 1_000_000
  for time in 0..times { spread(edit stores, dice.roll(1, time)) }
  stores
}

test "a hot spot spreads about as far in every direction" {
  stores = after_spreading(site_at(60, 40), 60)
  around = [site_at(55, 40), site_at(65, 40), site_at(60, 35), site_at(60, 45)]

  // A bell curve with a variance of 17 has about 4,500 units at five cells from its middle.
  expect around.all(site => 4300 < stores[site] < 4700)
  expect stores[site_at(10, 10)] == 0
}

test "heat doesn't leak from one side of the slab to the other" {
  stores = after_spreading(site_at(columns - 1, 40), 20)
  expect stores[site_at(columns - 2, 40)] > 0
  expect stores[site_at(0, 41)] == 0
}
