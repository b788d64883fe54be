// Each cell has its own store of heat, and trades with its neighbors in whole units.
import ./dice
import ./lattice { Site, are_adjacent, column_of, columns, row_of, rows, site_count }

// No cell is ever in debt.
pub type Heat = Int where it >= 0
pub type Stores = List<Heat> where it.size == site_count

// A trade moves one part in this many of the difference between two stores.
const resistance = 8

// Every pair of neighbors trades once. Heat would spread lopsidedly if the trading always began at
// the same corner, so the seed chooses between two.
pub fn spread(edit stores: Stores, seed: u32) {
  claim stores.sum() == (old stores).sum()
  claim comes_by_trades(old stores, stores, pair_count)
  claim has_no_new_extremes(old stores, stores)

  (corner, step) = if seed % 2 == 0 { (0, 1) } else { (site_count - 1, -1) }
  for count in 0..site_count {
    // Each site so far has traded across and down, but for those in the last column or row.
    invariant comes_by_trades(
      old stores,
      stores,
      count - count / columns + min(count, site_count - columns),
    )

    site = corner + count * step
    luck = dice.roll(seed, site)
    if column_of(count) < columns - 1 { trade(edit stores, site, site + step, luck) }
    if row_of(count) < rows - 1 { trade(edit stores, site, site + columns * step, luck >> 16) }
  }
}

pub const pair_count = (columns - 1) * rows + columns * (rows - 1)

// That many trades, one after another, are all that happened.
pub spec fn comes_by_trades(before: Stores, after: Stores, count: Int) -> Bool {
  if count <= 0 { return after == before }
  any between: Stores {
    comes_by_trades(before, between, count - 1) and is_one_trade(between, after)
  }
}

spec fn is_one_trade(before: Stores, after: Stores) -> Bool {
  any a in 0..site_count {
    any b in 0..site_count { are_adjacent(a, b) and have_traded(before, after, a, b) }
  }
}

// Just these two stores changed. An eighth of their difference, rounded up or down, went from the
// warmer to the cooler.
spec fn have_traded(before: Stores, after: Stores, a: Site, b: Site) -> Bool {
  given = before[a] - after[a]
  after[b] == before[b] + given
    and (given * 8 - (before[a] - before[b])).abs() < 8
    and every other in 0..site_count { other == a or other == b or after[other] == before[other] }
}

// Heat never gathers by itself. No cell ends up hotter than the hottest was, or colder than the
// coldest.
pub spec fn has_no_new_extremes(before: Stores, after: Stores) -> Bool {
  every heat in after { (before.min() else 0) <= heat <= (before.max() else 0) }
}

// Luck rounds the amount up or down, so that even a difference of one unit moves in the end.
fn trade(edit stores: Stores, a: Site, b: Site, luck: u32) {
  proved require are_adjacent(a, b)
  spec low = min(old stores[a], old stores[b])
  spec high = max(old stores[a], old stores[b])
  claim stores.sum() == (old stores).sum()
  claim have_traded(old stores, stores, a, b)
  claim is_one_trade(old stores, stores)

  // Heat never runs from the cooler cell to the warmer.
  claim low <= stores[a] <= high and low <= stores[b] <= high

  warmer = if stores[a] > stores[b] { a } else { b }
  cooler = a + b - warmer
  amount = (stores[warmer] - stores[cooler] + Int(luck % resistance)) / resistance
  stores[warmer] -= amount
  stores[cooler] += amount
}
