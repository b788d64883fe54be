// Each cell has its own store of heat, and trades with its neighbors in whole units.
import ./dice
import ./lattice { Site, column_of, columns, row_of, rows, site_count }

// No cell is ever in debt.
pub type Heat = Int where it >= 0
pub type Stores = List<Heat> where it.size == site_count

// A trade moves one part in this many of the difference between two stores.
const resistance = 8

// Every pair of neighbors trades once. Heat would spread lopsidedly if the trading always began at
// the same corner, so the seed chooses between two.
pub fn spread(edit stores: Stores, seed: u32) {
  claim stores.sum() == (old stores).sum()

  (corner, step) = if seed % 2 == 0 { (0, 1) } else { (site_count - 1, -1) }
  for count in 0..site_count {
    invariant stores.sum() == (old stores).sum()

    site = corner + count * step
    luck = dice.roll(seed, site)
    if column_of(count) < columns - 1 { trade(edit stores, site, site + step, luck) }
    if row_of(count) < rows - 1 { trade(edit stores, site, site + columns * step, luck >> 16) }
  }
}

// Luck rounds the amount up or down, so that even a difference of one unit moves in the end.
fn trade(edit stores: Stores, a: Site, b: Site, luck: u32) {
  spec low = min(old stores[a], old stores[b])
  spec high = max(old stores[a], old stores[b])
  claim stores.sum() == (old stores).sum()

  // Heat never runs from the cooler cell to the warmer.
  claim low <= stores[a] <= high and low <= stores[b] <= high

  warmer = if stores[a] > stores[b] { a } else { b }
  cooler = a + b - warmer
  amount = (stores[warmer] - stores[cooler] + Int(luck % resistance)) / resistance
  stores[warmer] -= amount
  stores[cooler] += amount
}
