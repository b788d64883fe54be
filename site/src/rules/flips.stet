// One instant of flipping. The cells take turns like the squares of a checkerboard, so a cell that
// flips has neighbors that stand still, and the price that it works out is the true one.
import ./cell { Cell, Heading }
import ./dice
import ./energy { Cells, cost_of, magnetic_energy }
import ./heat { Heat, Stores }
import ./lattice { Site, are_adjacent, column_of, columns, is_inner, row_of, site_count }

pub type Square = light | dark

fn square_of(site: Site) -> Square {
  if (column_of(site) + row_of(site)) % 2 == 0 { :light } else { :dark }
}

pub fn flip_squares(edit cells: Cells, edit stores: Stores, turn: Square, seed: u32) {
  spec cells_before = old cells
  spec stores_before = old stores
  claim magnetic_energy(cells) + stores.sum() == magnetic_energy(cells_before) + stores_before.sum()
  claim only_iron_turned(cells_before, cells)
  claim no_neighbors_flipped(cells_before, cells)
  claim each_paid_in_full(cells_before, stores_before, cells, stores)

  // The loop is the same as if every cell had chosen at once.
  claim every site in 0..site_count {
    cells[site] == next_cell(cells_before, site, stores_before[site], turn, seed)
  }

  for site in 0..site_count {
    // Each cell so far has chosen and paid as if it were the first.
    invariant every done in 0..site {
      cells[done] == next_cell(cells_before, done, stores_before[done], turn, seed)
        and stores[done] == stores_before[done] - full_cost(cells_before, done, cells[done])
    }

    // That's because its neighbors are all on the squares that stand still.
    invariant every other in 0..site_count {
      square_of(other) == turn or cells[other] == cells_before[other]
    }

    proof only_surroundings_matter(cells, cells_before, site, stores[site], turn, seed)
    heading = next_heading(cells, site, stores[site], turn, seed)
    if heading == cells[site].heading { continue }
    flipped = Cell { ..cells[site], heading }
    stores[site] -= cost_of(cells, site, flipped)
    cells[site] = flipped
  }
}

// Nothing but headings changed, and not those of a flaw, the crust or the outermost ring.
pub spec fn only_iron_turned(before: Cells, after: Cells) -> Bool {
  every site in 0..site_count {
    after[site] == Cell { ..before[site], heading: after[site].heading }
      and (after[site] == before[site] or (before[site].matter == :iron and is_inner(site)))
  }
}

pub spec fn no_neighbors_flipped(before: Cells, after: Cells) -> Bool {
  every a in 0..site_count {
    every b in 0..site_count {
      if are_adjacent(a, b) { after[a] == before[a] or after[b] == before[b] }
    }
  }
}

// Each cell's own store covered what its flip did to the whole slab's energy, and changed by that.
pub spec fn each_paid_in_full(before: Cells, had: Stores, after: Cells, has: Stores) -> Bool {
  every site in 0..site_count {
    cost = full_cost(before, site, after[site])
    cost <= had[site] and has[site] == had[site] - cost
  }
}

spec fn full_cost(cells: Cells, site: Site, changed: Cell) -> Int {
  magnetic_energy(cells.with_item_at(site, changed)) - magnetic_energy(cells)
}

spec fn next_cell(cells: Cells, site: Site, heat: Heat, turn: Square, seed: u32) -> Cell {
  Cell { ..cells[site], heading: next_heading(cells, site, heat, turn, seed) }
}

fn next_heading(cells: Cells, site: Site, heat: Heat, turn: Square, seed: u32) -> Heading {
  claim result == cells[site].heading
    or (square_of(site) == turn and is_inner(site) and cells[site].matter == :iron)
  claim result == cells[site].heading
    or full_cost(cells, site, Cell { ..cells[site], heading: result }) <= heat

  here = cells[site]
  if square_of(site) != turn or here.matter != :iron or not is_inner(site) { return here.heading }

  luck = dice.roll(seed, site)
  heading = heading_to_try(cells, site, luck >> 16)
  cost = cost_of(cells, site, Cell { ..here, heading })
  if cost <= stake(heat, luck) { heading } else { here.heading }
}

const sides: [Int; 4] = [1, columns, -1, -columns]

// A cell on a wall mostly tries to join a neighbor across it. Now and then it tries a heading at
// random, as other cells do, or it could never follow a field that none of its neighbors follows.
fn heading_to_try(cells: Cells, site: Site, luck: u32) -> Heading {
  proved require is_inner(site)

  first = Int(luck % 4)
  if (luck >> 2) % 8 == 0 { return Heading.all[first] }
  for side in first..first + 4 {
    neighbor = cells[site + sides[side % 4]]
    if neighbor.heading != cells[site].heading and neighbor.matter != :flaw {
      return neighbor.heading
    }
  }

  Heading.all[first]
}

// A cell's heat is shared at random among this many ways of shaking, and only one of them can turn
// its magnet. With fewer, a few strokes would heat the slab until it forgot them.
const heat_capacity = 40.0

const whole_share = 1024
type Share = Int where 0 <= it <= whole_share

// Equally likely sizes for that one share. They make a flip's chance fall off with its cost much as
// Boltzmann's law says.
const share_count = 4096

const shares: List<Share> = List.filled_by(share_count, rank => {
  chance_of_more = (F64(rank) + 0.5) / F64(share_count)
  fraction = 1.0 - chance_of_more.pow(1.0 / (heat_capacity - 1.0))
  (fraction * F64(whole_share)).to_int_clamped(0, whole_share)
})

// The most that a cell will spend at this instant.
fn stake(heat: Heat, luck: u32) -> Int {
  claim 0 <= result <= heat

  heat * shares[Int(luck % share_count)] / whole_share
}

// A cell whose neighbors haven't changed makes the same choice, at the same cost.
proof fn only_surroundings_matter(
  now: Cells,
  before: Cells,
  site: Site,
  heat: Heat,
  turn: Square,
  seed: u32,
) {
  require now[site] == before[site]
  require every other in 0..site_count { square_of(other) == turn or now[other] == before[other] }

  spec chosen = next_cell(before, site, heat, turn, seed)
  claim next_heading(now, site, heat, turn, seed) == chosen.heading
  claim full_cost(now, site, chosen) == full_cost(before, site, chosen)
  claim if chosen == before[site] { full_cost(before, site, chosen) == 0 }

  prove now.with_item_at(site, now[site]) == now
  prove before.with_item_at(site, before[site]) == before
  if square_of(site) != turn or not is_inner(site) { return }
  prove now[site - 1] == before[site - 1] and now[site + 1] == before[site + 1]
  prove now[site - columns] == before[site - columns]
    and now[site + columns] == before[site + columns]
  spec luck = dice.roll(seed, site) >> 16
  prove heading_to_try(now, site, luck) == heading_to_try(before, site, luck)
  spec tried = Cell { ..now[site], heading: heading_to_try(now, site, luck) }
  prove cost_of(now, site, tried) == cost_of(before, site, tried)
}
