// The magnetic energy of a whole slab, and what it costs to change one cell of it.
import ./cell { Cell, wall_between }
import ./lattice { Site, column_of, columns, is_inner, row_of, rows, site_count }

pub type Cells = List<Cell> where it.size == site_count

// This is the definition that the laws are about: every wall, and every cell in its field.
pub spec fn magnetic_energy(cells: Cells) -> Int { energy_before(cells, site_count) }

spec fn energy_before(cells: Cells, end: Int) -> Int {
  require 0 <= end <= site_count

  if end == 0 { return 0 }
  energy_before(cells, end - 1) + walls_of(cells, end - 1) + cells[end - 1].field_energy()
}

// A site owns the walls on its east and south sides, so each wall is counted once.
fn walls_of(cells: Cells, site: Site) -> Int {
  here = cells[site]
  east = if column_of(site) < columns - 1 { wall_between(here, cells[site + 1]) } else { 0 }
  south = if row_of(site) < rows - 1 { wall_between(here, cells[site + columns]) } else { 0 }
  east + south
}

pub data MagneticEnergy { in_walls: Int, in_field: Int }

pub fn measure(cells: Cells) -> MagneticEnergy {
  claim result.in_walls + result.in_field == magnetic_energy(cells)
  claim result.in_field == cells.sum(cell => cell.field_energy())

  var in_walls = 0, in_field = 0
  for site in 0..site_count {
    invariant in_walls + in_field == energy_before(cells, site)

    in_walls += walls_of(cells, site)
    in_field += cells[site].field_energy()
  }

  MagneticEnergy { in_walls, in_field }
}

// The full cost of putting another cell at a site. It's negative if the change releases energy.
pub fn cost_of(cells: Cells, site: Site, changed: Cell) -> Int {
  proved require is_inner(site)
  claim result == magnetic_energy(cells.with_item_at(site, changed)) - magnetic_energy(cells)

  proof only_neighbors_matter(cells, site, changed, site_count)
  energy_around(cells, site, changed) - energy_around(cells, site, cells[site])
}

fn energy_around(cells: Cells, site: Site, here: Cell) -> Int {
  proved require is_inner(site)

  here.field_energy()
    + wall_between(here, cells[site - columns])
    + wall_between(here, cells[site - 1])
    + wall_between(here, cells[site + 1])
    + wall_between(here, cells[site + columns])
}

// A change shows in the sum at three sites: the one above, the one to the west, and its own.
proof fn only_neighbors_matter(cells: Cells, site: Site, changed: Cell, end: Int) {
  require is_inner(site) and 0 <= end <= site_count

  spec after = cells.with_item_at(site, changed)
  spec above = walls_of(after, site - columns) - walls_of(cells, site - columns)
  spec west = walls_of(after, site - 1) - walls_of(cells, site - 1)
  spec own = walls_of(after, site)
    - walls_of(cells, site)
    + changed.field_energy()
    - cells[site].field_energy()
  claim energy_before(after, end) - energy_before(cells, end)
    == (if end > site - columns { above } else { 0 })
      + (if end > site - 1 { west } else { 0 })
      + (if end > site { own } else { 0 })

  if end > 0 { only_neighbors_matter(cells, site, changed, end - 1) }
}
