// The slab is a rectangle of cells, whose sites are numbered in rows from the top left.

pub const columns = 128
pub const rows = 80
pub const site_count = columns * rows

pub type Site = Int where 0 <= it < site_count

pub fn site_at(column: Int, row: Int) -> Site {
  require 0 <= column < columns and 0 <= row < rows

  row * columns + column
}

pub fn column_of(site: Site) -> Int { site % columns }

pub fn row_of(site: Site) -> Int { site / columns }

// An inner site has a neighbor on all four sides.
pub fn is_inner(site: Site) -> Bool {
  0 < column_of(site) < columns - 1 and 0 < row_of(site) < rows - 1
}

// Two cells are adjacent if they share a side.
pub spec fn are_adjacent(a: Site, b: Site) -> Bool {
  (column_of(a) - column_of(b)).abs() + (row_of(a) - row_of(b)).abs() == 1
}

// The laws and the code both find their way by these functions, so a slip in one would go unseen.
pub proof fn sites_form_a_rectangle(column: Int, row: Int) {
  require 0 <= column < columns and 0 <= row < rows

  spec site = site_at(column, row)
  claim column_of(site) == column and row_of(site) == row
  claim is_inner(site) == (column != 0 and row != 0 and column != columns - 1 and row != rows - 1)
}
