import ./cell { Field, Matter }
import ./lattice { site_at }
import ./slab { Slab }

const middle = site_at(60, 40)

fn all_east() -> Cells { List.filled(site_count, Cell { heading: :east }) }

fn each_holding(heat: Heat) -> Stores { List.filled(site_count, heat) }

test "a lone cell falls into line on its own turn, and keeps its walls' energy as heat" {
  var cells: Cells = all_east(), stores: Stores = each_holding(0)
  cells[middle].heading = :west
  flip_squares(edit cells, edit stores, :dark, 1)
  expect cells[middle].heading == :west
  flip_squares(edit cells, edit stores, :light, 1)
  expect cells == all_east()
  expect stores[middle] == 480
}

test "a cell that's one unit short can't flip, however rich its neighbors are" {
  var cells: Cells = all_east(), stores: Stores = each_holding(1_000_000)
  stores[middle] = 399
  for seed in 0..50 {
    flip_squares(edit cells, edit stores, :light, u32(seed))
    expect cells[middle].heading == :east and stores[middle] == 399
  }
}

test "in a very hot slab thousands flip at once, but never side by side" {
  var cells: Cells = all_east(), stores: Stores = each_holding(1_000_000)
  flip_squares(edit cells, edit stores, each(Square.light, Square.dark), 7)
  expect cells.count(cell => cell.heading != :east) > 3000
  for site in 0..site_count - columns {
    if cells[site].heading == :east { continue }
    expect cells[site + 1].heading == :east and cells[site + columns].heading == :east
  }
}

test "however hot it is, flaws and the outermost ring hold still, and all the rest can turn" {
  before: Cells = List.filled_by(site_count, site => Cell {
    heading: :east,
    matter: if site % 7 == 0 { :flaw } else { :iron },
  })

  var slab = Slab(before, each_holding(1_000_000_000), 1)
  var has_turned = List.filled(site_count, false)
  for _ in 0..60 {
    slab.flip()
    for site, cell in slab.cells {
      if cell != before[site] { has_turned[site] = true }
    }
  }

  for row in 0..80 {
    for column in 0..128 {
      site = site_at(column, row)
      is_free = 1 <= row <= 78 and 1 <= column <= 126 and before[site].matter == :iron
      expect has_turned[site] == is_free
    }
  }
}

test "only iron gives way to a field" {
  matter = each(Matter.iron, Matter.crust, Matter.flaw)
  var cells: Cells = all_east(), stores: Stores = each_holding(0)
  cells[middle] = Cell { heading: :east, matter, field: Field { x: -1000 } }
  for seed in 0..200 { flip_squares(edit cells, edit stores, :light, u32(seed)) }
  expect (cells[middle].heading == :west) == (matter == :iron)
}
