import ./rules/cell { Cell, Field, Matter }
import ./rules/heat { Heat }

fn slab_of(matter: Matter, heat: Size) -> Slab {
  Slab(List.filled(site_count, Cell { heading: :east, matter }), List.filled(site_count, heat), 1)
}

test "the plot's figures are means over the iron alone" {
  pattern = [
    Cell { heading: :west, field: Field { x: 10, y: 99 } },
    Cell { heading: :west, field: Field { x: 20 } },
    Cell { heading: :east, field: Field { x: -6 } },
    Cell { heading: :south },
    Cell { heading: :east, matter: :flaw, field: Field { x: 500 } },
    Cell { heading: :east, matter: :crust, field: Field { x: 700 } },
    Cell { heading: :east, matter: :flaw },
    Cell { heading: :east, matter: :crust },
  ]

  slab = Slab(List.filled_by(site_count, site => pattern[site % 8]), List.filled(site_count, 0), 1)
  expect Reading(slab).response == Response { field: 6.0, magnetization: -0.25, southward: 0.25 }
}

expect Reading(slab_of(:flaw, 0)).response == Response { field: 0.0, magnetization: 0.0 }

expect not Reading(slab_of(:iron, 2700)).is_overheated()
expect Reading(slab_of(:iron, 2701)).is_overheated()

test "the mean heat is over every cell, and a half is rounded up" {
  (warmer_cells, mean) = each((5119, 1500), (5120, 1501))
  stores: List<Heat> =
    List.filled_by(site_count, site => if site < warmer_cells { 1501 } else { 1500 })
  cells = List.filled(site_count, Cell { heading: :east, matter: :flaw })
  expect Reading(Slab(cells, stores, 1)).mean_heat() == mean
}
