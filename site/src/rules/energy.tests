import ./cell { Field }
import ./lattice { site_at }

fn all_east() -> Cells { List.filled(site_count, Cell { heading: :east }) }

expect measure(all_east()) == MagneticEnergy { in_walls: 0, in_field: 0 }

test "a cell inside a domain has four walls to pay for" {
  expect cost_of(all_east(), site_at(5, 5), Cell { heading: :north }) == 400
  expect cost_of(all_east(), site_at(5, 5), Cell { heading: :south }) == 400
  expect cost_of(all_east(), site_at(5, 5), Cell { heading: :west }) == 480
}

test "a wall is paid for by its length, except where it runs along a flaw" {
  var cells: Cells = List.filled_by(site_count, site => Cell {
    heading: if site % columns < 30 { :east } else { :west },
  })

  expect measure(cells).in_walls == 80 * 120
  cells[site_at(30, 7)].matter = :flaw
  expect measure(cells).in_walls == 79 * 120
}

test "a field favors the cells that point along it, and ignores flaws" {
  field = Field { x: 30, y: -7 }
  expect Cell { heading: :east, field }.field_energy() == -30
  expect Cell { heading: :west, field }.field_energy() == 30
  expect Cell { heading: :north, field }.field_energy() == -7
  expect Cell { heading: :south, field }.field_energy() == 7
  expect Cell { heading: :east, field, matter: :flaw }.field_energy() == 0
}
