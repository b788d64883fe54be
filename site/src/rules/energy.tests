import random
import ./cell { Field, Heading, Matter }
import ./lattice { site_at }

fn all_east() -> Cells { List.filled(site_count, Cell { heading: :east }) }

expect measure(all_east()) == MagneticEnergy { in_walls: 0, in_field: 0 }

test "a cell inside a domain has four walls to pay for" {
  expect cost_of(all_east(), site_at(5, 5), Cell { heading: :north }) == 400
  expect cost_of(all_east(), site_at(5, 5), Cell { heading: :south }) == 400
  expect cost_of(all_east(), site_at(5, 5), Cell { heading: :west }) == 480
}

test "a wall is paid for by its length, except where it runs along a flaw" {
  var cells: Cells = List.filled_by(site_count, site => Cell {
    heading: if site % columns < 30 { :east } else { :west },
  })

  expect measure(cells).in_walls == 80 * 120
  cells[site_at(30, 7)].matter = :flaw
  expect measure(cells).in_walls == 79 * 120
}

test "a field favors the cells that point along it, and ignores flaws" {
  field = Field { x: 30, y: -7 }
  expect Cell { heading: :east, field }.field_energy() == -30
  expect Cell { heading: :west, field }.field_energy() == 30
  expect Cell { heading: :north, field }.field_energy() == -7
  expect Cell { heading: :south, field }.field_energy() == 7
  expect Cell { heading: :east, field, matter: :flaw }.field_energy() == 0
}

// The README's rule, with none of the code's helpers. It meets each wall from both sides.
fn plain_measure(cells: Cells) -> MagneticEnergy {
  var twice_the_walls = 0, in_field = 0
  for y in 0..80 {
    for x in 0..128 {
      here = cells[y * 128 + x]
      if here.matter == :flaw { continue }
      in_field -= Int(here.field.x) * here.heading.x + Int(here.field.y) * here.heading.y
      for (across, down) in [(x + 1, y), (x - 1, y), (x, y + 1), (x, y - 1)] {
        if not (0 <= across < 128 and 0 <= down < 80) { continue }
        there = cells[down * 128 + across]
        if there.matter == :flaw or there.heading == here.heading { continue }
        is_opposite = there.heading.x == -here.heading.x and there.heading.y == -here.heading.y
        twice_the_walls += if is_opposite { 120 } else { 100 }
      }
    }
  }

  MagneticEnergy { in_walls: twice_the_walls / 2, in_field }
}

test "every wall is counted once, right up to the edges, and none wraps around" (seed: u32) {
  var rng = random.new(seed)
  cells: Cells = List.filled_by(site_count, _ => Cell {
    heading: Heading.all[rng.below(4)],
    matter: Matter.all[rng.below(3)],
    field: Field { x: i16(rng.below(401) - 200), y: i16(rng.below(401) - 200) },
  })

  expect measure(cells) == plain_measure(cells)
}
