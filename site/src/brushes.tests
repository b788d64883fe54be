import shading { vec2 }
import ./rules/lattice { site_at }
import ./rules/room { room_heat }
import ./specimens { Specimen }

const middle = vec2(64, 40)

fn hold(tool: Tool, edit slab: Slab, steps: Int) {
  var rng = random.new(1)
  for _ in 0..steps { apply(tool, edit slab, middle, edit rng) }
}

test "flaws land near the pointer, and can be mended" {
  var slab = Specimen.pure_iron.cut(1)
  hold(:flaws, edit slab, 10)
  near = sites_within(middle, 11).count(site => slab.cells[site].matter == :flaw)
  expect 10 < near and near == slab.cells.count(cell => cell.matter == :flaw)
  hold(:mend, edit slab, 1)
  expect slab.cells == Specimen.pure_iron.cut(1).cells and slab.ledger.by_flaws == 0
}

test "the flame and the ice bring cells close to their own heat, and never past it" {
  var slab = Specimen.lodestone.cut(1)
  hold(:flame, edit slab, 200)
  expect 8900 < slab.stores[site_at(64, 40)] <= 9000
  hold(:ice, edit slab, 200)
  expect 600 <= slab.stores[site_at(64, 40)] < 700
  expect slab.stores[site_at(10, 10)] == room_heat
}
