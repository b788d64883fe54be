import shading { Vec2, vec2 }
import ./controls { Tool }
import ./rules/cell { Heading }

const middle = vec2(64, 40)

fn World.run(edit self, steps: Int, controls: Controls = Controls {}) {
  for _ in 0..steps { @step(controls) }
}

fn World.stroke(edit self, from: Vec2, to: Vec2) {
  for k in 0..=60 {
    @step(Controls { pointer: from.mix(to, F32(k) / 60), is_pressed: true })
  }

  @run(5)
}

fn World.heat_around(self, at: Vec2) -> Int {
  sites = sites_within(at, 4)
  sites.sum(site => @slab.stores[site]) / sites.size
}

test "unless it's pressed on, the slab changes but its energy doesn't" {
  var world = World(each(Specimen.all), 1)
  before = world.slab.audit()
  world.run(30)
  world.run(30, Controls { pointer: middle })
  expect world.slab.audit() != before
  expect world.slab.audit().total() == before.total()
}

test "a tool that only hovers, or is pressed off the bench, leaves the books alone" {
  tool = each(Tool.all)
  var world = World(:lodestone, 1)
  before = copy world.slab.ledger
  for k in 0..10 { world.step(Controls { tool, pointer: middle + F32(k) }) }
  world.run(5, Controls { tool, is_pressed: true })
  expect world.slab.ledger == before

  // It takes a few flaws for one to land on a wall, and elsewhere they're free.
  world.run(20, Controls { tool, pointer: middle, is_pressed: true })
  expect world.slab.ledger != before
}

test "a steady coil turns cells, but puts in nothing more" {
  var world = World(:lodestone, 1)
  world.step(Controls { coil: 30 })
  before = world.slab.audit()
  expect world.slab.ledger.by_field != 0
  world.run(30, Controls { coil: 30, pointer: middle })
  expect world.slab.audit().in_field < before.in_field - 50_000
  expect world.slab.audit().total() == before.total()
}

test "the books close four steps after a stroke, whether it's let go or the tool is changed" {
  afterward = each(
    Controls {},
    Controls { pointer: middle },
    Controls { is_pressed: true },
    Controls { tool: :mend, pointer: middle, is_pressed: true },
  )

  var world = World(:pure_iron, 1)
  for k in 0..10 {
    world.step(Controls { pointer: middle + F32(k), is_pressed: true })
  }

  world.run(3, afterward)
  lifting = copy world.slab.ledger
  world.step(afterward)
  lifted = copy world.slab.ledger
  world.run(20, afterward)
  expect lifting != lifted and world.slab.ledger == lifted
}

test "a stroke leaves cells pointing the way that it went, and no field behind" {
  heading = each(Heading.all)
  along = vec2(F32(heading.x), F32(heading.y)) * 30
  var world = World(:lodestone, 1)
  world.stroke(middle - along, middle + along)
  iron =
    sites_within(middle, 5).map(site => world.slab.cells[site]).filter(cell => cell.matter == :iron)
  expect iron.count(cell => cell.heading == heading) * 10 > iron.size * 9
  expect world.slab.cells.all(cell => cell.field == Field {})
}

test "stroking against a domain takes work, and leaves a warm streak" {
  var world = World(:lodestone, 1)
  world.run(120, Controls { coil: -40 })
  world.run(1)
  (work, heat) = (world.slab.ledger.by_field, world.heat_around(middle))
  world.stroke(vec2(30, 40), vec2(90, 40))
  expect world.slab.ledger.by_field > work + 100_000
  expect world.heat_around(middle) > heat + 50
}

test "the books balance wherever the pointer goes" (moves: [(i8, i8, Bool, Coil); 3]) {
  var world = World(:pure_iron, 1)
  for (x, y, is_pressed, coil) in moves {
    world.step(Controls { pointer: middle + vec2(F32(x), F32(y)), is_pressed, coil })
    expect world.slab.audit().total() == world.slab.ledger.balance()
  }
}
