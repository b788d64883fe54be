import shading { Vec2, vec2 }
import ./controls { Tool }
import ./rules/cell { Heading }

const middle = vec2(64, 40)

fn World.run(edit self, steps: Int, controls: Controls = Controls {}) {
  for _ in 0..steps { @step(controls) }
}

fn World.stroke(edit self, from: Vec2, to: Vec2) {
  for k in 0..=60 {
    @step(Controls { pointer: from.mix(to, F32(k) / 60), is_pressed: true })
  }

  @run(5)
}

fn World.heat_around(self, at: Vec2) -> Int {
  sites = sites_within(at, 4)
  sites.sum(site => @slab.stores[site]) / sites.size
}

test "unless it's pressed on, the slab changes but its energy doesn't" {
  var world = World(each(Specimen.all), 1)
  before = world.slab.audit()
  world.run(30)
  world.run(30, Controls { pointer: middle })
  expect world.slab.audit() != before
  expect world.slab.audit().total() == before.total()
}

test "a tool that only hovers, or is pressed off the bench, leaves the books alone" {
  tool = each(Tool.all)
  var world = World(:lodestone, 1)
  before = copy world.slab.ledger
  for k in 0..10 { world.step(Controls { tool, pointer: middle + F32(k) }) }
  world.run(5, Controls { tool, is_pressed: true })
  expect world.slab.ledger == before

  // It takes a few flaws for one to land on a wall, and elsewhere they're free.
  world.run(20, Controls { tool, pointer: middle, is_pressed: true })
  expect world.slab.ledger != before
}

test "a steady coil turns cells, but puts in nothing more" {
  var world = World(:lodestone, 1)
  world.step(Controls { coil: 30 })
  before = world.slab.audit()
  expect world.slab.ledger.by_field != 0
  world.run(30, Controls { coil: 30, pointer: middle })
  expect world.slab.audit().in_field < before.in_field - 50_000
  expect world.slab.audit().total() == before.total()
}

test "the books close four steps after a stroke, whether it's let go or the tool is changed" {
  afterward = each(
    Controls {},
    Controls { pointer: middle },
    Controls { is_pressed: true },
    Controls { tool: :mend, pointer: middle, is_pressed: true },
  )

  var world = World(:pure_iron, 1)
  for k in 0..10 {
    world.step(Controls { pointer: middle + F32(k), is_pressed: true })
  }

  world.run(3, afterward)
  lifting = copy world.slab.ledger
  world.step(afterward)
  lifted = copy world.slab.ledger
  world.run(20, afterward)
  expect lifting != lifted and world.slab.ledger == lifted
}

test "a stroke leaves cells pointing the way that it went, and no field behind" {
  heading = each(Heading.all)
  along = vec2(F32(heading.x), F32(heading.y)) * 30
  var world = World(:lodestone, 1)
  world.stroke(middle - along, middle + along)
  iron =
    sites_within(middle, 5).map(site => world.slab.cells[site]).filter(cell => cell.matter == :iron)
  expect iron.count(cell => cell.heading == heading) * 10 > iron.size * 9
  expect world.slab.cells.all(cell => cell.field == Field {})
}

// Strokes a westward slab from edge to edge, lets go, and says whether the far end has turned.
fn is_stroked_to_the_end(cells_per_second: F32) -> Bool {
  var world = World(:lodestone, 1), x: F32 = 0
  world.run(120, Controls { coil: -40 })
  while x < 128 {
    world.step(Controls { pointer: vec2(x, 40), is_pressed: true })
    x += cells_per_second / 60
  }

  world.run(5)
  sites_within(vec2(120, 40), 3)
    .map(site => world.slab.cells[site])
    .all(cell => cell.heading == :east or cell.matter == :flaw)
}

test "the magnet keeps up with 156 cells a second, and doesn't finish a quicker stroke" {
  expect is_stroked_to_the_end(156) and not is_stroked_to_the_end(170)
}

test "stroking against a domain takes work, and leaves a warm streak" {
  var world = World(:lodestone, 1)
  world.run(120, Controls { coil: -40 })
  world.run(1)
  (work, heat) = (world.slab.ledger.by_field, world.heat_around(middle))
  world.stroke(vec2(30, 40), vec2(90, 40))
  expect world.slab.ledger.by_field > work + 100_000
  expect world.heat_around(middle) > heat + 50
}

test "the flame's heat spreads beyond its reach once it's gone" {
  var world = World(:pure_iron, 1)
  world.run(20, Controls { tool: :flame, pointer: middle, is_pressed: true })
  (center, beside) = (world.heat_around(middle), world.heat_around(middle + vec2(16, 0)))
  world.run(200)
  expect world.heat_around(middle) < center - 1000
  expect world.heat_around(middle + vec2(16, 0)) > beside + 150
}

test "a new slab takes one instant to a step, and eight once it's been touched" {
  var world = World(:pure_iron, 1)
  for (is_pressed, instants) in [(false, 1), (false, 1), (true, 8), (false, 8)] {
    var by_hand = copy world.slab
    for _ in 0..instants { by_hand.flip() }
    by_hand.trade_heat()
    world.step(Controls { is_pressed })
    expect world.slab.cells == by_hand.cells and world.slab.stores == by_hand.stores
  }
}

test "a slab that's left alone gains an instant every 150 steps, up to eight" {
  set_time_limit(5m)
  var world = World(:lodestone, 1), by_hand = copy world.slab
  for instants in [1, 2, 3, 4, 5, 6, 7, 8, 8] {
    for _ in 0..150 {
      for _ in 0..instants { by_hand.flip() }
      by_hand.trade_heat()
      world.step(Controls {})
      expect world.slab == by_hand
    }
  }
}

test "flaws come as their tool is pressed, and then at every fourth step" {
  var world = World(:pure_iron, 1), steps_with_flaws = List<Int>()
  world.run(2)
  for k in 0..12 {
    before = world.slab.cells.count(cell => cell.matter == :flaw)
    world.step(Controls { tool: :flaws, pointer: vec2(F32(10 + k * 9), 40), is_pressed: true })
    if world.slab.cells.count(cell => cell.matter == :flaw) > before {
      steps_with_flaws.push(world.steps)
    }
  }

  expect steps_with_flaws == [3, 5, 9, 13]
}

test "the room trades before any flip or trade, and ends a new slab's slow motion" {
  var world = World(:steel, 1)
  world.run(5)
  var by_hand = copy world.slab
  by_hand.trade_with_room()
  for _ in 0..8 { by_hand.flip() }
  by_hand.trade_heat()
  world.step(Controls { calls_room: true })
  expect world.slab == by_hand and world.slab.ledger.by_room < 0
}

// The flame sees to it that there's always heat to take.
test "the room trades for 300 steps from its last call" {
  set_time_limit(2m)
  flame = Controls { tool: :flame, pointer: middle, is_pressed: true }
  var world = World(:lodestone, 1)
  for step in 0..520 {
    before = copy world.slab.ledger
    world.step(Controls { ..flame, calls_room: step is 10 | 190 })
    expect world.slab.ledger.by_warming > before.by_warming
    expect (world.slab.ledger.by_room < before.by_room) == (10 <= step < 490)
  }
}

test "the books balance wherever the pointer goes" (moves: [(i8, i8, Bool, Coil); 3]) {
  var world = World(:pure_iron, 1)
  for (x, y, is_pressed, coil) in moves {
    world.step(Controls { pointer: middle + vec2(F32(x), F32(y)), is_pressed, coil })
    expect world.slab.audit().total() == world.slab.ledger.balance()
  }
}

// A tool that's held at an offset from the slab's middle, or off the bench, for up to five steps.
data Gesture {
  tool: Tool,
  offset: (i8, i8)?,
  is_pressed: Bool,
  coil: Coil?,
  calls_room: Bool,
  steps: Steps,
}

type Steps = Int where 1 <= it <= 5
type Gestures = List<Gesture> where it.size <= 8

test "any run of gestures leaves true books and true fields" (
  specimen: Specimen,
  seed: u32,
  gestures: Gestures,
) {
  set_time_limit(5m)
  var world = World(specimen, seed), controls = Controls {}, steps_since_stroke = 99

  // The gestures are over long before the room is.
  var has_called_room = false
  for gesture in gestures {
    controls = Controls {
      tool: gesture.tool,
      pointer: gesture.offset.map(((x, y)) => middle + vec2(F32(x), F32(y)) * 0.6),
      is_pressed: gesture.is_pressed,
      coil: gesture.coil else controls.coil,
    }

    if gesture.calls_room { has_called_room = true }
    for k in 0..gesture.steps {
      before = copy world
      world.step(Controls { ..controls, calls_room: gesture.calls_room and k == 0 })
      is_acting = controls.is_pressed and controls.pointer is not none
      steps_since_stroke = if is_acting and controls.tool == :magnet {
        0
      } else {
        steps_since_stroke + 1
      }

      given = if has_called_room { before.slab.stores.sum(plain_gift) } else { 0 }
      by_room = before.slab.ledger.by_room + given
      expect world.slab.ledger.by_room == by_room
      if not is_acting and steps_since_stroke > 4 and controls.coil == before.coil {
        expect world.slab.ledger == Ledger { ..before.slab.ledger, by_room }
      }

      expect world.slab.audit().total() == world.slab.ledger.balance()
      expect_true_fields(world, controls.coil)
      expect_flaws_only_from_tools(before.slab, world.slab, controls)
    }
  }
}

fn plain_gift(heat: Int) -> Int {
  if heat > 1500 { -((heat - 1500 + 39) / 40) } else { (1500 - heat + 39) / 40 }
}

// The world updates only the cells near the magnet, which could leave a stale field behind it.
fn expect_true_fields(world: World, coil: Coil) {
  for site, cell in world.slab.cells {
    pull = if is_inner(site) {
      world.magnet.field_at(center_of(site)) + vec2(F32(coil), 0)
    } else {
      Vec2.zero()
    }

    expect (F32(cell.field.x) - pull.x).abs() <= 0.5 and (F32(cell.field.y) - pull.y).abs() <= 0.5
  }
}

fn expect_flaws_only_from_tools(before: Slab, after: Slab, controls: Controls) {
  for site, cell in after.cells {
    if cell.matter == before.cells[site].matter { continue }
    expect controls.is_pressed
      and controls.tool == if cell.matter == :flaw { :flaws } else { :mend }
    expect controls.pointer is some(at) and (center_of(site) - at).length() < 11
  }
}
