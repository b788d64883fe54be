import shading { vec2 }
import ./controls { Tool }
import ./hysteresis { Figures }
import ./lesson
import ./readings { Reading }
import ./rules/cell { Cell, Heading }
import ./rules/lattice { is_inner }

const middle = vec2(64, 40)

fn Rig.run(edit self, steps: Int, controls: Controls = Controls {}) {
  for _ in 0..steps { @step_by_hand(controls) }
}

// Presses a tool once at each of a grid of places, which reach every cell.
fn Rig.go_over(edit self, tool: Tool, coil: Coil = 0) {
  for y in 0..=80 by 10 {
    for x in 0..=130 by 10 {
      @step_by_hand(Controls { tool, pointer: vec2(F32(x), F32(y)), is_pressed: true, coil })
    }
  }
}

fn Rig.finish(edit self, hand: Controls = Controls {}) -> Measurement {
  loop {
    if @step_sweep(hand) is :finished(found) { return found }
  }
}

fn Rig.measure(edit self, speed: Speed) -> Measurement {
  @start_sweep(speed)
  found = @finish()
  expect found.work == count_area(found.curve)
  expect @world.slab.audit().total() == @world.slab.ledger.balance()
  found
}

fn count_area(curve: Loop) -> Int { curve.leads[..80].sum() - curve.leads[80..160].sum() }

fn figures_of(found: Measurement) -> Figures {
  :reversed(figures) = found.curve.reversal() else panic("it lacks a crossing")
  figures
}

fn count_iron(world: World, heading: Heading) -> Int {
  world.slab.cells.count(cell => cell.matter == :iron and cell.heading == heading)
}

fn count_lead(world: World) -> Int { count_iron(world, :east) - count_iron(world, :west) }

// README.md's words, carried out by a person with a very steady hand.
fn measure_by_hand(edit world: World, specimen: Specimen, speed: Speed) -> Measurement {
  for _ in 0..180 { world.step(Controls { coil: 40 }) }
  began = copy world.slab
  var leads: List<Int> = [count_lead(world)], area = 0
  for coil in List.filled_by(80, k => 39 - k) + List.filled_by(80, k => k - 39) {
    area += (world.coil - coil) * count_lead(world)
    for _ in 0..if speed == :slow { 12 } else { 3 } { world.step(Controls { coil }) }
    leads.push(count_lead(world))
  }

  expect world.slab.ledger == Ledger { ..began.ledger, by_field: began.ledger.by_field + area }
  flaws = began.cells.count(cell => cell.matter == :flaw)
  Measurement {
    specimen,
    speed,
    flaws: (F64(flaws) / 98.28).round().to_int_clamped(0, 100),
    mean_heat: (began.stores.sum() + 5120) / 10_240,
    work: area,
    heat_gained: world.slab.stores.sum() - began.stores.sum(),
    curve: Loop { iron: 9828 - flaws, leads },
  }
}

// The tool is still down as the sweep starts, and the page wrongly goes on saying so, and calling
// the room.
test "a sweep does and finds just what the coil would by hand, whatever came before it" {
  set_time_limit(5m)
  (speed, tool, coil) =
    each((Speed.slow, Tool.magnet, 0), (:quick, :magnet, 40), (:quick, :flaws, -40))
  hand = Controls { tool, pointer: middle, is_pressed: true, coil }
  var rig = Rig(:lodestone, 3)
  rig.start_sweep(:quick)
  for _ in 0..200 { _ = rig.step_sweep(Controls {}) }
  rig.run(10, hand)

  var by_hand = copy rig.world
  rig.start_sweep(speed)
  expect rig.finish(Controls { ..hand, calls_room: true })
    == measure_by_hand(edit by_hand, :lodestone, speed)
  expect rig.world.slab == by_hand.slab and rig.world.steps == by_hand.steps
}

test "steel is harder than lodestone, and lodestone than pure iron" {
  set_time_limit(5m)
  (specimen, flaws, field, work) = each(
    (Specimen.pure_iron, (0, 0), (70, 110), (290_000, 380_000)),
    (:lodestone, (8, 12), (140, 195), (480_000, 600_000)),
    (:steel, (20, 25), (200, 250), (550_000, 660_000)),
  )

  var rig = Rig(specimen, 2)
  found = rig.measure(:slow)
  expect rig.world.steps == 35 * 60
  expect flaws.0 <= found.flaws <= flaws.1 and 1520 <= found.mean_heat <= 1600
  expect figures_of(found).remanence >= 80
  expect field.0 <= figures_of(found).coercive_field.units <= field.1
  expect work.0 <= found.work <= work.1
  expect (found.heat_gained - found.work).abs() * 100 <= found.work
}

test "a quick sweep makes pure iron look hard" {
  set_time_limit(2m)
  var rig = Rig(:pure_iron, 2)
  found = rig.measure(:quick)
  expect rig.world.steps == 11 * 60
  expect 19.0 <= figures_of(found).coercive_field <= 25.0 and 780_000 <= found.work <= 910_000
}

test "steel whose flaws are all mended is as soft as pure iron" {
  set_time_limit(5m)
  var rig = Rig(:steel, 2)
  rig.go_over(:mend)
  found = rig.measure(:slow)
  expect found.specimen == :steel and found.flaws == 0 and found.curve.iron == 9828
  expect 7.0 <= figures_of(found).coercive_field <= 11.0
}

test "a hot lodestone is soft" {
  set_time_limit(5m)
  var rig = Rig(:lodestone, 2)
  while Reading(rig.world.slab).mean_heat() < 3200 { rig.go_over(:flame) }
  found = rig.measure(:slow)
  expect 3200 < found.mean_heat < 3600
  expect figures_of(found).coercive_field < 12.0 and found.work < 350_000
}

test "iced steel doesn't reverse, and still has its loop and its work" {
  set_time_limit(5m)
  var rig = Rig(:steel, 2)
  rig.run(180, Controls { coil: 40 })
  while Reading(rig.world.slab).mean_heat() >= 700 { rig.go_over(:ice, coil: 40) }
  found = rig.measure(:quick)
  expect found.curve.reversal() == :not_reversed and found.work > 0 and found.heat_gained > 0
}

test "a sweep that cuts into the lesson's stroke has none of the stroke's work" {
  set_time_limit(2m)
  var rig = Rig(lesson.specimen, lesson.seed)
  while rig.world.steps < 5 * 60 and lesson.cue_at(rig.world.steps) is some(cue) {
    rig.step_by_hand(cue.controls)
  }

  expect not rig.world.magnet.is_clear()
  found = rig.measure(:quick)
  expect found.specimen == :lodestone
}

test "a slab that's all flaws didn't reverse" {
  cells = List.filled_by(site_count, site => Cell {
    heading: :east,
    matter: if is_inner(site) { :flaw } else { :crust },
  })

  tally = Tally(Slab(cells, List.filled(site_count, 7), 1))
  found = sum_up(:steel, :slow, List.filled(161, tally))
  expect found.flaws == 100 and found.mean_heat == 7
  expect found.curve.leads.all(lead => lead == 0) and found.curve.reversal() == :not_reversed
}

test "the room ends a sweep, and takes no part in the next" {
  set_time_limit(2m)
  var rig = Rig(:lodestone, 2)
  rig.start_sweep(:quick)
  for _ in 0..400 { _ = rig.step_sweep(Controls {}) }
  rig.step_by_hand(Controls { calls_room: true })
  expect rig.sweep is none
  while rig.world.is_room_at_work() { rig.run(1) }
  taken = rig.world.slab.ledger.by_room
  expect 1490 <= Reading(rig.world.slab).mean_heat() <= 1510
  _ = rig.measure(:quick)
  expect taken < 0 and rig.world.slab.ledger.by_room == taken
}
