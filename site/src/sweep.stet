// Measuring. A sweep works the same coil that a person has, and counts the slab as it goes.
import ./controls { Coil, Controls }
import ./hysteresis { Loop, Setting, area_of, coil_at, last_setting }
import ./rounding { rounded }
import ./rules/lattice { columns, rows, site_count }
import ./rules/slab { Ledger, Slab }
import ./specimens { Specimen }
import ./world { World, lead_of, steps_per_second }

pub table Speed | label: Str | settings_per_second: Int {
  slow          | "Slow"     | 5
  quick         | "Quick"    | 20
}

const hold_seconds = 3

// What a finished sweep found. `flaws` is a percentage.
pub data Measurement {
  specimen: Specimen,
  speed: Speed,
  flaws: Int,
  mean_heat: Int,
  work: Int,
  heat_gained: Int,
  curve: Loop,
}

// The slab and its books, as a setting ended.
data Tally { iron: Size, lead: Int, heat: Int, ledger: Ledger }

fn Tally.new(slab: Slab) -> Tally {
  claim result.lead == lead_of(slab.cells)
    and result.heat == slab.stores.sum()
    and result.ledger == slab.ledger

  Tally {
    iron: slab.cells.count(cell => cell.matter == :iron),
    lead: lead_of(slab.cells),
    heat: slab.audit().as_heat,
    ledger: slab.ledger,
  }
}

// There's a tally for each setting that has ended, and `steps` have been taken at the next.
data Sweep { speed: Speed, tallies: List<Tally> = [], steps: Size = 0 }

fn Sweep.steps_due(self) -> Int {
  if @tallies.is_empty() { return hold_seconds * steps_per_second }
  steps_per_second / @speed.settings_per_second
}

// Since a setting's tally, the books have gained the work of the coil's next change and nothing
// else.
spec fn is_one_change_on(tally: Tally, setting: Setting, ledger: Ledger) -> Bool {
  require setting < last_setting

  ledger == Ledger { ..tally.ledger, by_field: ledger.by_field }
    and ledger.by_field - tally.ledger.by_field
      == (coil_at(setting) - coil_at(setting + 1)) * tally.lead
}

spec fn is_unbroken(tallies: [Tally]) -> Bool {
  tallies.size <= last_setting + 1
    and every k in 1..tallies.size { is_one_change_on(tallies[k - 1], k - 1, tallies[k].ledger) }
}

spec fn Sweep.is_true_of(self, world: World) -> Bool {
  setting = @tallies.size
  if setting > last_setting or @steps >= @steps_due() or not is_unbroken(@tallies) { return false }
  if world.is_room_at_work() { return false }

  // A magnet that was down as the sweep started has lifted long before the hold ends.
  last = @tallies.last() else return world.magnet.lowered <= max(4 - @steps, 0)
  world.magnet.is_clear()
    and if @steps == 0 {
      world.coil == coil_at(setting - 1)
        and last.lead == lead_of(world.slab.cells)
        and last.ledger == world.slab.ledger
    } else {
      world.coil == coil_at(setting) and is_one_change_on(last, setting - 1, world.slab.ledger)
    }
}

// A world, and any sweep that's measuring it. Keeping them together means that a sweep can't
// outlast its slab, and that nothing can reach the slab behind its back.
pub type Rig { pub readonly world: World, specimen: Specimen, sweep: Sweep? = none }
  claim if @sweep is some(sweep) { sweep.is_true_of(@world) }

pub fn Rig.new(specimen: Specimen, seed: u32) -> Rig {
  claim result.sweep is none and result.specimen == specimen

  Rig { world: World(specimen, seed), specimen }
}

// Any step that isn't the sweep's own is the end of it.
pub fn Rig.step_by_hand(edit self, controls: Controls) {
  claim @sweep is none

  @sweep = none
  @world.step(controls)
}

// Nothing but a sweep may touch its slab, so it has to wait for the room.
pub fn Rig.start_sweep(edit self, speed: Speed) {
  proved require not @world.is_room_at_work()
  claim identical(self, Rig { ..old self, sweep: Sweep { speed } })

  @sweep = Sweep { speed }
}

// `at` has the setting that the next step will be taken at.
pub type Progress = at(Setting) | finished(Measurement)

// The person's tool goes on hovering, but the sweep has the coil, and nothing is pressed.
pub fn Rig.step_sweep(edit self, hand: Controls) -> Progress {
  // The call panics if there's no sweep, so the claims never meet this stand-in.
  spec was = old @sweep else Sweep { speed: :slow }
  spec is_setting_over = was.steps + 1 == was.steps_due()

  // The slab takes one ordinary step, in which nothing but the coil is at work.
  claim World.step.calls.size == 1
  claim not @world.hand.is_pressed and @world.coil == coil_at(was.tallies.size)
  claim @world.slab.ledger.by_room == old @world.slab.ledger.by_room
    and not @world.is_room_at_work()

  // Each setting is tallied as it ends, and there's a result only when the last one has.
  claim (result is :finished(_)) == (is_setting_over and was.tallies.size == 160)
  claim (result is :finished(_)) == (@sweep is none)
  claim if @sweep is some(now) {
    now.speed == was.speed
      and result == :at(now.tallies.size)
      and if is_setting_over {
        now.steps == 0 and now.tallies == was.tallies + [Tally(@world.slab)]
      } else {
        now.steps == was.steps + 1 and now.tallies == was.tallies
      }
  }

  // Its work is its loop's area, and is all that the books have gained since the hold ended.
  claim if result is :finished(found) {
    began = was.tallies[0]
    found.curve.leads == (was.tallies + [Tally(@world.slab)]).map(tally => tally.lead)
      and found.work == area_of(found.curve.leads, 160)
      and @world.slab.ledger == Ledger { ..began.ledger, by_field: @world.slab.ledger.by_field }
      and found.work == @world.slab.ledger.by_field - began.ledger.by_field
      and found.heat_gained == @world.slab.stores.sum() - began.heat
      and found.specimen == @specimen
      and found.speed == was.speed
  }

  var sweep = @sweep.take() else panic("no sweep has been started")
  coil = coil_at(sweep.tallies.size)
  @world.step(Controls { ..hand, is_pressed: false, coil, calls_room: false })
  sweep.steps += 1
  if sweep.steps == sweep.steps_due() {
    sweep.tallies.push(Tally(@world.slab))
    sweep.steps = 0
  }

  setting = sweep.tallies.size
  if setting > last_setting {
    return :finished(sum_up(@specimen, sweep.speed, sweep.tallies))
  }

  @sweep = sweep
  :at(setting)
}

const inner_count = (columns - 2) * (rows - 2)

fn sum_up(specimen: Specimen, speed: Speed, tallies: [Tally]) -> Measurement {
  proved require tallies.size == last_setting + 1 and is_unbroken(tallies)
  claim result.work == area_of(result.curve.leads, last_setting)

  proof changes_add_up(tallies, last_setting)
  (first, last) = (tallies[0], tallies[last_setting])
  Measurement {
    specimen,
    speed,
    flaws: rounded((inner_count - first.iron) * 100, inner_count),
    mean_heat: rounded(first.heat, site_count),
    work: last.ledger.by_field - first.ledger.by_field,
    heat_gained: last.heat - first.heat,
    curve: Loop { iron: first.iron, leads: tallies.map(tally => tally.lead) },
  }
}

proof fn changes_add_up(tallies: [Tally], changes: Setting) {
  require is_unbroken(tallies) and changes < tallies.size

  spec (first, last) = (tallies[0].ledger, tallies[changes].ledger)
  claim last == Ledger { ..first, by_field: last.by_field }
  claim last.by_field - first.by_field == area_of(tallies.map(tally => tally.lead), changes)

  if changes > 0 { changes_add_up(tallies, changes - 1) }
}
