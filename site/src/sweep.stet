// Measuring. A sweep works the same coil that a person has, and counts the slab as it goes.
import ./controls { Coil, Controls }
import ./hysteresis { Loop, Setting, coil_at, last_setting }
import ./readings { rounded }
import ./rules/lattice { columns, rows, site_count }
import ./rules/slab { Ledger, Slab }
import ./specimens { Specimen }
import ./world { World, lead_of, steps_per_second }

pub table Speed | label: Str | settings_per_second: Int {
  slow          | "Slow"     | 5
  quick         | "Quick"    | 20
}

const hold_seconds = 3

// What a finished sweep found. `flaws` is a percentage.
pub data Measurement {
  specimen: Specimen,
  speed: Speed,
  flaws: Int,
  mean_heat: Int,
  work: Int,
  heat_gained: Int,
  curve: Loop,
}

// The slab and its books, as a setting ended.
data Tally { iron: Size, lead: Int, heat: Int, ledger: Ledger }

fn Tally.new(slab: Slab) -> Tally {
  Tally {
    iron: slab.cells.count(cell => cell.matter == :iron),
    lead: lead_of(slab.cells),
    heat: slab.audit().as_heat,
    ledger: slab.ledger,
  }
}

// There's a tally for each setting that has ended, and `steps` have been taken at the next.
data Sweep { speed: Speed, tallies: List<Tally> = [], steps: Size = 0 }

fn Sweep.steps_due(self) -> Int {
  if @tallies.is_empty() { return hold_seconds * steps_per_second }
  steps_per_second / @speed.settings_per_second
}

// A world, and any sweep that's measuring it. Keeping them together means that a sweep can't
// outlast its slab, and that nothing can reach the slab behind its back.
pub type Rig { pub readonly world: World, specimen: Specimen, sweep: Sweep? = none }

pub fn Rig.new(specimen: Specimen, seed: u32) -> Rig {
  Rig { world: World(specimen, seed), specimen }
}

// Any step that isn't the sweep's own is the end of it.
pub fn Rig.step_by_hand(edit self, controls: Controls) {
  @sweep = none
  @world.step(controls)
}

pub fn Rig.start_sweep(edit self, speed: Speed) { @sweep = Sweep { speed } }

// `at` has the setting that the next step will be taken at.
pub type Progress = at(Setting) | finished(Measurement)

// The person's tool goes on hovering, but the sweep has the coil, and nothing is pressed.
pub fn Rig.step_sweep(edit self, hand: Controls) -> Progress {
  var sweep = @sweep.take() else panic("no sweep has been started")
  @world.step(Controls { ..hand, is_pressed: false, coil: coil_at(sweep.tallies.size) })
  sweep.steps += 1
  if sweep.steps == sweep.steps_due() {
    sweep.tallies.push(Tally(@world.slab))
    sweep.steps = 0
  }

  setting = sweep.tallies.size
  if setting > last_setting {
    return :finished(sum_up(@specimen, sweep.speed, sweep.tallies))
  }

  @sweep = sweep
  :at(setting)
}

const inner_count = (columns - 2) * (rows - 2)

fn sum_up(specimen: Specimen, speed: Speed, tallies: [Tally]) -> Measurement {
  (first, last) = (tallies[0], tallies[last_setting])
  Measurement {
    specimen,
    speed,
    flaws: rounded((inner_count - first.iron) * 100, inner_count),
    mean_heat: rounded(first.heat, site_count),
    work: last.ledger.by_field - first.ledger.by_field,
    heat_gained: last.heat - first.heat,
    curve: Loop { iron: first.iron, leads: tallies.map(tally => tally.lead) },
  }
}
