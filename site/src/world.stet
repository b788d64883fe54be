// Everything on the bench that changes with time. It knows nothing of the page or the GPU.
import random { Rng }
import ./brushes
import ./controls { Coil, Controls }
import ./magnet { Magnet, reach }
import ./plane { InnerSite, center_of, sites_within }
import ./rules/cell { Field }
import ./rules/energy { magnetic_energy }
import ./rules/lattice { is_inner, site_count }
import ./rules/slab { Ledger, Slab }
import ./specimens { Specimen, has_its_crust }

pub const steps_per_second = 60
const instants_per_step = 8
const steps_per_flaw = 4

pub type World {
  pub readonly slab: Slab,
  pub readonly magnet: Magnet = Magnet {},
  pub readonly coil: Coil = 0,
  pub readonly steps: Size = 0,
  pub readonly hand: Controls = Controls {},
  rng: Rng,
  is_touched: Bool = false,
}
  claim has_its_crust(@slab.cells)

pub fn World.new(specimen: Specimen, seed: u32) -> World {
  claim result.slab.ledger == Ledger { opening: energy_of(result.slab) }
  claim result.magnet.lowered == 0 and result.coil == 0

  World { slab: specimen.cut(seed), rng: random.stream(seed, 1) }
}

pub fn World.step(edit self, controls: Controls) {
  spec before = old @slab.ledger
  spec is_field_steady =
    controls.coil == old @coil and old @magnet.lowered == 0 and not controls.is_using(:magnet)

  // Left alone, the slab keeps its energy, wherever the pointer hovers and whatever it holds.
  claim if is_field_steady and not controls.is_pressed { energy_of(@slab) == energy_of(old @slab) }

  // Each line of the ledger moves only while its own tool is at work.
  claim @slab.ledger.opening == before.opening
  claim @slab.ledger.by_field == before.by_field or not is_field_steady
  claim @slab.ledger.by_flaws == before.by_flaws
    or controls.is_using(:flaws)
    or controls.is_using(:mend)
  claim @slab.ledger.by_warming == before.by_warming
    or (controls.is_using(:flame) and @slab.ledger.by_warming > before.by_warming)
  claim @slab.ledger.by_cooling == before.by_cooling
    or (controls.is_using(:ice) and @slab.ledger.by_cooling < before.by_cooling)

  // A flaw is free inside a domain, so the ledger alone wouldn't show one that came by itself.
  claim controls.is_using(:flaws)
    or controls.is_using(:mend)
    or every site in 0..site_count { @slab.cells[site].matter == old @slab.cells[site].matter }

  // So the field is steady again within four steps of letting go.
  claim @coil == controls.coil
  claim controls.is_using(:magnet) or @magnet.lowered == min(max(old @magnet.lowered - 1, 0), 3)

  // A stroke begins where the magnet is put down, so nothing is stroked on the way there.
  claim identical(@hand, controls)
  claim if controls.is_using(:magnet) and not (old @hand).is_using(:magnet) {
    identical(some(@magnet.at), controls.pointer)
  }

  if controls.is_pressed or controls.coil != 0 { @is_touched = true }
  @move_magnet(controls)
  @set_coil(controls.coil)
  @use_brush(controls)
  @pass_time()
  @hand = controls
}

spec fn energy_of(slab: Slab) -> Int { magnetic_energy(slab.cells) + slab.stores.sum() }

fn World.use_brush(edit self, controls: Controls) {
  at = controls.pointer else return
  is_between_flaws = controls.tool == :flaws and @hand.is_pressed and @steps % steps_per_flaw != 0
  if controls.is_pressed and not is_between_flaws {
    brushes.apply(controls.tool, edit @slab, at, edit @rng)
  }
}

fn World.pass_time(edit self) {
  claim @slab.ledger == old @slab.ledger

  // A new slab starts in slow motion, or its patchwork would settle before anyone had seen it.
  instants = if @is_touched { instants_per_step } else { min(1 + @steps / 150, instants_per_step) }
  for _ in 0..instants { @slab.flip() }
  @slab.trade_heat()
  @steps += 1
}

fn World.move_magnet(edit self, controls: Controls) {
  before = copy @magnet
  pointer = if controls.tool == :magnet { controls.pointer } else { none }
  was_held = @hand.tool == :magnet and @hand.is_pressed and @hand.pointer is not none
  @magnet.follow(pointer, controls.is_pressed, was_held)
  for pose in [before, @magnet] {
    if pose.is_clear() { continue }
    for site in sites_within(pose.at, reach) { @update_field(site) }
  }
}

fn World.set_coil(edit self, coil: Coil) {
  if coil == @coil { return }
  @coil = coil
  for site in 0..site_count {
    if is_inner(site) { @update_field(site) }
  }
}

// This is where the pointer's fractions become whole units.
fn World.update_field(edit self, site: InnerSite) {
  pull = @magnet.field_at(center_of(site))
  field = Field { x: to_units(pull.x + F32(@coil)), y: to_units(pull.y) }
  if field != @slab.cells[site].field { @slab.set_field(site, field) }
}

fn to_units(pull: F32) -> i16 { i16(pull.round().to_int_clamped(-32_767, 32_767)) }
