// Everything on the bench that changes with time. It knows nothing of the page or the GPU.
import random { Rng }
import ./brushes
import ./controls { Coil, Controls }
import ./magnet { Magnet, reach }
import ./plane { InnerSite, center_of, sites_within }
import ./rules/cell { Cell, Field }
import ./rules/energy { Cells, magnetic_energy }
import ./rules/lattice { is_inner, site_count }
import ./rules/room { gift_to }
import ./rules/slab { Ledger, Slab }
import ./specimens { Specimen, has_its_crust }

pub const steps_per_second = 60
const instants_per_step = 8
const steps_per_flaw = 4
const room_seconds = 5

pub type World {
  pub readonly slab: Slab,
  pub readonly magnet: Magnet = Magnet {},
  pub readonly coil: Coil = 0,
  pub readonly steps: Size = 0,
  pub readonly room_steps_left: Size = 0,
  // Only the picture reads this count, to keep the room's heat out of the glow.
  pub readonly room_trades: Size = 0,
  pub readonly hand: Controls = Controls {},
  rng: Rng,
  is_touched: Bool = false,
}
  claim has_its_crust(@slab.cells)
  claim feels_coil(@slab.cells, @coil, sites_under(@magnet))

// Each cell inside the crust is in the coil's field and no other, unless it's at one of these
// sites.
spec fn feels_coil(cells: Cells, coil: Coil, except: [InnerSite]) -> Bool {
  every site in 0..site_count {
    if is_inner(site) {
      except.has(site) or cells[site].field == Field { x: i16(coil) }
    }
  }
}

pub fn World.new(specimen: Specimen, seed: u32) -> World {
  claim result.slab.ledger == Ledger { opening: energy_of(result.slab) }
  claim result.magnet.lowered == 0 and result.coil == 0 and result.room_steps_left == 0

  World { slab: specimen.cut(seed), rng: random.stream(seed, 1) }
}

pub fn World.is_room_at_work(self) -> Bool { @room_steps_left > 0 }

pub fn World.step(edit self, controls: Controls) {
  spec before = old @slab.ledger
  spec is_field_steady =
    controls.coil == old @coil and old @magnet.lowered == 0 and not controls.is_using(:magnet)
  spec is_insulated = not controls.calls_room and old @room_steps_left == 0

  // Left alone, the slab keeps its energy, wherever the pointer hovers and whatever it holds.
  claim if is_field_steady and is_insulated and not controls.is_pressed {
    energy_of(@slab) == energy_of(old @slab)
  }

  // Each line of the ledger moves only while its own tool is at work.
  claim @slab.ledger.opening == before.opening
  claim @slab.ledger.by_field == before.by_field or not is_field_steady
  claim @slab.ledger.by_flaws == before.by_flaws
    or controls.is_using(:flaws)
    or controls.is_using(:mend)
  claim @slab.ledger.by_warming == before.by_warming
    or (controls.is_using(:flame) and @slab.ledger.by_warming > before.by_warming)
  claim @slab.ledger.by_cooling == before.by_cooling
    or (controls.is_using(:ice) and @slab.ledger.by_cooling < before.by_cooling)

  // The room trades in the step that calls it and the next 299, with the cells as each step began.
  claim @room_steps_left == if controls.calls_room { 299 } else { max(old @room_steps_left - 1, 0) }
  claim @room_trades - old @room_trades == if is_insulated { 0 } else { 1 }
  claim @slab.ledger.by_room - before.by_room
    == if is_insulated { 0 } else { (old @slab.stores).sum(gift_to) }

  // The coil's work is its fall, times the slab's lead as it was just before.
  claim if old @magnet.lowered == 0 and not controls.is_using(:magnet) {
    @slab.ledger.by_field - before.by_field
      == (old @coil - controls.coil) * lead_of(old @slab.cells)
  }

  // A flaw is free inside a domain, so the ledger alone wouldn't show one that came by itself.
  claim controls.is_using(:flaws)
    or controls.is_using(:mend)
    or every site in 0..site_count { @slab.cells[site].matter == old @slab.cells[site].matter }

  // So the field is steady again within four steps of letting go.
  claim @coil == controls.coil
  claim controls.is_using(:magnet) or @magnet.lowered == min(max(old @magnet.lowered - 1, 0), 3)

  // A stroke begins where the magnet is put down, so nothing is stroked on the way there.
  claim identical(@hand, controls)
  claim if controls.is_using(:magnet) and not (old @hand).is_using(:magnet) {
    identical(some(@magnet.at), controls.pointer)
  }

  if controls.is_pressed or controls.coil != 0 or controls.calls_room { @is_touched = true }
  @let_room_trade(controls)
  @move_magnet(controls)
  @set_coil(controls.coil)
  @use_brush(controls)
  @pass_time()
  prove energy_of(@slab) == @slab.ledger.balance() and energy_of(old @slab) == before.balance()
  @hand = controls
}

spec fn energy_of(slab: Slab) -> Int { magnetic_energy(slab.cells) + slab.stores.sum() }

// How many more of the cells that can flip point east than west.
pub fn lead_of(cells: [Cell]) -> Int {
  claim result
    == cells.count(cell => cell.matter == :iron and cell.heading == :east)
      - cells.count(cell => cell.matter == :iron and cell.heading == :west)

  cells.sum(eastward)
}

fn eastward(cell: Cell) -> Int {
  if cell.matter == :iron { cell.heading.x } else { 0 }
}

fn World.let_room_trade(edit self, controls: Controls) {
  claim @slab.cells == old @slab.cells
  claim @slab.ledger == Ledger { ..old @slab.ledger, by_room: @slab.ledger.by_room }
  claim controls.calls_room or old @room_steps_left > 0 or identical(self, old self)

  if controls.calls_room { @room_steps_left = room_seconds * steps_per_second }
  if not @is_room_at_work() { return }
  @slab.trade_with_room()
  @room_steps_left -= 1
  @room_trades += 1
}

fn World.use_brush(edit self, controls: Controls) {
  claim controls.is_using(:flaws) or controls.is_using(:mend) or @slab.cells == old @slab.cells

  at = controls.pointer else return
  is_between_flaws = controls.tool == :flaws and @hand.is_pressed and @steps % steps_per_flaw != 0
  if controls.is_pressed and not is_between_flaws {
    brushes.apply(controls.tool, edit @slab, at, edit @rng)
  }
}

fn World.pass_time(edit self) {
  claim @slab.ledger == old @slab.ledger
  claim every site in 0..site_count { @slab.cells[site].matter == old @slab.cells[site].matter }

  // A new slab starts in slow motion, or its patchwork would settle before anyone had seen it.
  instants = if @is_touched { instants_per_step } else { min(1 + @steps / 150, instants_per_step) }
  for _ in 0..instants { @slab.flip() }
  @slab.trade_heat()
  @steps += 1
}

fn World.move_magnet(edit self, controls: Controls) {
  before = copy @magnet
  pointer = if controls.tool == :magnet { controls.pointer } else { none }
  was_held = @hand.tool == :magnet and @hand.is_pressed and @hand.pointer is not none
  @magnet.follow(pointer, controls.is_pressed, was_held)
  take_magnet_away(edit @slab, before, @coil)
  add_magnet(edit @slab, @magnet, @coil)
}

fn World.set_coil(edit self, coil: Coil) {
  spec before = old @slab
  spec fall = old @coil - coil
  claim only_fields_changed(before, @slab)
  claim if fall == 0 { identical(@slab, before) }
  claim if @magnet.is_clear() {
    @slab.ledger.by_field - before.ledger.by_field == fall * lead_of(before.cells)
  }

  if coil == @coil { return }
  @coil = coil
  for site in 0..site_count {
    invariant if @magnet.is_clear() {
      @slab.ledger.by_field - before.ledger.by_field == fall * before.cells[..site].sum(eastward)
    }

    if is_inner(site) { @slab.set_field(site, Field { x: i16(coil) }) }
  }

  add_magnet(edit @slab, @magnet, coil)
}

spec fn only_fields_changed(before: Slab, after: Slab) -> Bool {
  after.ledger == Ledger { ..before.ledger, by_field: after.ledger.by_field }
    and every site in 0..site_count {
      after.cells[site] == Cell { ..before.cells[site], field: after.cells[site].field }
    }
}

fn sites_under(magnet: Magnet) -> List<InnerSite> {
  if magnet.is_clear() { [] } else { sites_within(magnet.at, reach) }
}

fn take_magnet_away(edit slab: Slab, magnet: Magnet, coil: Coil) {
  proved require feels_coil(slab.cells, coil, sites_under(magnet)) and has_its_crust(slab.cells)
  claim feels_coil(slab.cells, coil, []) and has_its_crust(slab.cells)
  claim only_fields_changed(old slab, slab)
  claim if magnet.is_clear() { identical(slab, old slab) }

  sites = sites_under(magnet)
  for k, site in sites {
    invariant feels_coil(slab.cells, coil, sites[k..])

    slab.set_field(site, Field { x: i16(coil) })
  }
}

// This is where the pointer's fractions become whole units.
fn add_magnet(edit slab: Slab, magnet: Magnet, coil: Coil) {
  proved require feels_coil(slab.cells, coil, []) and has_its_crust(slab.cells)
  claim feels_coil(slab.cells, coil, sites_under(magnet)) and has_its_crust(slab.cells)
  claim only_fields_changed(old slab, slab)
  claim if magnet.is_clear() { identical(slab, old slab) }

  for site in sites_under(magnet) {
    pull = magnet.field_at(center_of(site))
    slab.set_field(site, Field { x: to_units(pull.x + F32(coil)), y: to_units(pull.y) })
  }
}

fn to_units(pull: F32) -> i16 { i16(pull.round().to_int_clamped(-32_767, 32_767)) }
