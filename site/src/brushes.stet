// What each tool but the magnet does to the slab in one step, while it's pressed.
import math { tau }
import random { Rng }
import shading { Vec2, direction, smoothstep }
import ./controls { Tool }
import ./plane { center_of, sites_within }
import ./rules/heat { Heat }
import ./rules/lattice { Site, site_count }
import ./rules/slab { Slab }
import ./specimens { flaw_radius, has_its_crust }

// The heat that a cell would come to if the tool were held on it.
const flame_heat = 9000
const ice_heat = 600

pub fn apply(tool: Tool, edit slab: Slab, at: Vec2, edit rng: Rng) {
  spec before = old slab.ledger
  claim slab.ledger.opening == before.opening and slab.ledger.by_field == before.by_field
  claim slab.ledger.by_room == before.by_room
  claim slab.ledger.by_flaws == before.by_flaws or tool is :flaws | :mend
  claim slab.ledger.by_warming == before.by_warming or tool == :flame
  claim slab.ledger.by_cooling == before.by_cooling or tool == :ice
  claim slab.ledger.by_warming >= before.by_warming and slab.ledger.by_cooling <= before.by_cooling
  claim if has_its_crust(old slab.cells) { has_its_crust(slab.cells) }
  claim every site in 0..site_count { slab.cells[site].field == old slab.cells[site].field }

  if tool == :flaws { sprinkle(edit slab, at, edit rng) }
  for site in sites_within(at, tool.radius) {
    match tool {
      :mend => slab.set_flaw(site, false)
      :flame => slab.warm(site, flow(flame_heat - slab.stores[site], site, at, tool.radius))
      :ice => slab.cool(site, flow(slab.stores[site] - ice_heat, site, at, tool.radius))
      :magnet | :flaws => return
    }
  }
}

fn sprinkle(edit slab: Slab, at: Vec2, edit rng: Rng) {
  (turn, out) = rng.float32_pair()
  landing = at + direction(turn * tau) * (out.sqrt() * Tool.flaws.radius)
  for site in sites_within(landing, flaw_radius(edit rng)) { slab.set_flaw(site, true) }
}

// Heat flows fastest under the tool's middle, and only from the warmer side.
fn flow(difference: Int, site: Site, at: Vec2, radius: F32) -> Heat {
  contact = smoothstep(radius, radius * 0.4, (center_of(site) - at).length())
  (F32(difference) * contact * 0.04).to_int_clamped(0, flame_heat)
}
