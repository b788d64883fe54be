// The slabs that a class can take from the cupboard. They differ only in their flaws.
import random { Rng }
import shading { Vec2, vec2 }
import ./plane { center_of, sites_within, slab_size }
import ./rules/cell { Cell, Heading }
import ./rules/energy { Cells }
import ./rules/lattice { Site, column_of, is_inner, row_of, rows, site_count }
import ./rules/room { room_heat }
import ./rules/slab { Slab }

pub table Specimen | label: Str   | flaw_count: Int {
  pure_iron        | "Pure iron"  | 0
  lodestone        | "Lodestone"  | 190
  steel            | "Hard steel" | 450
}

// A new slab is a patchwork that has just been quenched, and whose walls have yet to settle.
const patch_count = 170
data Patch { center: Vec2, heading: Heading }

pub fn Specimen.cut(self, seed: u32) -> Slab {
  claim has_its_crust(result.cells)

  var rng = random.new(seed)
  patches = List.filled_by(patch_count, k => Patch {
    center: anywhere(edit rng),
    heading: Heading.all[k % 4],
  })

  var cells: Cells = List.filled_by(site_count, site => first_cell(site, patches))
  for _ in 0..@flaw_count {
    center = anywhere(edit rng)
    for site in sites_within(center, flaw_radius(edit rng)) { cells[site].matter = :flaw }
  }

  Slab(cells, List.filled(site_count, room_heat), seed)
}

// Most flaws are small.
pub fn flaw_radius(edit rng: Rng) -> F32 { 0.9 + F32(rng.float()).powi(2) * 1.2 }

fn anywhere(edit rng: Rng) -> Vec2 {
  (x, y) = rng.float32_pair()
  vec2(x, y) * slab_size
}

fn first_cell(site: Site, patches: [Patch]) -> Cell {
  if not is_inner(site) { return Cell { heading: along_edge(site), matter: :crust } }

  at = center_of(site)
  nearest =
    patches.min_by(patch => (patch.center - at).length_squared()) else panic("a slab has patches")
  Cell { heading: nearest.heading }
}

// The outermost ring is crust that runs along the edge, and no other cell is crust.
pub spec fn has_its_crust(cells: Cells) -> Bool {
  every site in 0..site_count {
    if is_inner(site) {
      cells[site].matter != :crust
    } else {
      cells[site] == Cell { heading: along_edge(site), matter: :crust }
    }
  }
}

// As in real iron, the magnets at the surface run along it. They give each heading a foothold from
// which a domain can grow again.
fn along_edge(site: Site) -> Heading {
  claim if row_of(site) == 0 or row_of(site) == rows - 1 { result.y == 0 } else { result.x == 0 }

  if row_of(site) == 0 { return :east }
  if row_of(site) == rows - 1 { return :west }
  if column_of(site) == 0 { :north } else { :south }
}
