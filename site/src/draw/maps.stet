// Textures with a pixel for each cell. A cell can flip several times between two frames, so these
// are smoothed in time and space, and walls glide where they would flicker.
import gpu
import graphics { Format, Fragment, Frame, RenderPass, Texture }
import shading { Rgba, Vec2, rgba, transparent, vec2 }
import ../plane { slab_size }
import ../rules/cell { Heading, Matter }
import ../rules/lattice { columns, rows, site_count }
import ../rules/slab { Slab }
import ../world { World }
import ./easing { easing }
import ./glow { Exposure, Warmth, most_heat_drawn, next_warmth }

pub data Maps {
  // How much a cell has lately pointed east, south, west and north.
  headings: Texture,
  // The same, shared with its neighbors.
  domains: Texture,
  // Red is 1 in a flaw, and green in the crust. Blue is the cell's heat.
  matter: Texture,
  // Each cell's `Warmth`, shared with its neighbors.
  warmth: Texture,
}

// All that one frame leaves for the next. It describes one slab, so each slab needs its own.
pub type Afterimage { headings: Trail, warmth: Trail }

// A rise in heat fades too slowly for a 16-bit float to follow.
pub fn Afterimage.new() -> Afterimage {
  Afterimage { headings: Trail(:rgba16_float), warmth: Trail(:rgba32_float) }
}

// A map that's drawn from the one before it. It begins transparent.
type Trail { latest: Texture, spare: Texture }

fn Trail.new(format: Format) -> Trail {
  Trail {
    latest: graphics.create_writable_texture(columns, rows, format: format),
    spare: graphics.create_writable_texture(columns, rows, format: format),
  }
}

fn Trail.advance(edit self, draw: fn(edit RenderPass, Texture)) -> Texture {
  @spare.redraw(transparent, (edit pass) => draw(edit pass, @latest))
  swap(edit @latest, edit @spare)
  @latest
}

// `seconds` is the time since the last frame.
pub fn Maps.new(
  edit frame: Frame,
  edit afterimage: Afterimage,
  world: World,
  seconds: F32,
) -> Maps {
  cells = gpu.Buffer.of(List.filled_by(site_count, site => pack(world.slab, site)))
  headings = follow_headings(edit afterimage.headings, cells, easing(seconds, 0.07))
  exposure = Exposure(world.slab, world.room_trades, seconds)
  warmth = follow_warmth(edit afterimage.warmth, cells, exposure)
  matter = frame.render_to_texture(columns, rows, transparent, (edit pass) => {
    pass.fill(pixel => {
      cell = cell_under(pixel, cells)
      shading.rgb(cell.is_made_of(:flaw), cell.is_made_of(:crust), cell.heat())
    })
  })

  Maps { headings, domains: blur(edit frame, headings), matter, warmth: blur(edit frame, warmth) }
}

// A cell as the GPU is sent it: two bits of heading, two of matter, and then its heat.
type Packed { bits: u32 }

fn pack(slab: Slab, site: Int) -> u32 {
  cell = slab.cells[site]
  u32(Int(cell.heading) + Int(cell.matter) * 4 + min(slab.stores[site], most_heat_drawn) * 16)
}

fn cell_under(pixel: Fragment, cells: gpu.Buffer<u32>) -> Packed {
  Packed { bits: cells.items()[pixel.row() * columns + pixel.column()] }
}

fn Packed.points(self, heading: Heading) -> F32 {
  if @bits % 4 == u32(Int(heading)) { 1 } else { 0 }
}

fn Packed.is_made_of(self, matter: Matter) -> F32 {
  if @bits / 4 % 4 == u32(Int(matter)) { 1 } else { 0 }
}

fn Packed.heat(self) -> F32 { F32(@bits / 16) }

fn follow_headings(edit trail: Trail, cells: gpu.Buffer<u32>, ease: F32) -> Texture {
  trail.advance((edit pass, last) => {
    pass.fill_with_alpha(:replace, pixel => {
      cell = cell_under(pixel, cells)
      now = rgba(cell.points(:east), cell.points(:south), cell.points(:west), cell.points(:north))
      before = last.load(pixel.column(), pixel.row())
      if before == transparent { return now }

      // A flaw has no heading of its own, so it takes after its neighbors.
      if cell.is_made_of(:flaw) == 1 { return blurred_at(last, pixel) }
      before.mix(now, ease)
    })
  })
}

fn follow_warmth(edit trail: Trail, cells: gpu.Buffer<u32>, exposure: Exposure) -> Texture {
  trail.advance((edit pass, last) => {
    pass.fill_with_alpha(:replace, pixel => {
      before = Warmth.from_color(last.load(pixel.column(), pixel.row()))
      next_warmth(before, cell_under(pixel, cells).heat(), exposure).to_color()
    })
  })
}

fn blur(edit frame: Frame, map: Texture) -> Texture {
  frame.render_to_texture(columns, rows, transparent, (edit pass) => {
    pass.fill_with_alpha(:replace, pixel => blurred_at(map, pixel))
  })
}

fn blurred_at(map: Texture, pixel: Fragment) -> Rgba {
  var sum = transparent
  for down in -1..=1 {
    for across in -1..=1 {
      weight = F32((2 - across.abs()) * (2 - down.abs())) / 16
      sum += map.load(pixel.column() + across, pixel.row() + down) * weight
    }
  }

  sum
}

// A map's value at a place on the slab. Four samples round off the corners that one would leave.
pub fn smooth_at(map: Texture, at: Vec2, spread: F32 = 0.45) -> Rgba {
  (a, b) = (vec2(spread, spread * 0.4), vec2(-spread * 0.4, spread))
  sum = map.sample((at + a) / slab_size)
    + map.sample((at - a) / slab_size)
    + map.sample((at + b) / slab_size)
    + map.sample((at - b) / slab_size)
  sum / 4
}
