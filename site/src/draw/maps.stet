// Textures with a pixel for each cell. A cell can flip several times between two frames, so these
// are smoothed in time and space, and walls glide where they would flicker.
import gpu
import graphics { Format, Fragment, Frame, RenderPass, Texture }
import shading { Rgba, Vec2, rgba, transparent, vec2 }
import ../plane { slab_size }
import ../rules/cell { Heading, Matter }
import ../rules/lattice { columns, rows, site_count }
import ../rules/room { gift_to, room_heat }
import ../rules/slab { Slab }
import ../world { World }
import ./glow { rise_after_thaw }

pub data Maps {
  // How much a cell has lately pointed east, south, west and north.
  headings: Texture,
  // The same, shared with its neighbors.
  domains: Texture,
  // Red is 1 in a flaw, and green in the crust. Blue is the cell's heat.
  matter: Texture,
  // Red is the heat, green is how far that's above the usual, and blue is its recent rise.
  warmth: Texture,
}

// All that one frame leaves for the next. It describes one slab, so each slab needs its own.
pub type Afterimage { headings: Trail, heat: Trail }

pub fn Afterimage.new() -> Afterimage {
  Afterimage { headings: Trail(:rgba16_float), heat: Trail(:rgba32_float) }
}

// A map that's drawn from the one before it. It begins transparent.
type Trail { latest: Texture, spare: Texture }

fn Trail.new(format: Format) -> Trail {
  Trail {
    latest: graphics.create_writable_texture(columns, rows, format: format),
    spare: graphics.create_writable_texture(columns, rows, format: format),
  }
}

fn Trail.advance(edit self, draw: fn(edit RenderPass, Texture)) -> Texture {
  @spare.redraw(transparent, (edit pass) => draw(edit pass, @latest))
  swap(edit @latest, edit @spare)
  @latest
}

// `seconds` is the time since the last frame.
pub fn Maps.new(
  edit frame: Frame,
  edit afterimage: Afterimage,
  world: World,
  seconds: F32,
) -> Maps {
  cells = gpu.Buffer.of(List.filled_by(site_count, site => pack(world.slab, site)))
  headings = follow_headings(edit afterimage.headings, cells, easing(seconds, 0.07))
  heat = follow_heat(
    edit afterimage.heat,
    cells,
    usual_heat(world.slab),
    u32(world.room_trades),
    easing(seconds, 0.1),
    easing(seconds, 0.8),
  )
  matter = frame.render_to_texture(columns, rows, transparent, (edit pass) => {
    pass.fill(pixel => {
      cell = cell_under(pixel, cells)
      shading.rgb(cell.is_made_of(:flaw), cell.is_made_of(:crust), cell.heat())
    })
  })

  Maps { headings, domains: blur(edit frame, headings), matter, warmth: blur(edit frame, heat) }
}

// The median of a scattering of cells. Unlike the mean, one hot or cold spot doesn't move it. It's
// never below room heat, or icing most of a slab would make the rest look hot.
fn usual_heat(slab: Slab) -> F32 {
  stride = 37
  sample = List.filled_by(site_count / stride, k => slab.stores[k * stride]).sorted()
  F32(max(sample[sample.size / 2], room_heat))
}

// A cell as the GPU is sent it: two bits of heading, two of matter, and then its heat.
type Packed { bits: u32 }

// A texture's 16-bit floats go little higher, and a cell is white hot long before this.
const most_heat_drawn = 30_000

fn pack(slab: Slab, site: Int) -> u32 {
  cell = slab.cells[site]
  u32(Int(cell.heading) + Int(cell.matter) * 4 + min(slab.stores[site], most_heat_drawn) * 16)
}

fn cell_under(pixel: Fragment, cells: gpu.Buffer<u32>) -> Packed {
  Packed { bits: cells.items()[pixel.row() * columns + pixel.column()] }
}

fn Packed.points(self, heading: Heading) -> F32 {
  if @bits % 4 == u32(Int(heading)) { 1 } else { 0 }
}

fn Packed.is_made_of(self, matter: Matter) -> F32 {
  if @bits / 4 % 4 == u32(Int(matter)) { 1 } else { 0 }
}

fn Packed.heat(self) -> F32 { F32(@bits / 16) }

// How far to move toward a new value, so as to trail it by `lag` seconds at any frame rate.
fn easing(seconds: F32, lag: F32) -> F32 { 1 - shading.exp(-seconds / lag) }

fn follow_headings(edit trail: Trail, cells: gpu.Buffer<u32>, ease: F32) -> Texture {
  trail.advance((edit pass, last) => {
    pass.fill_with_alpha(:replace, pixel => {
      cell = cell_under(pixel, cells)
      now = rgba(cell.points(:east), cell.points(:south), cell.points(:west), cell.points(:north))
      before = last.load(pixel.column(), pixel.row())
      if before == transparent { return now }

      // A flaw has no heading of its own, so it takes after its neighbors.
      if cell.is_made_of(:flaw) == 1 { return blurred_at(last, pixel) }
      before.mix(now, ease)
    })
  })
}

fn follow_heat(
  edit trail: Trail,
  cells: gpu.Buffer<u32>,
  usual: F32,
  room_trades: u32,
  quick: F32,
  slow: F32,
) -> Texture {
  trail.advance((edit pass, last) => {
    pass.fill_with_alpha(:replace, pixel => {
      before = last.load(pixel.column(), pixel.row())
      next_warmth(before, cell_under(pixel, cells).heat(), usual, room_trades, quick, slow)
    })
  })
}

// The heat that's remembered goes through the same trades with the room as the cell has, so they
// never look like warming. Alpha counts them. The rise fades too slowly for a 16-bit float to
// follow.
fn next_warmth(
  before: Rgba,
  heat: F32,
  usual: F32,
  room_trades: u32,
  quick: F32,
  slow: F32,
) -> Rgba {
  if before == transparent { return rgba(heat, 0, 0, F32(room_trades)) }
  var now = before.r, earlier = before.r - before.b
  for _ in before.a.to_int_clamped(0, room_trades)..room_trades {
    traded = after_room_trade(now)

    // Nor may the room uncover a rise that frost was hiding.
    earlier = max(after_room_trade(earlier), traded - rise_after_thaw(now - earlier, now, traded))
    now = traded
  }

  now = shading.mix(now, heat, quick)
  earlier = shading.mix(earlier, heat, slow)
  rgba(now, now - usual, now - earlier, F32(room_trades))
}

// A heat between two whole numbers stays between what they become.
fn after_room_trade(heat: F32) -> F32 {
  below = heat.to_int_clamped(0, most_heat_drawn)
  heat + shading.mix(F32(gift_to(below)), F32(gift_to(below + 1)), heat - F32(below))
}

fn blur(edit frame: Frame, map: Texture) -> Texture {
  frame.render_to_texture(columns, rows, transparent, (edit pass) => {
    pass.fill_with_alpha(:replace, pixel => blurred_at(map, pixel))
  })
}

fn blurred_at(map: Texture, pixel: Fragment) -> Rgba {
  var sum = transparent
  for down in -1..=1 {
    for across in -1..=1 {
      weight = F32((2 - across.abs()) * (2 - down.abs())) / 16
      sum += map.load(pixel.column() + across, pixel.row() + down) * weight
    }
  }

  sum
}

// A map's value at a place on the slab. Four samples round off the corners that one would leave.
pub fn smooth_at(map: Texture, at: Vec2, spread: F32 = 0.45) -> Rgba {
  (a, b) = (vec2(spread, spread * 0.4), vec2(-spread * 0.4, spread))
  sum = map.sample((at + a) / slab_size)
    + map.sample((at - a) / slab_size)
    + map.sample((at + b) / slab_size)
    + map.sample((at - b) / slab_size)
  sum / 4
}
