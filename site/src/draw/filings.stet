// Iron filings on the bench. They line up with the slab's own field, which shows that it has become
// a magnet. They're only drawn, and take no energy from it.
import math { tau }
import shading { Quad, Rgba, Vec2, abs, direction, random, rgb, smoothstep, vec2 }
import ../plane { slab_size }
import ../rules/lattice { column_of, columns, row_of, rows }
import ../rules/slab { Slab }

// The slab is treated as a few large magnets, each a square with this many cells on a side.
const block_side = 16
const blocks_across = columns / block_side
const block_count = blocks_across * (rows / block_side)

pub data Block { at: Vec2, moment: Vec2 }

pub fn blocks_of(slab: Slab) -> List<Block> {
  var blocks = List.filled_by(block_count, k => {
    corner = vec2(F32(k % blocks_across), F32(k / blocks_across))
    Block { at: (corner + 0.5) * F32(block_side), moment: Vec2.zero() }
  })

  for site, cell in slab.cells {
    if cell.matter == :flaw { continue }
    edit block = blocks[row_of(site) / block_side * blocks_across + column_of(site) / block_side]
    block.moment.x += F32(cell.heading.x)
    block.moment.y += F32(cell.heading.y)
  }

  blocks
}

// `at_rest` is the way that it happened to fall.
pub data Filing { at: Vec2, at_rest: Vec2, length: F32 }

pub fn scatter() -> List<Filing> {
  all = List.filled_by(16_000, k => Filing {
    at: slab_size / 2 + (vec2(random(4 * k), random(4 * k + 1)) - 0.5) * vec2(210, 150),
    at_rest: direction(random(4 * k + 2) * tau),
    length: 0.7 + random(4 * k + 3),
  })

  all.filter(filing => is_on_bare_bench(filing.at))
}

fn is_on_bare_bench(at: Vec2) -> Bool {
  beyond = (at - slab_size / 2).abs() - slab_size / 2
  beyond.x > 6.5 or beyond.y > (if beyond.x > 0.5 { 3 } else { 1.5 })
}

pub fn Filing.quad(self, blocks: [Block]) -> Quad {
  var field = Vec2.zero()
  for block in blocks {
    away = (@at - block.at).normalize_or_zero()
    field += (away * (2 * away.dot(block.moment)) - block.moment)
      / (@at - block.at).length_squared()
  }

  // A filing has no front, so it turns whichever end is nearer.
  grip = smoothstep(0.1, 1.3, field.length())
  toward = field.normalize_or_zero() * shading.sign(field.dot(@at_rest))
  along = @at_rest.mix(toward, grip).normalize_or_zero()
  Quad {
    center: @at,
    across: along * (@length * (0.3 + grip * 0.55)),
    down: along.perpendicular() * 0.2,
  }
}

// `uv` is the place on its quad. Filings fade toward the edge of a picture that's `view` across.
pub fn Filing.color_at(self, uv: Vec2, view: Vec2) -> Rgba {
  room = view / 2 - (@at - slab_size / 2).abs()
  fade = smoothstep(0, 7, min(room.x, room.y))
    * smoothstep(1, 0.75, ((@at - slab_size / 2) / vec2(105, 75)).length())
  body = smoothstep(0.5, 0.2, abs(uv.x - 0.5)) * smoothstep(0.5, 0.05, abs(uv.y - 0.5))
  rgb(0.2, 0.23, 0.29).with_alpha(body * fade * @length * 0.55)
}
