import ../rules/cell { Cell, Heading }
import ../rules/lattice { site_count }

test "filings run along a magnetized slab's sides, and fan out from its corners" {
  blocks =
    blocks_of(Slab(List.filled(site_count, Cell { heading: :east }), List.filled(site_count, 0), 1))
  beside = Filing { at: vec2(64, -10), at_rest: direction(1), length: 1 }.quad(blocks).across
  corner = Filing { at: vec2(130, -10), at_rest: direction(0.2), length: 1 }.quad(blocks).across
  expect abs(beside.x) > abs(beside.y) * 10
  expect abs(corner.y) > abs(corner.x) * 3
}

test "far from the slab, filings on the line of its magnetization lie along that line" {
  other = each(Heading.south, Heading.north)
  cells =
    List.filled_by(site_count, site => Cell { heading: if site % 2 == 0 { :east } else { other } })
  line = vec2(1, F32(other.y)).normalize_or_zero()
  filing = Filing { at: slab_size / 2 + line * 95, at_rest: vec2(1, 0), length: 1 }
  lying = filing.quad(blocks_of(Slab(cells, List.filled(site_count, 0), 1))).across
  expect lying.normalize_or_zero().dot(line) > 0.9
}
