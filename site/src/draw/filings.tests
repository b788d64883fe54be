import ../rules/cell { Cell }
import ../rules/lattice { site_count }

test "filings run along a magnetized slab's sides, and fan out from its corners" {
  blocks =
    blocks_of(Slab(List.filled(site_count, Cell { heading: :east }), List.filled(site_count, 0), 1))
  beside = Filing { at: vec2(64, -10), at_rest: direction(1), length: 1 }.quad(blocks).across
  corner = Filing { at: vec2(130, -10), at_rest: direction(0.2), length: 1 }.quad(blocks).across
  expect abs(beside.x) > abs(beside.y) * 10
  expect abs(corner.y) > abs(corner.x) * 3
}
