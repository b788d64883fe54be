// Places on the bench are measured in cells, from the slab's top left corner.
import shading { Camera2d, Vec2, vec2 }
import ./rules/lattice { Site, column_of, columns, is_inner, row_of, rows, site_at }

pub const slab_size = vec2(F32(columns), F32(rows))

// At least this much of the bench shows on each side of the slab.
const margin = vec2(13, 9)

// The camera that fits the slab into a picture whose width over its height is `aspect`.
pub fn camera(aspect: F32) -> Camera2d {
  least = slab_size + margin * 2
  height = max(least.y, least.x / aspect)
  size = vec2(height * aspect, height)
  Camera2d { top_left: (slab_size - size) / 2, size }
}

pub fn center_of(site: Site) -> Vec2 { vec2(F32(column_of(site)), F32(row_of(site))) + 0.5 }

pub type InnerSite = Site where is_inner(it)

// The cells in a circle, leaving out the crust.
pub fn sites_within(center: Vec2, radius: F32) -> List<InnerSite> {
  (from, to) = (center - radius, center + radius + 1)
  var sites = List<InnerSite>()
  for row in from.y.to_int_clamped(1, rows - 1)..to.y.to_int_clamped(1, rows - 1) {
    for column in from.x.to_int_clamped(1, columns - 1)..to.x.to_int_clamped(1, columns - 1) {
      site = site_at(column, row)
      if (center_of(site) - center).length() < radius { sites.push(site) }
    }
  }

  sites
}

expect sites_within(vec2(10.5, 3.5), 1.1)
  == [site_at(10, 2), site_at(9, 3), site_at(10, 3), site_at(11, 3), site_at(10, 4)]

expect sites_within(vec2(0.5, 0.5), 1.5) == [site_at(1, 1)]
expect sites_within(vec2(-500, 9000), 10).is_empty()

// The picture, the pointer and the tests that look at them all share this camera.
test "the camera shows the whole slab in the middle, with square cells" {
  aspect = each(F32(0.2), 1, 1.57, 4)
  shown = camera(aspect)
  expect (shown.size.x / shown.size.y - aspect).abs() < 0.001
  expect (shown.top_left + shown.size / 2 - vec2(64, 40)).length() < 0.001
  expect shown.top_left.x < -12.99 and shown.top_left.y < -8.99
  expect shown.top_left.x > -13.01 or shown.top_left.y > -9.01
}
