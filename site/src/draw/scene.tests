// These compare the picture with the slab that it should show, to within a cell.
import test_tabs { BrowserTab, css, wait }
import ../controls { Controls, Tool }
import ../helpers/doing { pick, tap }
import ../helpers/looking { Hue, brightness, color_at, hue_at, hue_for, look, point_at }
import ../helpers/opening { open_with_gpu }
import ../plane { center_of, sites_within }
import ../rules/cell { Cell }
import ../rules/lattice { Site, columns }
import ../specimens { Specimen }

with test_tabs

// A short look leaves walls no time to move, and heat no time to rise.
const glance = 67ms

// The cells of pure iron about two seconds after it's taken, or none for any that flips just then.
fn steady_cells() -> List<Cell?> {
  var world = World(:pure_iron, 2)
  for _ in 0..114 { world.step(Controls {}) }
  var steady = world.slab.cells.map(cell => some(cell))
  for _ in 0..12 {
    world.step(Controls {})
    for site, cell in world.slab.cells {
      if steady[site] != cell { steady[site] = none }
    }
  }

  steady
}

// The cell at a site, if it fills a block that's three wide and runs three back from there.
fn block_behind(cells: [Cell?], site: Site, back: Int, aside: Int) -> Cell? {
  cell = try cells[site]
  is_solid = [0, 1, 2].all(k => [-1, 0, 1].all(j => cells[site + k * back + j * aside] == cell))
  if is_solid { cell } else { none }
}

test "each straight wall is a bright line on the side that two domains share" {
  set_time_limit(8m)
  tab = open_with_gpu()
  tab.click("Pure iron")
  wait(2s)
  look(tab, time: glance)
  cells = steady_cells()
  for (across, along, normal) in [(1, columns, vec2(1, 0)), (columns, 1, vec2(0, 1))] {
    var seen = 0
    for site in 4 * columns..76 * columns {
      if not (4 <= site % columns < 124) { continue }
      near = block_behind(cells, site, -across, along) else continue
      far = block_behind(cells, site + across, across, along) else continue
      if near == far { continue }
      wall = center_of(site) + normal * 0.5
      (before, beyond) = (wall - normal * 1.5, wall + normal * 1.5)
      expect hue_at(tab, before) == hue_for(near.heading)
      expect hue_at(tab, beyond) == hue_for(far.heading)
      expect hue_at(tab, wall) == :white
      seen += 1
    }

    expect seen >= 3
  }
}

test "each flaw is a gray grain that ends where its cells do" {
  set_time_limit(8m)
  tab = open_with_gpu()
  wait(glance)
  look(tab, time: glance)
  cells = Specimen.lodestone.cut(1).cells
  var inside = 0, outside = 0
  for site in sites_within(vec2(64, 40), 18) {
    flaws_around = [1, -1, columns, -columns].count(side => cells[site + side].matter == :flaw)
    if cells[site].matter == :flaw and flaws_around >= 3 {
      expect hue_at(tab, center_of(site)) == :gray
      inside += 1
    } else if cells[site].matter == :iron and flaws_around == 1 {
      expect hue_at(tab, center_of(site)) != :gray
      outside += 1
    }
  }

  expect inside >= 20 and outside >= 20
}

// How many of eight places at that distance from a spot glow.
fn embers_around(tab: BrowserTab, spot: Vec2, distance: F32) -> Int {
  List
    .filled_by(8, k => spot + shading.direction(F32(k) * 0.7854) * distance)
    .count(at => hue_at(tab, at) == :ember)
}

test "a patch that's warmer than the rest glows just there, though it has stopped warming" {
  set_time_limit(8m)
  spot = vec2(50, 46)
  tab = open_with_gpu()
  tab.click("Pure iron")
  tap(tab, :flame, spot)
  point_at(tab, vec2(120, 75))
  wait(134ms)
  look(tab, time: glance)
  expect embers_around(tab, spot, 6) == 8 and embers_around(tab, spot, 10) == 0
}

test "a tool's ring shows its reach and its kind, and leaves with the pointer" {
  set_time_limit(8m)
  tab = open_with_gpu()

  // Each ring is placed to touch the same spot, on the bare bench just above the slab.
  spot = vec2(64, -1)
  for (tool, reach, hue) in [(Tool.flame, 11, Hue.ember), (:ice, 22, :sky)] {
    pick(tab, tool)
    point_at(tab, spot + vec2(0, F32(reach)))
    look(tab, time: glance * 2)
    expect hue_at(tab, spot) == hue and brightness(color_at(tab, spot)) > 300
  }

  tab.hover(css("h1"))
  look(tab, time: glance * 2)
  expect brightness(color_at(tab, spot)) < 150
}

test "filings that fell across the slab's side swing round to lie along it once it's a magnet" {
  set_time_limit(8m)
  tab = open_with_gpu()
  tab.type("Coil", "40")
  wait(4s)
  tab.click("Coil off")
  look(tab, time: glance)
  crosswise = filings.scatter().filter(filing => {
    40 < filing.at.x < 88 and -4 < filing.at.y < 0 and filing.at_rest.y.abs() > 0.9
  })

  (along, across) = (vec2(0.45, 0), vec2(0, 0.45))
  expect crosswise.size >= 10
  expect crosswise.sum(filing => brightness(color_at(tab, filing.at + along))) * 2
    > crosswise.sum(filing => brightness(color_at(tab, filing.at + across))) * 3
}
