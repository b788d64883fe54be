import codec
import shading { Vec2, vec2 }
import test_tabs { css, open_tab, wait }
import ./helpers/doing { pick, press_at, stroke }
import ./helpers/looking {
  brightness, color_at, colors_along, count_of, hue_at, hue_for, hue_of, look, point_at,
}
import ./helpers/opening { open_page, open_with_gpu }
import ./helpers/reading { found, put_in }
import ./plane { center_of, sites_within }
import ./rules/cell { Cell, Heading }
import ./specimens { Specimen }

with test_tabs

// The middle of a round patch of such cells in the slab that the page starts with.
fn find_patch(radius: F32, is_wanted: fn(Cell) -> Bool) -> Vec2 {
  slab = Specimen.lodestone.cut(1)
  for site in sites_within(vec2(64, 40), 36) {
    if sites_within(center_of(site), radius).all(near => is_wanted(slab.cells[near])) {
      return center_of(site)
    }
  }

  panic("the slab has no such patch")
}

test "domains, their needles, walls and flaws are drawn where they are" {
  set_time_limit(8m)
  tab = open_with_gpu()
  look(tab)
  for heading in Heading.all {
    at = find_patch(3.5, cell => cell == Cell { heading })
    expect hue_at(tab, at) == hue_for(heading)

    // A needle lies along its heading, so a line through it is brighter that way than across.
    along = vec2(F32(heading.x), F32(heading.y))
    beside = at + along.perpendicular() * 0.5
    expect colors_along(tab, at, at + along * 2, 8).sum(brightness)
      > colors_along(tab, beside, beside + along * 2, 8).sum(brightness) + 200
  }

  expect hue_at(tab, find_patch(1.5, cell => cell.matter == :flaw)) == :gray
  expect colors_along(tab, vec2(40, 40), vec2(80, 40), 120).any(color => hue_of(color) == :white)
}

const style_sheet: [u8] = embed "../style.css"

test "the key gives each heading the hue that the picture does" {
  heading = each(Heading.all)
  (_, some(rest)) = style_sheet.cut_bytes(".points-{heading.name} svg \{ color: #")
    else panic("the key has no such color")
  parts = codec.from_hex(rest[..6]) else panic("that isn't a color")
  expect hue_of(test_tabs.TestColor { r: parts[0], g: parts[1], b: parts[2], a: 255 })
    == hue_for(heading)
}

test "the picture comes back after the GPU is lost" {
  set_time_limit(8m)
  tab = open_with_gpu()
  look(tab)
  tab.lose_gpu(missing_for: 1s)
  wait(3s)
  look(tab)
  expect hue_at(tab, find_patch(1.5, cell => cell.matter == :flaw)) == :gray
  expect colors_along(tab, vec2(10, 2), vec2(120, 2), 10).any(color => hue_of(color) == :green)
}

test "without a GPU, the page says what it needs" {
  tab = open_tab("/")
  expect tab.is_visible("This page needs WebGPU.")
}

test "the magnet follows a stroke with its white end first, and leaves a glowing trail" {
  set_time_limit(8m)
  tab = open_with_gpu()
  look(tab)
  expect hue_at(tab, vec2(61, 84.6)) == :ember and hue_at(tab, vec2(67, 84.6)) == :white

  stroke(tab, vec2(110, 40), vec2(40, 40))
  look(tab)
  expect hue_at(tab, vec2(37, 40)) == :white and hue_at(tab, vec2(43, 40)) == :ember
  expect hue_at(tab, vec2(61, 84.6)) != :ember
  expect count_of(:ember, colors_along(tab, vec2(55, 40), vec2(95, 40), 20)) > 8
}

test "the coils light up, and turn the whole slab" {
  set_time_limit(8m)

  // A tab that had drawn the cool slab would show all the heat since then as a sudden rise.
  idle = open_with_gpu()
  look(idle)
  coils = [vec2(-3.6, 40), vec2(131.6, 40)]
  unlit = coils.map(at => brightness(color_at(idle, at)))
  idle.close()

  tab = open_with_gpu()
  tab.type("Coil", "-40")
  wait(5s)
  look(tab)
  for k, at in coils {
    expect hue_at(tab, at) == :ember and brightness(color_at(tab, at)) > unlit[k] + 60
  }

  // The filings stand out against the dark bench.
  bench = colors_along(tab, vec2(20, -3), vec2(108, -3), 100).map(brightness)
  expect 3 < bench.count(level => level > 160) < 60

  expect count_of(:purple, colors_along(tab, vec2(10, 10), vec2(120, 70), 20)) > 14
}

test "each tool leaves its own mark where it's held" {
  set_time_limit(8m)
  tab = open_with_gpu()
  tab.click("Pure iron")
  (flawed, burnt, iced) = (vec2(20, 40), vec2(55, 25), vec2(100, 50))
  for (key, at) in [("2", flawed), ("4", burnt), ("5", iced)] {
    tab.press(key)
    press_at(tab, at, 2s)
  }

  pick(tab, :mend)
  expect tab.is_visible("Rub out the flaws that hold a wall, and watch it jump.")
  point_at(tab, vec2(30, 6))
  look(tab)
  expect count_of(:gray, colors_along(tab, flawed - 4, flawed + 4, 16)) > 3
  expect color_at(tab, burnt).r > 200 and hue_at(tab, burnt) == :ember
  expect color_at(tab, iced).r > 90 and color_at(tab, iced).b > color_at(tab, iced).r
  expect hue_at(tab, vec2(30, -5)) == :white
  expect tab.is_visible("0 units unaccounted for")
}

test "the arrow keys carry a tool from the slab's middle, and no farther than its edge" {
  set_time_limit(8m)
  tab = open_with_gpu()
  tab.press("tab")
  tab.press("4")
  for (key, times) in [("up", 20), ("down", 3), ("right", 12), ("left", 2)] {
    for _ in 0..times { tab.press(key) }
  }

  expect tab.is_visible("Arrow keys move the tool. Hold Space to use it.")
  tab.key_down("space")
  wait(1s)
  look(tab)
  for x in [F32(86), 102] {
    expect color_at(tab, vec2(x, 9)).r > 200 and hue_at(tab, vec2(x, 9)) == :ember
  }

  // The top of its ring is on the bare bench.
  expect hue_at(tab, vec2(94, -2)) == :ember and hue_at(tab, vec2(94, -4)) != :ember
}

// A person's pauses change the figures a little, so README.md gives them roughly.
test "the example in README.md goes as it says" {
  set_time_limit(15m)
  tab = open_page()
  wait(1s)
  stroke(tab, vec2(10, 40), vec2(118, 40))
  wait(200ms)
  tab.pointer_up()
  wait(1s)
  given = put_in(tab)
  expect given.at_first == 15_600_900 and 150_000 <= given.magnets <= 250_000
  expect found(tab).total == given.at_first + given.magnets and given.total == found(tab).total
  for label in ["Pure iron", "Hard steel"] {
    tab.click(label)
    wait(2s)
    tab.click("Measure")
    wait(35_200ms)
  }

  expect tab.texts(css(".comparison tbody tr")) == [
    "1 Pure iron Slow 0% 1,562 97% 9.0 335,247 334,527",
    "2 Hard steel Slow 23% 1,546 87% 23.0 605,414 605,114",
  ]
}
