// Pictures of iron that has been iced.
import test_tabs { css, wait }
import ../helpers/doing { hold, ice_down_to, pick, stroke }
import ../helpers/looking { Hue, colors_along, count_of, is_frosted, look, middle }
import ../helpers/opening { open_with_gpu }

with test_tabs

test "iron that the ice didn't reach keeps its colors, and still glows as it's stroked" {
  set_time_limit(15m)
  tab = open_with_gpu()
  tab.click("Lodestone")
  wait(2s)
  ice_down_to(tab, 1000, columns: 3)
  wait(4s)
  look(tab)
  for x in [F32(5), 38, 68] { expect is_frosted(tab, vec2(x, 40)) }
  expect not is_frosted(tab, vec2(112, 40))

  // A wall that jumps rightly glows, and none has just done so at these places.
  quarter = List
    .filled_by(10, k => F32(k) * 8 + 4)
    .flat_map(y => colors_along(tab, vec2(96.5, y), vec2(127.5, y), 20))
  expect count_of(:ember, quarter) == 0
  expect [Hue.green, :blue, :purple, :sky].count(hue => count_of(hue, quarter) > 10) >= 3

  // The stroke turns the domain at the top, and not the one below it, which already points south.
  expect count_of(:green, colors_along(tab, vec2(110, 6), vec2(110, 16), 20)) > 12
  pick(tab, :magnet)
  tab.set_gpu_drawing(true)
  stroke(tab, vec2(112, 2), vec2(112, 78))
  expect count_of(:ember, colors_along(tab, vec2(110, 6), vec2(110, 16), 20)) > 12
  expect count_of(:ember, colors_along(tab, vec2(112, 30), vec2(112, 50), 20)) == 0
}

test "a flame glows in the middle of an iced slab, whose corners stay frosted" {
  set_time_limit(15m)
  tab = open_with_gpu()
  ice_down_to(tab, 720)
  hold(tab, :flame, middle, 2s)
  tab.hover(css("h1"))
  look(tab)
  expect count_of(:ember, colors_along(tab, middle - vec2(11, 0), middle + vec2(11, 0), 20)) > 8
  expect looking.color_at(tab, middle).r > 200
  for corner in [vec2(4, 4), vec2(124, 4), vec2(4, 76), vec2(124, 76)] {
    expect is_frosted(tab, corner)
  }
}
