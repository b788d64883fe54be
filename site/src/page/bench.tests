import random { Rng }
import shading { Vec2, vec2 }
import test_tabs { BrowserTab, TestColor, becomes_true, css, role, wait }
import ../controls { Tool }
import ../helpers/looking { Hue, colors_along, figures, hue_at, hue_of, look, mean_heat, point_at }
import ../helpers/opening { narrow, open_with_gpu }
import ../plane { slab_size }

with test_tabs

const middle = vec2(64, 40)
const one_frame = 17ms

fn hold(tab: BrowserTab, tool: Tool, at: Vec2, time: Duration) {
  tab.click(role(:button, tool.label))
  point_at(tab, at)
  tab.pointer_down()
  wait(time)
  tab.pointer_up()
}

fn tap(tab: BrowserTab, tool: Tool, at: Vec2) { hold(tab, tool, at, 0ms) }

// The colors at a grid of places across the slab.
type Picture = List<TestColor>

fn picture_of(tab: BrowserTab) -> Picture {
  [8, 24, 40, 56, 72].flat_map(y => colors_along(tab, vec2(4, F32(y)), vec2(132, F32(y)), 16))
}

fn count_of(hue: Hue, colors: [TestColor]) -> Int { colors.count(color => hue_of(color) == hue) }

// Takes a fresh slab, and expects it after each wait to look as it does on a page that has never
// drawn another. Returns the pictures. How a slab is cut depends on how many were taken before it.
fn expect_plain_slab(
  tab: BrowserTab,
  wanted: Specimen,
  waits: [Duration],
  taken_before: Int = 0,
) -> List<Picture> {
  plain = open_with_gpu(window: narrow)
  for _ in 0..taken_before { plain.click(wanted.label) }

  // A picture also depends on just when the frames fall, so the two tabs run side by side. Drawing
  // is turned on for both at once.
  tab.click(wanted.label)
  plain.click(wanted.label)
  tab.set_gpu_drawing(true)
  pictures = waits.map(time => {
    wait(time)
    picture = picture_of(tab)
    expect picture == picture_of(plain)
    picture
  })

  tab.set_gpu_drawing(false)
  plain.close()
  pictures
}

// Everything that can happen to a slab.
type Deed = hold(Tool) | drag(Tool) | tap(Tool) | swing | start_lesson | lose_gpu

fn every_deed() -> List<Deed> {
  Tool.all.flat_map(tool => [Deed.hold(tool), :drag(tool), :tap(tool)])
    + [:swing, :start_lesson, :lose_gpu]
}

fn anywhere(edit rng: Rng) -> Vec2 { vec2(F32(rng.float()), F32(rng.float())) * slab_size }

fn carry_out(tab: BrowserTab, deed: Deed, edit rng: Rng) {
  match deed {
    :hold(tool) => hold(tab, tool, anywhere(edit rng), 500ms)
    :drag(tool) => {
      tab.click(role(:button, tool.label))
      looking.stroke(tab, anywhere(edit rng), anywhere(edit rng))
      tab.pointer_up()
    }
    :tap(tool) => {
      // No time passes, so this is still on its way when the next slab is taken.
      tap(tab, tool, anywhere(edit rng))
      return
    }
    :swing => tab.type("Coil", "-40")
    :start_lesson => tab.click("Show me")
    :lose_gpu => {
      tab.lose_gpu(missing_for: 1s)
      wait(3s)
    }
  }

  wait(500ms)
  look(tab)
}

// Generated inputs would take hours on a software GPU, so one seed draws a long afternoon.
test "whatever came before it, a fresh slab looks as if it were the first" {
  set_time_limit(40m)
  var rng = random.new(1), deeds = every_deed()
  rng.shuffle(edit deeds)
  tab = open_with_gpu(window: narrow)
  for k, deed in deeds {
    carry_out(tab, deed, edit rng)
    _ = expect_plain_slab(tab, Specimen.all[rng.below(3)], [100ms], taken_before: k)
  }
}

test "a fresh slab has no orange disc where the last one was iced" {
  set_time_limit(15m)
  tab = open_with_gpu(window: narrow)
  hold(tab, :ice, middle, 2s)
  wait(1s)
  look(tab)
  pictures = expect_plain_slab(tab, :lodestone, [one_frame, 500ms - one_frame, 1s, 1s])
  expect count_of(:ember, pictures[0]) == 0
  expect tab.texts(css("#put-in dd")) == ["15,609,380", "0", "0", "0", "0", "0", "15,609,380"]
}

test "a fresh slab shows all four domain colors after one that was iced all over" {
  set_time_limit(15m)
  tab = open_with_gpu(window: narrow)
  for x in [22, 64, 106] {
    for y in [20, 60] { hold(tab, :ice, vec2(F32(x), F32(y)), 3s) }
  }

  look(tab)
  pictures = expect_plain_slab(tab, :pure_iron, [400ms])
  for hue in [Hue.green, :blue, :purple, :sky] { expect count_of(hue, pictures[0]) > 3 }
  expect tab.texts(css("#put-in dd"))[0] == "15,647,720"
}

test "a fresh slab has its own embers where the last one was burnt, and no hot spot" {
  set_time_limit(15m)
  tab = open_with_gpu(window: narrow)
  hold(tab, :flame, middle, 10s)
  wait(4s)
  look(tab)
  expect hue_at(tab, middle) == :ember
  _ = expect_plain_slab(tab, :lodestone, [one_frame, 500ms - one_frame])

  // A small domain has just collapsed here.
  expect hue_at(tab, vec2(48, 50)) == :ember and hue_at(tab, middle) != :ember
}

test "neither end of a fresh slab blazes after the lesson" {
  set_time_limit(15m)
  tab = open_with_gpu(window: narrow)
  tab.click("Show me")
  wait(85s)
  expect becomes_true(5s, () => tab.is_visible("Show me"))
  look(tab)
  _ = expect_plain_slab(tab, :lodestone, [500ms])
}

test "a fresh slab has none of the green that the coil left on the last one" {
  set_time_limit(15m)
  tab = open_with_gpu(window: narrow)
  tab.type("Coil", "40")
  tab.set_gpu_drawing(true)
  wait(5s)
  tab.set_gpu_drawing(false)
  expect count_of(:green, picture_of(tab)) > 50
  _ = expect_plain_slab(tab, :steel, [one_frame])
}

test "a stroke leaves its glowing trail on a fresh slab, and the rest stays cool" {
  set_time_limit(15m)
  tab = open_with_gpu(window: narrow)
  hold(tab, :ice, middle, 2s)
  tab.click(role(:button, "Magnet"))
  look(tab)

  tab.click("Lodestone")
  tab.set_gpu_drawing(true)
  looking.stroke(tab, vec2(10, 22), vec2(118, 22))
  expect count_of(:ember, colors_along(tab, vec2(40, 22), vec2(90, 22), 20)) > 8
  expect count_of(:ember, colors_along(tab, vec2(49, 48), vec2(79, 48), 20)) < 5
}

test "a last-moment tap on one slab doesn't land on the next" {
  set_time_limit(15m)
  tab = open_with_gpu(window: narrow)
  tap(tab, :flame, middle)
  _ = expect_plain_slab(tab, :lodestone, [200ms])
  expect tab.texts(css("#put-in dd"))[1..6] == ["0", "0", "0", "0", "0"]
}

// Frosts the slab from its left edge to about 17 cells beyond the last of these columns.
fn frost(tab: BrowserTab, columns: [F32]) {
  for x in columns {
    for y in [F32(10), 40, 70] { hold(tab, :ice, vec2(x, y), 1500ms) }
  }

  tab.hover(css("h1"))
}

// Frosted iron is pale all over, where bare iron is mostly dark ground. Flaws are gray in both.
// A small bench won't do, since it blends that ground with the needles.
fn is_frosted(tab: BrowserTab, at: Vec2) -> Bool {
  iron = colors_along(tab, at - 3, at + vec2(3, 2), 20).filter(color => hue_of(color) != :gray)
  iron.count(color => 90 < color.r < color.b) * 4 > iron.size * 3
}

test "iron that the ice didn't reach keeps its colors, and still glows as it's stroked" {
  set_time_limit(15m)
  tab = open_with_gpu()
  tab.click("Lodestone")
  wait(2s)
  frost(tab, [10, 35, 60])
  wait(3s)
  look(tab)
  for x in [F32(5), 38, 68] { expect is_frosted(tab, vec2(x, 40)) }
  expect not is_frosted(tab, vec2(112, 40))

  quarter = List
    .filled_by(10, k => F32(k) * 8 + 4)
    .flat_map(y => colors_along(tab, vec2(96.5, y), vec2(127.5, y), 20))
  expect count_of(:ember, quarter) == 0
  expect [Hue.green, :blue, :purple, :sky].count(hue => count_of(hue, quarter) > 10) >= 3

  // The stroke turns the domain at the top, and not the one below it, which already points south.
  expect count_of(:green, colors_along(tab, vec2(110, 6), vec2(110, 16), 20)) > 12
  tab.click(role(:button, "Magnet"))
  tab.set_gpu_drawing(true)
  looking.stroke(tab, vec2(112, 2), vec2(112, 78))
  expect count_of(:ember, colors_along(tab, vec2(110, 6), vec2(110, 16), 20)) > 12
  expect count_of(:ember, colors_along(tab, vec2(112, 30), vec2(112, 50), 20)) == 0
}

test "a flame glows in the middle of an iced slab, whose corners stay frosted" {
  set_time_limit(15m)
  tab = open_with_gpu()
  frost(tab, [10, 37, 64, 91, 118])
  hold(tab, :flame, middle, 2s)
  tab.hover(css("h1"))
  look(tab)
  expect count_of(:ember, colors_along(tab, middle - vec2(11, 0), middle + vec2(11, 0), 20)) > 8
  expect looking.color_at(tab, middle).r > 200
  for corner in [vec2(4, 4), vec2(124, 4), vec2(4, 76), vec2(124, 76)] {
    expect is_frosted(tab, corner)
  }
}

// The mean red along a line through the first lodestone's big purple domain, once it's been swung.
fn red_of_purple_domain(tab: BrowserTab) -> Int {
  List.filled_by(70, k => tab.color_at(css("canvas"), 200.0 + F64(k) * 3.0, 213.0).r).sum() / 70
}

test "a warm slab keeps its colors as the room cools it" {
  set_time_limit(15m)
  tab = open_with_gpu()
  for _ in 0..8 {
    for coil in ["40", "-40"] {
      tab.type("Coil", coil)
      wait(1s)
    }
  }

  tab.click("Coil off")
  wait(21s)

  // A few long frames let the picture forget the swings, which it has only now been shown.
  tab.set_frame_rate(1)
  look(tab, time: 8s)
  tab.set_frame_rate(15)
  look(tab, time: 1500ms)
  before = red_of_purple_domain(tab)
  expect 2550 <= mean_heat(tab) <= 2610 and 80 <= before <= 100
  tab.click("Room heat")
  for frame in 1..=15 {
    look(tab, time: 67ms)
    expect red_of_purple_domain(tab) <= before + 15

    // The books are read every fourth step, so this is what they show after a quarter of a second.
    if frame == 3 { expect 2240 <= mean_heat(tab) <= 2340 }
  }
}

// How many of 200 places within 20 cells of the middle glow. A jumping wall may light a few.
fn embers_near_middle(tab: BrowserTab) -> Int {
  rows = List.filled_by(10, k => middle + vec2(0, F32(k) * 4 - 18))
  count_of(:ember, rows.flat_map(at => colors_along(tab, at - vec2(20, 0), at + vec2(20, 0), 20)))
}

test "frost just fades as the room thaws it, on a patch or all over" {
  set_time_limit(15m)
  tab = open_with_gpu()
  if each(false, true) {
    while mean_heat(tab) > 720 { looking.ice_all_over(tab) }
  } else {
    hold(tab, :ice, middle, 2s)
  }

  tab.hover(css("h1"))
  look(tab, time: 1s)
  expect is_frosted(tab, middle)
  tab.click("Room heat")
  for time in [1s, 1500ms] {
    look(tab, time: time)
    expect embers_near_middle(tab) <= 2
  }

  expect not is_frosted(tab, middle) and count_of(:purple, picture_of(tab)) > 3
}

test "the flame and a stroke still glow while the room is at work" {
  set_time_limit(15m)
  tab = open_with_gpu(window: narrow)
  tool = each(Tool.flame, Tool.magnet)
  tab.click(role(:button, tool.label))
  look(tab)
  tab.click("Room heat")
  tab.set_gpu_drawing(true)
  if tool == :flame {
    hold(tab, :flame, middle, 1s)
    expect count_of(:ember, colors_along(tab, middle - 6, middle + 6, 20)) > 16
  } else {
    looking.stroke(tab, vec2(10, 22), vec2(118, 22))
    expect count_of(:ember, colors_along(tab, vec2(40, 22), vec2(90, 22), 20)) > 8
  }

  expect figures(tab, "put-in")[5] < 0
}

test "the lesson's first frame has none of the last slab's frost" {
  set_time_limit(15m)
  tab = open_with_gpu()
  tab.click("Hard steel")
  frost(tab, [10, 37, 64, 91, 118])
  tab.type("Coil", "40")
  look(tab)
  places = [vec2(10, 10), vec2(40, 70), middle, vec2(90, 20), vec2(118, 70)]
  expect places.all(at => is_frosted(tab, at))
  tab.click("Show me")
  look(tab, time: 67ms)
  expect not places.any(at => is_frosted(tab, at))
  for hue in [Hue.green, :blue, :purple, :sky] { expect count_of(hue, picture_of(tab)) > 3 }
}
