import shading { Vec2, vec2 }
import test_tabs { BrowserTab, TestColor, becomes_true, css, role, wait }
import ../controls { Coil, Tool }
import ../looking { Hue, colors_along, hue_of, look, open_bench, point_at }

with test_tabs

const middle = vec2(64, 40)
const one_frame = 17ms

// These tests draw many frames, which is quicker in a narrow window.
fn open_small_bench() -> BrowserTab {
  tab = open_bench()
  tab.resize(320, 1400)
  tab
}

fn hold(tab: BrowserTab, tool: Tool, at: Vec2, time: Duration) {
  tab.click(role(:button, tool.label))
  point_at(tab, at)
  tab.pointer_down()
  wait(time)
  tab.pointer_up()
}

// The colors at a grid of places across the slab.
type Picture = List<TestColor>

fn picture_of(tab: BrowserTab) -> Picture {
  [8, 24, 40, 56, 72].flat_map(y => colors_along(tab, vec2(4, F32(y)), vec2(132, F32(y)), 16))
}

fn count_of(hue: Hue, colors: [TestColor]) -> Int { colors.count(color => hue_of(color) == hue) }

// Takes a fresh slab, draws its every frame, and returns a picture after each of the waits.
fn film_fresh(tab: BrowserTab, wanted: Specimen, waits: [Duration]) -> List<Picture> {
  tab.click(wanted.label)
  tab.set_gpu_drawing(true)
  pictures = waits.map(time => {
    wait(time)
    picture_of(tab)
  })

  tab.set_gpu_drawing(false)
  pictures
}

// The same, on a page that has never drawn another slab. How a slab is cut depends on how many were
// taken before it.
fn film_plain(wanted: Specimen, waits: [Duration], taken_before: Int = 0) -> List<Picture> {
  tab = open_small_bench()
  for _ in 0..taken_before { tab.click(wanted.label) }
  pictures = film_fresh(tab, wanted, waits)
  tab.close()
  pictures
}

type Spot = west_end | center | east_end

fn Spot.at(self) -> Vec2 { vec2(24 + F32(Int(self)) * 40, 40) }

// Everything that can happen to a slab.
type Deed =
  | hold(Tool, Spot)
  | drag(Tool, Spot, Spot)
  | swing(Coil)
  | start_lesson
  | swap_for(Specimen)
  | lose_gpu

fn carry_out(tab: BrowserTab, deed: Deed) {
  match deed {
    :hold(tool, spot) => hold(tab, tool, spot.at(), 500ms)
    :drag(tool, from, to) => {
      tab.click(role(:button, tool.label))
      looking.stroke(tab, from.at(), to.at())
      tab.pointer_up()
    }
    :swing(coil) => tab.type("Coil", "{coil}")
    :start_lesson => if tab.is_visible("Show me") { tab.click("Show me") }
    :swap_for(other) => tab.click(other.label)
    :lose_gpu => {
      tab.lose_gpu(missing_for: 1s)
      wait(3s)
    }
  }

  wait(500ms)
  look(tab)
}

test "whatever came before it, a fresh slab looks as if it were the first" (
  deeds: [Deed; 3],
  wanted: Specimen,
) {
  set_time_limit(10m)
  waits = [one_frame, 200ms]
  plain = film_plain(wanted, waits, taken_before: deeds.count(deed => deed is :swap_for(_)))

  tab = open_small_bench()
  for deed in deeds { carry_out(tab, deed) }
  expect film_fresh(tab, wanted, waits) == plain
  tab.close()
}

test "a fresh slab has no orange disc where the last one was iced" {
  set_time_limit(4m)
  waits = [one_frame, 500ms - one_frame, 1s, 1s]
  plain = film_plain(:lodestone, waits)

  tab = open_small_bench()
  hold(tab, :ice, middle, 2s)
  wait(1s)
  look(tab)
  expect film_fresh(tab, :lodestone, waits) == plain
  expect count_of(:ember, plain[0]) == 0
  expect tab.texts(css("#put-in dd")) == ["15,609,380", "0", "0", "0", "0", "15,609,380"]
}

test "a fresh slab shows all four domain colors after one that was iced all over" {
  set_time_limit(4m)
  plain = film_plain(:pure_iron, [400ms])

  tab = open_small_bench()
  for x in [22, 64, 106] {
    for y in [20, 60] { hold(tab, :ice, vec2(F32(x), F32(y)), 3s) }
  }

  look(tab)
  expect film_fresh(tab, :pure_iron, [400ms]) == plain
  for hue in [Hue.green, :blue, :purple, :sky] { expect count_of(hue, plain[0]) > 3 }
  expect tab.texts(css("#put-in dd"))[0] == "15,647,720"
}

test "a fresh slab has its own embers where the last one was burnt, and no hot spot" {
  set_time_limit(4m)
  waits = [one_frame, 500ms - one_frame]
  plain = film_plain(:lodestone, waits)

  tab = open_small_bench()
  hold(tab, :flame, middle, 10s)
  wait(4s)
  look(tab)
  expect hue_of(looking.color_at(tab, middle)) == :ember
  expect film_fresh(tab, :lodestone, waits) == plain
  near_middle = [-8, -4, 0, 4, 8].flat_map(
    y => colors_along(tab, middle + vec2(-10, F32(y)), middle + vec2(10, F32(y)), 20)
  )
  expect 0 < count_of(:ember, near_middle) < 25
}

test "neither end of a fresh slab blazes after the lesson" {
  set_time_limit(4m)
  plain = film_plain(:lodestone, [500ms])

  tab = open_small_bench()
  tab.click("Show me")
  wait(52s)
  expect becomes_true(5s, () => tab.is_visible("Show me"))
  look(tab)
  expect film_fresh(tab, :lodestone, [500ms]) == plain
}

test "a fresh slab has none of the green that the coil left on the last one" {
  set_time_limit(4m)
  plain = film_plain(:steel, [one_frame])

  tab = open_small_bench()
  tab.type("Coil", "40")
  wait(5s)
  look(tab)
  expect count_of(:green, picture_of(tab)) > 50
  expect film_fresh(tab, :steel, [one_frame]) == plain
}

test "a stroke leaves its glowing trail on a fresh slab, and the rest stays cool" {
  set_time_limit(4m)
  tab = open_small_bench()
  hold(tab, :ice, middle, 2s)
  tab.click(role(:button, "Magnet"))
  look(tab)

  tab.click("Lodestone")
  tab.set_gpu_drawing(true)
  looking.stroke(tab, vec2(10, 22), vec2(118, 22))
  expect count_of(:ember, colors_along(tab, vec2(40, 22), vec2(90, 22), 20)) > 8
  expect count_of(:ember, colors_along(tab, vec2(49, 48), vec2(79, 48), 20)) < 5
}
