// Pictures of a slab that the room is at work on. glow.tests tries the same formulas on the CPU.
import test_tabs { BrowserTab, css, wait }
import ../controls { Tool }
import ../helpers/doing { canvas, hold, ice_down_to, pick, stroke }
import ../helpers/looking { colors_along, count_of, is_frosted, look, middle, picture_of }
import ../helpers/opening { narrow, open_with_gpu }
import ../helpers/reading { mean_heat, put_in }

with test_tabs

// The mean red along a line through the first lodestone's big purple domain, once it's been swung.
fn red_of_purple_domain(tab: BrowserTab) -> Int {
  List.filled_by(70, k => tab.color_at(canvas, 200.0 + F64(k) * 3.0, 213.0).r).sum() / 70
}

test "a warm slab keeps its colors as the room cools it" {
  set_time_limit(15m)
  tab = open_with_gpu()
  for _ in 0..8 {
    for coil in ["40", "-40"] {
      tab.type("Coil", coil)
      wait(1s)
    }
  }

  tab.click("Coil off")
  wait(21s)

  // A few long frames let the picture forget the swings, which it has only now been shown.
  tab.set_frame_rate(1)
  look(tab, time: 8s)
  tab.set_frame_rate(15)
  look(tab, time: 1500ms)
  before = red_of_purple_domain(tab)
  expect 2550 <= mean_heat(tab) <= 2610 and 80 <= before <= 100
  tab.click("Room heat")
  for frame in 1..=15 {
    look(tab, time: 67ms)
    expect red_of_purple_domain(tab) <= before + 15

    // The books are read every fourth step, so this is what they show after a quarter of a second.
    if frame == 3 { expect 2240 <= mean_heat(tab) <= 2340 }
  }
}

// How many of 200 places within 20 cells of the middle glow. A jumping wall may light a few.
fn embers_near_middle(tab: BrowserTab) -> Int {
  lines = List.filled_by(10, k => middle + vec2(0, F32(k) * 4 - 18))
  count_of(:ember, lines.flat_map(at => colors_along(tab, at - vec2(20, 0), at + vec2(20, 0), 20)))
}

test "frost just fades as the room thaws it, on a patch or all over" {
  set_time_limit(15m)
  tab = open_with_gpu()
  if each(false, true) { ice_down_to(tab, 720) } else { hold(tab, :ice, middle, 2s) }

  tab.hover(css("h1"))
  look(tab, time: 1s)
  expect is_frosted(tab, middle)
  tab.click("Room heat")
  for time in [1s, 1500ms] {
    look(tab, time: time)
    expect embers_near_middle(tab) <= 2
  }

  expect not is_frosted(tab, middle) and count_of(:purple, picture_of(tab)) > 3
}

test "the flame and a stroke still glow while the room is at work" {
  set_time_limit(15m)
  tab = open_with_gpu(window: narrow)
  tool = each(Tool.flame, Tool.magnet)
  pick(tab, tool)
  look(tab)
  tab.click("Room heat")
  tab.set_gpu_drawing(true)
  if tool == :flame {
    hold(tab, :flame, middle, 1s)
    expect count_of(:ember, colors_along(tab, middle - 6, middle + 6, 20)) > 16
  } else {
    stroke(tab, vec2(10, 22), vec2(118, 22))
    expect count_of(:ember, colors_along(tab, vec2(40, 22), vec2(90, 22), 20)) > 8
  }

  expect put_in(tab).room < 0
}
