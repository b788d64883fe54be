// What a test does with the tools and the buttons.
import shading { Vec2, vec2 }
import test_tabs { BrowserTab, css, role, wait }
import ../controls { Tool }
import ./looking { point_at }
import ./reading { mean_heat }

pub const canvas = css("canvas")

pub fn pick(tab: BrowserTab, tool: Tool) { tab.click(role(:button, tool.label)) }

pub fn press_at(tab: BrowserTab, at: Vec2, time: Duration) {
  point_at(tab, at)
  tab.pointer_down()
  wait(time)
  tab.pointer_up()
}

pub fn hold(tab: BrowserTab, tool: Tool, at: Vec2, time: Duration) {
  pick(tab, tool)
  press_at(tab, at, time)
}

pub fn tap(tab: BrowserTab, tool: Tool, at: Vec2) { hold(tab, tool, at, 0ms) }

// This takes a second, and leaves the pointer pressed.
pub fn stroke(tab: BrowserTab, from: Vec2, to: Vec2) {
  point_at(tab, from)
  tab.pointer_down()
  for k in 1..=15 {
    wait(67ms)
    point_at(tab, from.mix(to, F32(k) / 15))
  }
}

// This leaves Space down, with the tool at the slab's middle.
pub fn hold_space(tab: BrowserTab, tool: Tool) {
  pick(tab, tool)
  tab.focus(canvas)
  tab.key_down("space")
}

pub fn start_quick_sweep(tab: BrowserTab) {
  tab.click("Quick")
  tab.click("Measure")
}

// This waits for the sweep's row.
pub fn measure_quickly(tab: BrowserTab) {
  start_quick_sweep(tab)
  wait(11_100ms)
}

// Fewer columns leave the east of the slab alone. Three reach 86 cells along.
pub fn ice_down_to(tab: BrowserTab, heat: F64, columns: Int = 5) {
  dab_until(tab, :ice, heat, columns)
}

pub fn flame_up_to(tab: BrowserTab, heat: F64) { dab_until(tab, :flame, heat, 5) }

// Dabs a tool on a grid of places, round and round, until the mean heat has passed `heat`. It
// finishes each round, so that the slab is even, and then takes the tool off the bench.
fn dab_until(tab: BrowserTab, tool: Tool, heat: F64, columns: Int) {
  pick(tab, tool)
  side = if tool == :ice { -1.0 } else { 1.0 }
  while (heat - mean_heat(tab)) * side > 0 {
    for k in 0..columns * 3 {
      is_far = (heat - mean_heat(tab)) * side > 100
      at = vec2(F32(10 + k % columns * 27), F32(10 + k / columns * 30))
      press_at(tab, at, if is_far { 400ms } else { 50ms })
    }
  }

  tab.hover(css("h1"))
}
