// Helpers for tests that look at the picture and the books.
import shading { Vec2 }
import test_tabs { BoundingBox, BrowserTab, TestColor, css, role, wait }
import ../plane
import ../rules/cell { Heading }

pub fn look(tab: BrowserTab, time: Duration = 270ms) {
  tab.set_gpu_drawing(true)
  wait(time)
  tab.set_gpu_drawing(false)
}

// Turns a place on the bench into a place on the canvas.
fn on_canvas(box: BoundingBox, at: Vec2) -> (F64, F64) {
  camera = plane.camera(F32(box.width / box.height))
  uv = (at - camera.top_left) / camera.size
  (F64(uv.x) * box.width, F64(uv.y) * box.height)
}

// Measuring the canvas takes far longer than reading a pixel, so it's done once for all of them.
fn colors_at(tab: BrowserTab, places: [Vec2]) -> List<TestColor> {
  box = tab.bounding_box(css("canvas"))
  places.map(at => {
    (x, y) = on_canvas(box, at)
    tab.color_at(css("canvas"), x, y)
  })
}

pub fn color_at(tab: BrowserTab, at: Vec2) -> TestColor { colors_at(tab, [at])[0] }

pub fn colors_along(tab: BrowserTab, from: Vec2, to: Vec2, count: Size) -> List<TestColor> {
  colors_at(tab, List.filled_by(count, k => from.mix(to, F32(k) / F32(count))))
}

pub fn point_at(tab: BrowserTab, at: Vec2) {
  (x, y) = on_canvas(tab.bounding_box(css("canvas")), at)
  tab.point_at(css("canvas"), x, y)
}

// This takes a second, and leaves the pointer pressed.
pub fn stroke(tab: BrowserTab, from: Vec2, to: Vec2) {
  point_at(tab, from)
  tab.pointer_down()
  for k in 1..=15 {
    wait(67ms)
    point_at(tab, from.mix(to, F32(k) / 15))
  }
}

// The keys need no layout, so a test can stay in the simulated browser, which is quicker.
pub fn ice_all_over(tab: BrowserTab) {
  tab.click(role(:button, "Ice"))
  tab.focus(css("canvas"))
  tab.key_down("space")
  for (arrow, times) in [
    ("left", 20), ("up", 10), ("right", 40), ("down", 10), ("left", 40), ("down", 10),
    ("right", 40),
  ] {
    for _ in 0..times {
      tab.press(arrow)
      wait(67ms)
    }
  }

  tab.key_up("space")
}

pub type Hue = white | gray | ember | green | sky | blue | purple

pub fn hue_of(color: TestColor) -> Hue {
  TestColor { r, g, b, .. } = color
  if min(r, min(g, b)) > 170 { return :white }
  if max(r, max(g, b)) - min(r, min(g, b)) < 25 { return :gray }
  if r > g and r > b { return :ember }
  if g > b { return :green }
  if r > g + 15 { return :purple }
  if g * 10 > b * 6 { :sky } else { :blue }
}

pub table hue_for(heading: Heading) -> Hue {
  :east  => :green
  :south => :blue
  :west  => :purple
  :north => :sky
}

pub fn hue_at(tab: BrowserTab, at: Vec2) -> Hue { hue_of(color_at(tab, at)) }

pub fn brightness(color: TestColor) -> Int { color.r + color.g + color.b }

// One side of the books, which is "put-in" or "found".
pub fn figures(tab: BrowserTab, list: Str) -> List<Int> {
  tab.texts(css("#{list} dd"))
    .map(text => text.replace(",", "").to_int() else panic("not a number"))
}

pub fn mean_heat(tab: BrowserTab) -> Int { (figures(tab, "found")[0] + 5120) / 10_240 }
