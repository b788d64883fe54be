// What a test reads from the picture.
import shading { Vec2, vec2 }
import test_tabs { BoundingBox, BrowserTab, TestColor, css, wait }
import ../plane
import ../rules/cell { Heading }

pub const middle = vec2(64, 40)

pub fn look(tab: BrowserTab, time: Duration = 270ms) {
  tab.set_gpu_drawing(true)
  wait(time)
  tab.set_gpu_drawing(false)
}

// Turns a place on the bench into a place on the canvas.
fn on_canvas(box: BoundingBox, at: Vec2) -> (F64, F64) {
  camera = plane.camera(F32(box.width / box.height))
  uv = (at - camera.top_left) / camera.size
  (F64(uv.x) * box.width, F64(uv.y) * box.height)
}

// Measuring the canvas takes far longer than reading a pixel, so it's done once for all of them.
fn colors_at(tab: BrowserTab, places: [Vec2]) -> List<TestColor> {
  box = tab.bounding_box(css("canvas"))
  places.map(at => {
    (x, y) = on_canvas(box, at)
    tab.color_at(css("canvas"), x, y)
  })
}

pub fn color_at(tab: BrowserTab, at: Vec2) -> TestColor { colors_at(tab, [at])[0] }

pub fn colors_along(tab: BrowserTab, from: Vec2, to: Vec2, count: Size) -> List<TestColor> {
  colors_at(tab, List.filled_by(count, k => from.mix(to, F32(k) / F32(count))))
}

pub fn point_at(tab: BrowserTab, at: Vec2) {
  (x, y) = on_canvas(tab.bounding_box(css("canvas")), at)
  tab.point_at(css("canvas"), x, y)
}

pub type Hue = white | gray | ember | green | sky | blue | purple

pub fn hue_of(color: TestColor) -> Hue {
  TestColor { r, g, b, .. } = color
  if min(r, min(g, b)) > 170 { return :white }
  if max(r, max(g, b)) - min(r, min(g, b)) < 25 { return :gray }
  if r > g and r > b { return :ember }
  if g > b { return :green }
  if r > g + 15 { return :purple }
  if g * 10 > b * 6 { :sky } else { :blue }
}

pub table hue_for(heading: Heading) -> Hue {
  :east  => :green
  :south => :blue
  :west  => :purple
  :north => :sky
}

pub fn hue_at(tab: BrowserTab, at: Vec2) -> Hue { hue_of(color_at(tab, at)) }

pub fn brightness(color: TestColor) -> Int { color.r + color.g + color.b }

pub fn count_of(hue: Hue, colors: [TestColor]) -> Int {
  colors.count(color => hue_of(color) == hue)
}

// Frosted iron is pale all over, where bare iron is mostly dark ground. Flaws are gray in both.
// The narrow window won't do, since it blends that ground with the needles.
pub fn is_frosted(tab: BrowserTab, at: Vec2) -> Bool {
  iron = colors_along(tab, at - 3, at + vec2(3, 2), 20).filter(color => hue_of(color) != :gray)
  iron.count(color => 90 < color.r < color.b) * 4 > iron.size * 3
}

// The colors at a grid of places across the slab.
pub type Picture = List<TestColor>

pub fn picture_of(tab: BrowserTab) -> Picture {
  colors_at(tab, List.filled_by(80, k => vec2(F32(4 + k % 16 * 8), F32(8 + k / 16 * 16))))
}
