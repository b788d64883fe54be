// What's on the screen as the lesson starts.
import test_tabs { BoundingBox, BrowserTab, css, wait }
import ../helpers/doing { measure_quickly }
import ../helpers/opening { open_touch_screen }
import ../plane { slab_size }

with test_tabs

const caption = css("footer p")

// The slab is in the middle of the canvas, with some of the bench above and below it. This is a
// check on sight.stet, so it works that out for itself.
fn are_slab_and_caption_in_sight(tab: BrowserTab, height: Int) -> Bool {
  (canvas, words) = (tab.bounding_box(css("canvas")), tab.bounding_box(caption))
  shown = plane.camera(F32(canvas.width / canvas.height)).size
  slab_height = canvas.height * F64(slab_size.y / shown.y)
  canvas.y + (canvas.height - slab_height) / 2.0 >= 0.0 and words.y + words.height <= F64(height)
}

// Between them, these move if the page or any part of it scrolls.
fn landmarks(tab: BrowserTab) -> List<BoundingBox> { tab.bounding_boxes(css("h1, .plot h2")) }

test "Show me brings the slab and its caption into sight, just once" {
  set_time_limit(4m)
  (width, height) = each((390, 844), (768, 1024))
  tab = open_touch_screen(width, height)
  tab.scroll_by(css("h1"), 0.0, 2000.0)
  expect not are_slab_and_caption_in_sight(tab, height)
  tab.tap("Show me")
  wait(1s)
  expect are_slab_and_caption_in_sight(tab, height) and tab.has_text(caption, "fresh lodestone")

  tab.scroll_by(caption, 0.0, 2000.0)
  books = tab.bounding_box(css(".books"))
  wait(5s)
  expect tab.bounding_box(css(".books")) == books and tab.has_text(caption, "A stroke turns")
  expect not are_slab_and_caption_in_sight(tab, height)
}

test "Show me scrolls nothing on a laptop" {
  set_time_limit(2m)
  tab = open_touch_screen(1280, 720)
  before = landmarks(tab)
  tab.tap("Show me")
  wait(1s)
  expect landmarks(tab) == before and tab.has_text(caption, "fresh lodestone")
}

const windows: List<(Int, Int)> = [
  (320, 568), (390, 844), (568, 320), (667, 375), (768, 1024), (800, 360), (820, 1180), (844, 390),
  (1000, 500), (1280, 720),
]

// The keyboard can press the button wherever the page is, and a row gives a wide page more to
// scroll.
test "in any window and from anywhere, the lesson starts in sight, and moves the page only for that" {
  set_time_limit(15m)
  tab = open_touch_screen(1280, 720)
  if each(false, true) { measure_quickly(tab) }

  var times_in_sight = 0, times_out_of_sight = 0
  for (width, height) in windows {
    tab.resize(width, height)
    for distance in [0.0, 30.0, 65.0, 100.0, 140.0, 400.0, 3000.0] {
      tab.focus("Show me")
      tab.scroll_by(css("h1"), 0.0, -3000.0)
      tab.scroll_by(css("h1"), 0.0, distance)
      (was_in_sight, before) = (are_slab_and_caption_in_sight(tab, height), landmarks(tab)[0])
      tab.press("enter")
      wait(100ms)
      expect (width, distance, are_slab_and_caption_in_sight(tab, height))
        == (width, distance, true)
      if was_in_sight {
        expect (width, distance, landmarks(tab)[0]) == (width, distance, before)
      }

      if was_in_sight { times_in_sight += 1 } else { times_out_of_sight += 1 }
      tab.press("enter")
    }
  }

  expect times_in_sight > 20 and times_out_of_sight > 20
}
