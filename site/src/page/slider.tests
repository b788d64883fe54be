import test_tabs { BrowserTab, css, open_blank_tab, wait }
import ../looking { figures }

with test_tabs

const nothing_kept = "The sweep was stopped, and nothing was kept."

fn open_phone() -> BrowserTab {
  tab = open_blank_tab()
  tab.add_touch_screen()
  tab.resize(390, 844)
  tab.set_frame_rate(20)
  tab.visit("/")
  scroll_to_slider(tab)
  tab
}

fn scrolled(tab: BrowserTab) -> F64 { -tab.bounding_box(css("main")).y }

fn scroll_to_slider(tab: BrowserTab) { tab.scroll_by(css(".plot h2"), 0.0, 300.0 - scrolled(tab)) }

fn coil_of(tab: BrowserTab) -> Int { tab.value("Coil").to_int() else panic("not a number") }

// The place that's that share of the way along the slider's track.
fn on_track(tab: BrowserTab, share: F64) -> (F64, F64) {
  box = tab.bounding_box("Coil")
  (box.width * share, box.height / 2.0)
}

fn swipe_down_from_track(tab: BrowserTab) {
  (x, y) = on_track(tab, 0.15)
  tab.finger_down("Coil", x, y)
  tab.finger_move("Coil", x, y + 240.0)
  tab.finger_up()
  expect scrolled(tab) < 100.0
}

test "a sweep gives its row, though the page was scrolled from the slider" {
  set_time_limit(8m)
  tab = open_phone()
  tab.tap("Measure")
  wait(4s)
  swipe_down_from_track(tab)
  expect tab.is_visible("Stop measuring")
  wait(31_200ms)
  expect tab.texts(css(".ink")) == ["1"]
}

test "the lesson goes on, though the page was scrolled from the slider" {
  set_time_limit(4m)
  tab = open_phone()
  tab.tap("Show me")
  wait(1s)
  scroll_to_slider(tab)
  swipe_down_from_track(tab)
  wait(3s)
  expect tab.has_text(css("footer p"), "A stroke turns") and coil_of(tab) == 0
}

test "the coil stays off as the page is scrolled from the slider" {
  set_time_limit(4m)
  tab = open_phone()
  swipe_down_from_track(tab)
  wait(500ms)
  expect coil_of(tab) == 0 and figures(tab, "put-in")[1] == 0
}

test "a tap on the track sets the coil, and ends a sweep" {
  set_time_limit(4m)
  tab = open_phone()
  tab.tap("Measure")
  wait(4s)
  (x, y) = on_track(tab, 0.15)
  tab.finger_down("Coil", x, y)
  tab.finger_up()
  wait(500ms)
  expect coil_of(tab) == -30 and tab.is_visible(nothing_kept) and tab.count(css(".ink")) == 0
}

test "the coil follows a finger or the mouse that drags the knob sideways" {
  set_time_limit(4m)
  is_finger = each(true, false)
  tab = open_phone()
  (x, y) = on_track(tab, 0.5)
  if is_finger {
    tab.finger_down("Coil", x, y)
  } else {
    tab.point_at("Coil", x, y)
    tab.pointer_down()
  }

  for (share, coil) in [(0.85, 30), (0.5, 0), (0.15, -30)] {
    to = on_track(tab, share).0
    if is_finger { tab.finger_move("Coil", to, y) } else { tab.point_at("Coil", to, y) }
    wait(200ms)
    expect coil_of(tab) == coil and (figures(tab, "found")[2] == 0) == (coil == 0)
  }
}
