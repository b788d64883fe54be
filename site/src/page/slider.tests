import random { Rng }
import test_tabs { BrowserTab, css, wait }
import ../helpers/doing { canvas }
import ../helpers/opening { open_touch_screen }
import ../helpers/reading { caption_of, coil_of, found, nothing_kept, put_in }

with test_tabs

fn phone_at_slider() -> BrowserTab {
  tab = open_touch_screen(390, 844)
  scroll_to_slider(tab)
  tab
}

fn scrolled(tab: BrowserTab) -> F64 { -tab.bounding_box(css("main")).y }

fn scroll_to_slider(tab: BrowserTab) { tab.scroll_by(css(".plot h2"), 0.0, 300.0 - scrolled(tab)) }

// The place that's that share of the way along the slider's track.
fn on_track(tab: BrowserTab, share: F64) -> (F64, F64) {
  box = tab.bounding_box("Coil")
  (box.width * share, box.height / 2.0)
}

fn swipe_down_from_track(tab: BrowserTab) {
  (x, y) = on_track(tab, 0.15)
  tab.finger_down("Coil", x, y)
  tab.finger_move("Coil", x, y + 240.0)
  tab.finger_up()

  // The browser scrolls on its own clock, and may not have caught up with the finger.
  expect scrolled(tab) < 300.0
}

test "a sweep gives its row, though the page was scrolled from the slider" {
  set_time_limit(8m)
  tab = phone_at_slider()
  tab.tap("Measure")
  wait(4s)
  swipe_down_from_track(tab)
  expect tab.is_visible("Stop measuring")
  wait(31_200ms)
  expect tab.texts(css(".ink")) == ["1"]
}

test "the lesson goes on, though the page was scrolled from the slider" {
  set_time_limit(4m)
  tab = phone_at_slider()
  tab.tap("Show me")
  wait(1s)
  scroll_to_slider(tab)
  swipe_down_from_track(tab)
  wait(3s)
  expect caption_of(tab).contains("A stroke turns") and coil_of(tab) == 0
}

test "the coil stays off as the page is scrolled from the slider" {
  set_time_limit(4m)
  tab = phone_at_slider()
  swipe_down_from_track(tab)
  wait(500ms)
  expect coil_of(tab) == 0 and put_in(tab).magnets == 0
}

test "a tap on the track sets the coil, and ends a sweep" {
  set_time_limit(4m)
  tab = phone_at_slider()
  tab.tap("Measure")
  wait(4s)
  (x, y) = on_track(tab, 0.15)
  tab.finger_down("Coil", x, y)
  tab.finger_up()
  wait(500ms)
  expect coil_of(tab) == -30 and tab.is_visible(nothing_kept) and tab.count(css(".ink")) == 0
}

test "a finger that rests on the track does nothing until it lifts" {
  set_time_limit(4m)
  tab = phone_at_slider()
  (x, y) = on_track(tab, 0.15)
  tab.finger_down("Coil", x, y)
  wait(1s)
  expect coil_of(tab) == 0 and put_in(tab).magnets == 0
  tab.finger_up()
  expect coil_of(tab) == -30
}

test "a drag that began sideways keeps the knob, though it goes on downward" {
  set_time_limit(4m)
  tab = phone_at_slider()
  (x, y) = on_track(tab, 0.5)
  tab.finger_down("Coil", x, y)
  tab.finger_move("Coil", on_track(tab, 0.7).0, y)
  tab.finger_move("Coil", on_track(tab, 0.9).0, y + 110.0)
  expect coil_of(tab) == 34 and scrolled(tab) == 300.0
}

test "the coil follows a finger or the mouse that drags the knob sideways" {
  set_time_limit(4m)
  is_finger = each(true, false)
  tab = phone_at_slider()
  (x, y) = on_track(tab, 0.5)
  if is_finger {
    tab.finger_down("Coil", x, y)
  } else {
    tab.point_at("Coil", x, y)
    tab.pointer_down()
  }

  for (share, coil) in [(0.85, 30), (0.5, 0), (0.15, -30)] {
    to = on_track(tab, share).0
    if is_finger { tab.finger_move("Coil", to, y) } else { tab.point_at("Coil", to, y) }
    wait(200ms)
    expect coil_of(tab) == coil and (found(tab).in_field == 0) == (coil == 0)
  }
}

test "after a scroll, a tap and the keys still set the coil" {
  set_time_limit(4m)
  tab = phone_at_slider()
  swipe_down_from_track(tab)
  tab.press_in("Coil", "right")
  expect coil_of(tab) == 1
  (x, y) = on_track(tab, 0.85)
  tab.finger_down("Coil", x, y)
  tab.finger_up()
  expect coil_of(tab) == 30
}

test "the keys still set the coil after a mouse's press has been canceled" {
  set_time_limit(4m)
  tab = phone_at_slider()
  tab.fire_event("Coil", "pointercancel")
  tab.press_in("Coil", "right")
  expect coil_of(tab) == 1
}

// The browser doesn't scroll for a finger while another is on the slab, and so doesn't take it
// over.
test "a swipe is no tap, though it joins another finger's scroll or can't scroll at all" {
  set_time_limit(4m)
  first = each(css(".plot"), canvas)
  tab = phone_at_slider()
  tab.finger_down(first, 5.0, 270.0)
  tab.finger_move(first, 5.0, 290.0)
  (x, y) = on_track(tab, 0.15)
  tab.finger_down("Coil", x, y, finger: 2)
  tab.finger_move("Coil", x, y + 60.0, finger: 2)
  tab.finger_up(finger: 2)
  tab.finger_up()
  wait(200ms)
  expect coil_of(tab) == 0 and put_in(tab).magnets == 0
}

// Everything that the coil, a sweep or the lesson shows on the page.
fn all_shown(tab: BrowserTab) -> List<Text> {
  tab.texts(css("footer p, .sweeper p, .books dd, [aria-pressed=true]")) + [tab.value("Coil")]
}

fn between(least: F64, most: F64, edit rng: Rng) -> F64 { least + rng.float() * (most - least) }

// A finger trembles as it lands, sets off more up or down than across, and then goes anywhere.
fn some_swipe(edit rng: Rng) -> List<(F64, F64)> {
  tremble = (between(-6.0, 6.0, edit rng), between(-3.0, 3.0, edit rng))
  down = between(40.0, 120.0, edit rng) * if rng.below(2) == 0 { 1.0 } else { -1.0 }
  across = down * between(-0.6, 0.6, edit rng)
  [tremble, (across, down), (between(-25.0, 100.0, edit rng), between(-1.0, 1.0, edit rng) * down)]
}

// Half of the swipes begin on the slider, and the rest on the controls around it.
test "however the page is scrolled, it goes on just as one that's left alone" {
  set_time_limit(15m)
  activity = each("coil", "Measure", "Show me")
  var rng = random.new(1)
  (tab, alone) = (phone_at_slider(), phone_at_slider())
  for phone in [tab, alone] {
    if activity == "coil" { phone.type("Coil", "12") } else { phone.tap(activity) }
  }

  others = [css(".plot label span"), "Room heat", css(".sweeper button")]
  for k in 0..16 {
    scroll_to_slider(tab)
    target = if k % 2 == 0 { "Coil" } else { others[k / 2 % others.size] }
    box = tab.bounding_box(target)
    (x, y) = (box.x + box.width * between(0.15, 0.85, edit rng), box.y + box.height / 2.0)
    tab.finger_down(target, x - box.x, y - box.y)
    var has_scrolled = false
    for (across, down) in some_swipe(edit rng) {
      wait(50ms * (1 + rng.below(4)))
      expect all_shown(tab) == all_shown(alone)
      tab.finger_move(css("main"), x + across, y + down + scrolled(tab))
      if scrolled(tab) != 300.0 { has_scrolled = true }
    }

    if rng.below(4) == 0 { tab.cancel_touch() } else { tab.finger_up() }
    wait(100ms)
    expect has_scrolled and all_shown(tab) == all_shown(alone)
  }
}
