import test_tabs { BrowserTab, css, open_tab, wait }
import ../helpers/doing { canvas, pick, start_quick_sweep }
import ../helpers/opening { open_page }
import ../helpers/reading { PutIn, caption_of, coil_of, found, nothing_kept, put_in }

with test_tabs

fn has_finished(tab: BrowserTab, number: Int) -> Bool {
  tab.texts(css(".sweeper p")) == ["The sweep finished, as row {number}."]
}

test "the slider and the caption follow a sweep, which is slow unless it's told otherwise" {
  set_time_limit(4m)
  tab = open_tab("/")
  tab.click("Measure")
  expect tab.is_checked("Slow") and tab.is_disabled("Slow") and tab.is_disabled("Quick")
  for (time, coil, words) in [
    (2900ms, 40, "holds at 40"),
    (200ms, 39, "steps down"),
    (15_800ms, -40, "steps down"),
    (200ms, -39, "steps back up"),
    (15_800ms, 40, "steps back up"),
  ] {
    wait(time)
    expect coil_of(tab) == coil and caption_of(tab).contains(words)
  }

  wait(200ms)
  expect has_finished(tab, 1) and caption_of(tab).contains("Drag slowly")
  expect coil_of(tab) == 0 and tab.is_enabled("Quick")
  wait(200ms)
  expect found(tab).in_field == 0
}

type Interruption =
  | button
  | mouse
  | finger
  | space_bar
  | slider
  | coil_off
  | room
  | fresh_slab
  | lesson

fn interrupt(tab: BrowserTab, how: Interruption) {
  match how {
    :button => tab.click("Stop measuring")
    :mouse => tab.click(canvas)
    :finger => tab.tap(canvas)
    :space_bar => tab.press_in(canvas, "space")
    :slider => tab.type("Coil", "12")
    :coil_off => tab.click("Coil off")
    :room => tab.click("Room heat")
    :fresh_slab => tab.click("Lodestone")
    :lesson => tab.click("Show me")
  }
}

// The coil was on beforehand, and doesn't go back to that.
test "each interruption ends the sweep at once, and keeps nothing" {
  set_time_limit(8m)
  (how, time) = (each(Interruption.all), each(0s, 5s))
  tab = open_page()
  pick(tab, :flame)
  tab.type("Coil", "-25")
  start_quick_sweep(tab)
  wait(time)
  interrupt(tab, how)
  coil = if how == :slider { 12 } else { 0 }
  expect tab.is_visible(nothing_kept) and tab.is_visible("Measure") and coil_of(tab) == coil
  wait(500ms)
  expect tab.is_visible(nothing_kept) and coil_of(tab) == coil
  expect (found(tab).in_field != 0) == (how == :slider)
  expect (put_in(tab).flame > 0) == (how is :mouse | :finger | :space_bar)
  expect (put_in(tab).room != 0) == (how == :room)
}

test "the coil can be turned off even as a sweep passes through 0" {
  set_time_limit(2m)
  tab = open_tab("/")
  start_quick_sweep(tab)
  expect test_tabs.becomes_true(6s, () => coil_of(tab) == 0)
  tab.click("Coil off")
  expect tab.is_visible(nothing_kept) and tab.is_disabled("Coil off")
}

test "with no sweep to end, the page doesn't say that nothing was kept" {
  set_time_limit(2m)
  tab = open_page()
  for how in [Interruption.space_bar, :slider, :coil_off, :room, :fresh_slab, :lesson] {
    interrupt(tab, how)
    expect not tab.is_visible(nothing_kept)
  }
}

test "stopped sweeps take no number, and picking a tool or hovering doesn't stop one" {
  set_time_limit(8m)
  tab = open_page()
  pick(tab, :flame)
  for how in [Interruption.mouse, :slider] {
    start_quick_sweep(tab)
    wait(5s)
    interrupt(tab, how)
  }

  start_quick_sweep(tab)
  expect not tab.is_visible(nothing_kept)
  before = put_in(tab)
  wait(4s)
  pick(tab, :ice)
  tab.hover(canvas)
  wait(3s)
  tab.press_in(canvas, "left")
  tab.press("1")
  tab.hide()
  wait(1m)
  tab.show()
  wait(3500ms)
  expect tab.is_visible("Stop measuring")
  wait(800ms)
  after = put_in(tab)
  expect has_finished(tab, 1)
    and after == PutIn { ..before, magnets: after.magnets, total: after.total }
}

// One hand holds the flame on the slab all along, while the other presses the buttons.
test "measuring lets go of a held tool, which stays let go" {
  set_time_limit(4m)
  tab = open_page()
  tab.click("Quick")
  pick(tab, :flame)
  tab.finger_down(canvas, 300.0, 250.0)
  wait(200ms)
  tab.press_in("Measure", "enter")
  wait(200ms)
  burnt = put_in(tab).flame
  tab.finger_move(canvas, 400.0, 250.0)
  wait(200ms)
  tab.press_in("Stop measuring", "enter")
  wait(200ms)
  expect burnt > 0 and put_in(tab).flame == burnt
}

test "a tap just before a sweep goes in the books before it, and doesn't end it" {
  set_time_limit(4m)
  tab = open_page()
  pick(tab, :flame)
  tab.press_in(canvas, "space")
  start_quick_sweep(tab)
  wait(200ms)
  burnt = put_in(tab).flame
  wait(11_200ms)
  expect has_finished(tab, 1) and burnt > 0 and put_in(tab).flame == burnt
}

test "a sweep can be set, started and stopped from the keyboard" {
  set_time_limit(2m)
  tab = open_tab("/")
  tab.focus("Coil")
  tab.press("tab")
  expect tab.is_focused("Measure")
  tab.press("tab")
  tab.press("right")
  expect tab.is_checked("Quick")
  tab.press("shift+tab")
  tab.press("space")
  wait(4s)
  expect 19 <= coil_of(tab) <= 21 and tab.is_focused("Stop measuring")
  tab.press("enter")
  expect tab.is_visible(nothing_kept) and tab.is_focused("Measure")
  tab.press("enter")
  tab.press_in("Coil", "left")
  expect tab.is_visible(nothing_kept) and coil_of(tab) == 39
}

const will_start = "The sweep will start when the room has finished."

test "a sweep waits for the room with the coil off, and then has the slab to itself" {
  set_time_limit(8m)
  delay = each(0s, 2s)
  tab = open_page()
  tab.type("Coil", "-25")
  tab.click("Room heat")
  wait(delay)
  start_quick_sweep(tab)
  always(() => tab.is_visible(will_start) and coil_of(tab) == 0, () => wait(4900ms - delay))
  expect found(tab).in_field == 0 and caption_of(tab).contains("The room is trading")
  expect tab.is_visible("Stop measuring") and tab.is_disabled("Quick")

  wait(300ms)
  expect coil_of(tab) == 40 and caption_of(tab).contains("holds at 40")
  taken = put_in(tab).room
  wait(10_700ms)
  expect tab.is_visible("Stop measuring")
  wait(200ms)
  expect has_finished(tab, 1) and taken < 0 and put_in(tab).room == taken
}

test "each interruption ends a sweep that's waiting, and only a new slab ends the room's work" {
  set_time_limit(8m)
  how = each(Interruption.all)
  tab = open_page()
  tab.click("Room heat")
  start_quick_sweep(tab)
  wait(500ms)
  interrupt(tab, how)
  wait(200ms)
  expect tab.is_visible(nothing_kept) and tab.is_visible("Measure")
  expect caption_of(tab).contains("The room is trading") == (how is not :fresh_slab | :lesson)
}
