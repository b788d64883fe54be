import test_tabs { BrowserTab, css, open_tab, role, wait }
import ../helpers/looking { figures }

with test_tabs

const canvas = css("canvas")
const nothing_kept = "The sweep was stopped, and nothing was kept."

fn open_quick_tab() -> BrowserTab {
  tab = open_tab("/")
  tab.set_frame_rate(20)
  tab.click("Quick")
  tab
}

fn coil_of(tab: BrowserTab) -> Int { tab.value("Coil").to_int() else panic("not a number") }

fn has_finished(tab: BrowserTab, number: Int) -> Bool {
  tab.texts(css(".sweeper p")) == ["The sweep finished, as row {number}."]
}

test "the slider and the caption follow a sweep, which is slow unless it's told otherwise" {
  set_time_limit(4m)
  tab = open_tab("/")
  tab.click("Measure")
  expect tab.is_checked("Slow") and tab.is_disabled("Slow") and tab.is_disabled("Quick")
  for (time, coil, words) in [
    (2900ms, 40, "holds at 40"),
    (200ms, 39, "steps down"),
    (15_800ms, -40, "steps down"),
    (200ms, -39, "steps back up"),
    (15_800ms, 40, "steps back up"),
  ] {
    wait(time)
    expect coil_of(tab) == coil and tab.has_text(css("footer p"), words)
  }

  wait(200ms)
  expect has_finished(tab, 1) and tab.has_text(css("footer p"), "Drag slowly")
  expect coil_of(tab) == 0 and tab.is_enabled("Quick")
  wait(200ms)
  expect figures(tab, "found")[2] == 0
}

type Interruption =
  | button
  | mouse
  | finger
  | space_bar
  | slider
  | coil_off
  | room
  | fresh_slab
  | lesson

fn interrupt(tab: BrowserTab, how: Interruption) {
  match how {
    :button => tab.click("Stop measuring")
    :mouse => tab.click(canvas)
    :finger => tab.tap(canvas)
    :space_bar => tab.press_in(canvas, "space")
    :slider => tab.type("Coil", "12")
    :coil_off => tab.click("Coil off")
    :room => tab.click("Room heat")
    :fresh_slab => tab.click("Lodestone")
    :lesson => tab.click("Show me")
  }
}

// The coil was on beforehand, and doesn't go back to that.
test "each interruption ends the sweep at once, and keeps nothing" {
  set_time_limit(8m)
  (how, time) = (each(Interruption.all), each(0s, 5s))
  tab = open_quick_tab()
  tab.click(role(:button, "Flame"))
  tab.type("Coil", "-25")
  tab.click("Measure")
  wait(time)
  interrupt(tab, how)
  coil = if how == :slider { 12 } else { 0 }
  expect tab.is_visible(nothing_kept) and tab.is_visible("Measure") and coil_of(tab) == coil
  wait(500ms)
  expect tab.is_visible(nothing_kept) and coil_of(tab) == coil
  expect (figures(tab, "found")[2] != 0) == (how == :slider)
  expect (figures(tab, "put-in")[3] > 0) == (how is :mouse | :finger | :space_bar)
  expect (figures(tab, "put-in")[5] != 0) == (how == :room)
}

test "the coil can be turned off even as a sweep passes through 0" {
  set_time_limit(2m)
  tab = open_tab("/")
  tab.click("Quick")
  tab.click("Measure")
  expect test_tabs.becomes_true(6s, () => coil_of(tab) == 0)
  tab.click("Coil off")
  expect tab.is_visible(nothing_kept) and tab.is_disabled("Coil off")
}

test "with no sweep to end, the page doesn't say that nothing was kept" {
  set_time_limit(2m)
  tab = open_quick_tab()
  for how in [Interruption.space_bar, :slider, :coil_off, :room, :fresh_slab, :lesson] {
    interrupt(tab, how)
    expect not tab.is_visible(nothing_kept)
  }
}

test "stopped sweeps take no number, and picking a tool or hovering doesn't stop one" {
  set_time_limit(8m)
  tab = open_quick_tab()
  tab.click(role(:button, "Flame"))
  for how in [Interruption.mouse, :slider] {
    tab.click("Measure")
    wait(5s)
    interrupt(tab, how)
  }

  tab.click("Measure")
  expect not tab.is_visible(nothing_kept)
  before = figures(tab, "put-in")
  wait(4s)
  tab.click(role(:button, "Ice"))
  tab.hover(canvas)
  wait(3s)
  tab.press_in(canvas, "left")
  tab.press("1")
  tab.hide()
  wait(1m)
  tab.show()
  wait(3500ms)
  expect tab.is_visible("Stop measuring")
  wait(800ms)
  expect has_finished(tab, 1) and figures(tab, "put-in")[2..6] == before[2..6]
}

// One hand holds the flame on the slab all along, while the other presses the buttons.
test "measuring lets go of a held tool, which stays let go" {
  set_time_limit(4m)
  tab = open_quick_tab()
  tab.click(role(:button, "Flame"))
  tab.finger_down(canvas, 300.0, 250.0)
  wait(200ms)
  tab.press_in("Measure", "enter")
  wait(200ms)
  burnt = figures(tab, "put-in")[3]
  tab.finger_move(canvas, 400.0, 250.0)
  wait(200ms)
  tab.press_in("Stop measuring", "enter")
  wait(200ms)
  expect burnt > 0 and figures(tab, "put-in")[3] == burnt
}

test "a tap just before a sweep goes in the books before it, and doesn't end it" {
  set_time_limit(4m)
  tab = open_quick_tab()
  tab.click(role(:button, "Flame"))
  tab.press_in(canvas, "space")
  tab.click("Measure")
  wait(200ms)
  burnt = figures(tab, "put-in")[3]
  wait(11_200ms)
  expect has_finished(tab, 1) and burnt > 0 and figures(tab, "put-in")[3] == burnt
}

test "a sweep can be set, started and stopped from the keyboard" {
  set_time_limit(2m)
  tab = open_tab("/")
  tab.focus("Coil")
  tab.press("tab")
  expect tab.is_focused("Measure")
  tab.press("tab")
  tab.press("right")
  expect tab.is_checked("Quick")
  tab.press("shift+tab")
  tab.press("space")
  wait(4s)
  expect 19 <= coil_of(tab) <= 21 and tab.is_focused("Stop measuring")
  tab.press("enter")
  expect tab.is_visible(nothing_kept) and tab.is_focused("Measure")
  tab.press("enter")
  tab.press_in("Coil", "left")
  expect tab.is_visible(nothing_kept) and coil_of(tab) == 39
}

const will_start = "The sweep will start when the room has finished."

test "a sweep waits for the room with the coil off, and then has the slab to itself" {
  set_time_limit(8m)
  delay = each(0s, 2s)
  tab = open_quick_tab()
  tab.type("Coil", "-25")
  tab.click("Room heat")
  wait(delay)
  tab.click("Measure")
  always(() => tab.is_visible(will_start) and coil_of(tab) == 0, () => wait(4900ms - delay))
  expect figures(tab, "found")[2] == 0 and tab.has_text(css("footer p"), "The room is trading")
  expect tab.is_visible("Stop measuring") and tab.is_disabled("Quick")

  wait(300ms)
  expect coil_of(tab) == 40 and tab.has_text(css("footer p"), "holds at 40")
  taken = figures(tab, "put-in")[5]
  wait(10_700ms)
  expect tab.is_visible("Stop measuring")
  wait(200ms)
  expect has_finished(tab, 1) and taken < 0 and figures(tab, "put-in")[5] == taken
}

test "each interruption ends a sweep that's waiting, and only a new slab ends the room's work" {
  set_time_limit(8m)
  how = each(Interruption.all)
  tab = open_quick_tab()
  tab.click("Room heat")
  tab.click("Measure")
  wait(500ms)
  interrupt(tab, how)
  wait(200ms)
  expect tab.is_visible(nothing_kept) and tab.is_visible("Measure")
  expect tab.has_text(css("footer p"), "The room is trading") == (how is not :fresh_slab | :lesson)
}
