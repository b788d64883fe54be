// The world is proved to keep its energy unless it's told of a press. These test what it's told.
import test_tabs { BrowserTab, css, open_tab, wait }
import ../controls { Tool }
import ../helpers/doing { canvas, pick }
import ../helpers/reading { found, put_in }

with test_tabs

fn hover_about(tab: BrowserTab) {
  for k in 0..4 {
    tab.point_at(canvas, 260.0 + F64(k) * 40.0, 250.0)
    wait(100ms)
  }
}

fn expect_books_at_rest(tab: BrowserTab) {
  wait(200ms)
  before = put_in(tab)
  hover_about(tab)
  expect put_in(tab) == before
}

test "neither hovering nor the right button goes in the books" {
  set_time_limit(2m)
  tab = open_tab("/")
  for tool in Tool.all {
    pick(tab, tool)
    hover_about(tab)
    tab.right_click(canvas)
    wait(100ms)
  }

  expect put_in(tab).lines_used().is_empty()
}

type Ending = lift | lift_off_the_bench | lift_finger | cancel_touch

test "a tool works for as long as it's held, and stops however it's let go" {
  set_time_limit(2m)
  (tool, ending) = (each(Tool.magnet, Tool.flame), each(Ending.all))
  tab = open_tab("/")
  pick(tab, tool)
  is_touch = ending is :lift_finger | :cancel_touch
  if is_touch {
    tab.finger_down(canvas, 300.0, 250.0)
  } else {
    tab.point_at(canvas, 300.0, 250.0)
    tab.pointer_down()
  }

  wait(200ms)
  early = put_in(tab)
  if is_touch { tab.finger_move(canvas, 400.0, 250.0) } else { tab.point_at(canvas, 400.0, 250.0) }
  wait(200ms)
  expect not early.lines_used().is_empty() and put_in(tab) != early

  match ending {
    :lift => tab.pointer_up()
    :lift_off_the_bench => {
      tab.point_at(css("aside"), 100.0, 100.0)
      tab.pointer_up()
    }
    :lift_finger => tab.finger_up()
    :cancel_touch => tab.cancel_touch()
  }

  expect_books_at_rest(tab)
}

// On a Mac, a click with the control key is a press of the main button that opens a menu. The menu
// then takes the release, which the page never hears.
test "a press that opens the browser's menu doesn't leave the flame burning" {
  set_time_limit(2m)
  tab = open_tab("/")
  pick(tab, :flame)
  tab.point_at(canvas, 300.0, 250.0)
  tab.pointer_down()
  tab.fire_event(canvas, "contextmenu")
  expect_books_at_rest(tab)
}

// The page sees the same move if the main button is let go while another is held.
test "the flame goes out when the mouse moves with its button up, though no release was heard" {
  set_time_limit(2m)
  tab = open_tab("/")
  pick(tab, :flame)
  tab.point_at(canvas, 300.0, 250.0)
  tab.pointer_down()
  tab.fire_event(canvas, "pointermove")
  expect_books_at_rest(tab)
}

test "a flame that was held as the person went to another tab is out when they come back" {
  set_time_limit(2m)
  tab = open_tab("/")
  pick(tab, :flame)
  tab.point_at(canvas, 300.0, 250.0)
  tab.pointer_down()
  tab.hide()
  tab.show()
  expect_books_at_rest(tab)
}

test "a finger's long press keeps the flame burning, though it asks for a menu" {
  set_time_limit(2m)
  tab = open_tab("/")
  pick(tab, :flame)
  tab.finger_down(canvas, 300.0, 250.0)
  tab.fire_event(canvas, "contextmenu")
  wait(200ms)
  early = put_in(tab)
  wait(200ms)
  expect put_in(tab).flame > early.flame
}

test "a second finger doesn't drag the magnet across the slab" {
  set_time_limit(2m)
  tab = open_tab("/")
  tab.finger_down(canvas, 5.0, 5.0)
  wait(200ms)
  tab.finger_down(canvas, 600.0, 450.0, finger: 2)
  wait(1s)
  expect put_in(tab).lines_used().is_empty()
}

test "a second finger's tap doesn't put out the flame that the first is holding" {
  set_time_limit(2m)
  tab = open_tab("/")
  pick(tab, :flame)
  tab.finger_down(canvas, 300.0, 250.0)
  tab.finger_down(canvas, 600.0, 250.0, finger: 2)
  tab.finger_up(finger: 2)
  wait(200ms)
  early = put_in(tab)
  wait(200ms)
  expect put_in(tab).flame > early.flame
}

test "a coil that's left on puts in nothing more, and a fresh slab starts with it off" {
  set_time_limit(2m)
  tab = open_tab("/")
  tab.type("Coil", "25")
  expect_books_at_rest(tab)
  expect put_in(tab).magnets != 0
  tab.click("Hard steel")
  wait(200ms)
  expect put_in(tab).lines_used().is_empty() and tab.value("Coil") == "0"
}

test "a lesson that's stopped in the middle of a stroke lets go" {
  set_time_limit(2m)
  tab = open_tab("/")
  tab.click("Show me")
  wait(5s)
  tab.click("Stop")
  expect_books_at_rest(tab)
  expect put_in(tab).magnets != 0
}

// No magnet can reach the slab from the bench's corner.
fn expect_press_in_corner_to_clear_field(tab: BrowserTab) {
  expect found(tab).in_field != 0
  tab.finger_down(canvas, 5.0, 5.0)
  wait(134ms)
  expect found(tab).in_field == 0
}

test "a press that interrupts the lesson's stroke doesn't drag the magnet across the slab" {
  set_time_limit(2m)
  tab = open_tab("/")
  tab.click("Show me")
  wait(5s)
  expect_press_in_corner_to_clear_field(tab)
}

test "a finger that lands just after another has lifted doesn't drag the magnet across the slab" {
  set_time_limit(2m)
  tab = open_tab("/")
  tab.finger_down(canvas, 600.0, 400.0)
  wait(200ms)
  tab.finger_up()
  wait(each(0ms, 34ms))
  expect_press_in_corner_to_clear_field(tab)
}

test "the number keys pick the tools in order" {
  tab = open_tab("/")
  for (key, label) in [
    ("5", "Ice"), ("4", "Flame"), ("3", "Mend"), ("2", "Flaws"), ("1", "Magnet"),
  ] {
    tab.press(key)
    expect tab.texts(css("footer [aria-pressed=true]")) == [label]
  }
}

test "the slab can be stroked with the keyboard alone" {
  set_time_limit(2m)
  tab = open_tab("/")
  tab.press("tab")
  tab.key_down("space")
  for _ in 0..5 {
    tab.press("right")
    wait(50ms)
  }

  tab.key_up("space")
  expect_books_at_rest(tab)
  expect put_in(tab).magnets != 0
}

type KeyEnding = lift_key | move_focus | visit_another_tab

test "each tool works while Space is held, and stops however it's let go" {
  set_time_limit(4m)
  (key, line) = each(("1", "Magnets"), ("2", "Flaws"), ("3", "Flaws"), ("4", "Flame"), ("5", "Ice"))
  ending = each(KeyEnding.all)
  tab = open_tab("/")
  tab.press("tab")
  tab.press(key)
  tab.key_down("space")
  for _ in 0..5 {
    tab.press("left")
    wait(67ms)
  }

  match ending {
    :lift_key => tab.key_up("space")
    :move_focus => tab.press("tab")
    :visit_another_tab => {
      tab.hide()
      tab.show()
    }
  }

  wait(200ms)
  before = put_in(tab)
  expect before.lines_used() == [line]
  tab.press("left")
  wait(200ms)
  expect put_in(tab) == before
}

test "Space doesn't press the tool while Ctrl, Alt or Meta is held" {
  set_time_limit(2m)
  tab = open_tab("/")
  pick(tab, :flame)
  for key in ["ctrl+space", "alt+space", "meta+space", "space"] {
    tab.press_in(canvas, key)
    wait(200ms)
    expect (key, put_in(tab).flame > 0) == (key, key == "space")
  }
}
