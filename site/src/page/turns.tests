// sweep_controls.tests and room.tests try what ends a sweep and the room's work.
import test_tabs { wait }
import ../helpers/doing { pick }
import ../helpers/opening { open_page }
import ../helpers/reading { caption_of, coil_of, put_in, tool_in_hand }

with test_tabs

test "a stopped lesson leaves the magnet in hand and the coil off" {
  set_time_limit(2m)
  tab = open_page()
  pick(tab, :flame)
  tab.type("Coil", "25")
  tab.click("Show me")
  wait(1s)
  tab.click("Stop")
  expect tool_in_hand(tab) == "Magnet" and coil_of(tab) == 0
  expect caption_of(tab).starts_with("Drag slowly")
}

test "the slider and Coil off each stop the lesson, and keep its slab" {
  set_time_limit(8m)
  tab = open_page()
  tab.click("Show me")
  wait(5s)
  tab.type("Coil", "12")
  wait(200ms)
  expect tab.is_visible("Show me") and coil_of(tab) == 12 and put_in(tab).at_first == 15_601_420

  tab.click("Show me")
  wait(18s)
  expect coil_of(tab) == 26
  tab.click("Coil off")
  wait(200ms)
  expect tab.is_visible("Show me") and coil_of(tab) == 0 and put_in(tab).at_first == 15_601_420
}

test "a fresh slab turns the coil off, and leaves the tool and the speed as they were" {
  set_time_limit(2m)
  tab = open_page()
  pick(tab, :ice)
  tab.click("Quick")
  tab.type("Coil", "25")
  tab.click("Hard steel")
  wait(200ms)
  expect tool_in_hand(tab) == "Ice" and tab.is_checked("Quick")
  expect coil_of(tab) == 0 and put_in(tab).lines_used().is_empty()
}
