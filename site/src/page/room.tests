import test_tabs { BrowserTab, wait }
import ../helpers/doing { canvas, flame_up_to, hold_space, ice_down_to, pick }
import ../helpers/opening { open_page }
import ../helpers/reading { PutIn, caption_of, mean_heat, put_in }

with test_tabs

fn is_shown_at_work(tab: BrowserTab) -> Bool {
  is_lit = tab.attribute("Room heat", "aria-pressed") == "true"
  expect caption_of(tab).contains("The room is trading heat") == is_lit
  is_lit
}

test "the room cools a slab that's hot, as the advice says, and then leaves it alone" {
  set_time_limit(8m)
  tab = open_page()
  flame_up_to(tab, 5000)
  wait(200ms)
  expect 5000 <= mean_heat(tab) <= 5200
  expect tab.is_visible(
    "The slab is hot, and easier to demagnetize. Press Room heat, ice it, or take a fresh one."
  )
  expect not is_shown_at_work(tab)
  before = put_in(tab)
  tab.click("Room heat")
  always(
    () => tab.is_visible("0 units unaccounted for"),
    () => {
      expect is_shown_at_work(tab)
      wait(1s)
      expect 2200 <= mean_heat(tab) <= 2400
      wait(4100ms)
    },
  )

  after = put_in(tab)
  expect 1490 <= mean_heat(tab) <= 1510 and -39_000_000 <= after.room <= -35_000_000
  expect after == PutIn { ..before, room: after.room, total: before.total + after.room }
  wait(10s)
  expect put_in(tab) == after and caption_of(tab).contains("Hold to add heat")
}

test "the room thaws iced steel, and neither the ice nor the flame gets the credit" {
  set_time_limit(8m)
  tab = open_page()
  tab.click("Hard steel")
  ice_down_to(tab, 690)
  wait(200ms)
  expect 650 <= mean_heat(tab) <= 700
  ice = put_in(tab).ice
  tab.click("Room heat")
  wait(5s)
  after = put_in(tab)
  expect 1490 <= mean_heat(tab) <= 1510 and 8_000_000 <= after.room <= 8_900_000
  expect after.ice == ice and after.flame == 0
}

test "a second press starts the five seconds again, and the flame burns all the while" {
  set_time_limit(4m)
  tab = open_page()
  tab.click("Room heat")
  wait(3s)
  tab.click("Room heat")
  hold_space(tab, :flame)
  for tenths in 1..=80 {
    before = put_in(tab)
    wait(100ms)
    after = put_in(tab)
    expect after.flame > before.flame

    // The books are read every fourth step, so they may show the last of it a moment late.
    if tenths <= 50 { expect after.room < before.room }
    if tenths > 51 { expect after.room == before.room }
    if tenths != 50 { expect is_shown_at_work(tab) == (tenths < 50) }
  }
}

test "the room can be called by mouse, finger or keyboard, and leaves the coil as it is" {
  set_time_limit(2m)
  how = each("mouse", "finger", "enter", "space")
  tab = open_page()
  tab.type("Coil", "25")
  match how {
    "mouse" => tab.click("Room heat")
    "finger" => tab.tap("Room heat")
    else => tab.press_in("Room heat", how)
  }

  wait(300ms)
  before = put_in(tab)
  expect before.room < 0 and tab.value("Coil") == "25"
  tab.type("Coil", "-25")
  wait(300ms)
  expect put_in(tab).magnets > before.magnets and is_shown_at_work(tab)
}

test "one finger can call the room while another holds the flame" {
  set_time_limit(2m)
  tab = open_page()
  pick(tab, :flame)
  tab.finger_down(canvas, 300.0, 250.0)
  wait(200ms)
  tab.finger_down("Room heat", 10.0, 10.0, finger: 2)
  tab.finger_up(finger: 2)
  wait(200ms)
  before = put_in(tab)
  wait(200ms)
  expect put_in(tab).room < before.room and put_in(tab).flame > before.flame
}

test "a finger that slides over the button, or off it, doesn't call the room" {
  set_time_limit(2m)
  (from, to) = each((canvas, "Room heat"), ("Room heat", canvas))
  tab = open_page()
  tab.finger_down(from, 10.0, 10.0)
  tab.finger_move(to, 20.0, 20.0)
  tab.finger_up()
  wait(200ms)
  expect put_in(tab).room == 0 and not is_shown_at_work(tab)
}

test "a fresh slab or the lesson ends the room's work, even before it has begun" {
  set_time_limit(8m)
  (button, time) = (each("Pure iron", "Show me"), each(0s, 2s))
  tab = open_page()
  hold_space(tab, :flame)
  wait(1s)
  tab.key_up("space")
  tab.click("Room heat")
  wait(time)
  tab.click(button)
  always(() => put_in(tab).room == 0 and not is_shown_at_work(tab), () => wait(10s))
}

test "the room stops the lesson near the end of its flame, and cools the lesson's slab" {
  set_time_limit(8m)
  tab = open_page()
  tab.click("Show me")
  wait(63s)
  expect caption_of(tab).contains("A flame gives") and mean_heat(tab) > 4000
  at_first = put_in(tab).at_first
  tab.click("Room heat")
  expect tab.is_visible("Show me") and is_shown_at_work(tab)
  wait(5s)
  expect put_in(tab).at_first == at_first and 1490 <= mean_heat(tab) <= 1510
}
