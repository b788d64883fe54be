import test_tabs { BrowserTab, css, open_tab, role, wait }
import ./looking { figures, frost }
import ./readings { Reading }
import ./world { World }

test "the slab really is a magnet when the lesson says so, and ends up cool" {
  set_time_limit(2m)
  var world = World(:lodestone, 1)
  while cue_at(world.steps) is some(cue) {
    world.step(cue.controls)
    if cue.caption == Part.remember.caption {
      response = Reading(world.slab).response
      expect response.field == 0.0 and response.magnetization > 0.8
    }
  }

  expect world.steps == 52 * 60 and not Reading(world.slab).is_overheated()
}

test "the lesson runs only when it's asked for, and gives way to the person" with test_tabs {
  tab = open_tab("/")
  tab.click("Show me")
  wait(1s)
  expect tab.is_visible(Part.stroke_east.caption)
  tab.click(role(:button, "Ice"))
  expect not tab.is_visible(Part.stroke_east.caption) and tab.is_visible("Show me")
}

fn open_slow_tab() -> BrowserTab {
  tab = open_tab("/")
  tab.set_frame_rate(15)
  tab
}

const one_frame = 67ms

// The figure under the plot, whichever heading it names.
fn percent_shown(tab: BrowserTab) -> Int {
  caption = tab.texts(css(".plot p"))[0]
  if caption == "As many cells point east as west" { return 0 }
  caption.strip_prefix("Magnetized ")?.cut('%').0.to_int() else panic("that isn't a figure")
}

fn expect_ready_to_stroke(tab: BrowserTab) {
  expect percent_shown(tab) < 40
  expect 1350 * 10_240 <= figures(tab, "found")[0] <= 1650 * 10_240
}

// Watches every frame to the lesson's end, and returns the books that it leaves.
fn watch_lesson(tab: BrowserTab) -> List<Int> {
  var watched = 0s, frames_as_magnet = 0, flame = 0, percent_at_lift = 100
  while tab.is_visible("Stop") {
    wait(one_frame)
    watched += one_frame
    expect watched <= 90s and tab.is_visible("0 units unaccounted for")
    if tab.has_text(css("footer p"), "still a magnet") {
      expect percent_shown(tab) >= 60
      frames_as_magnet += 1
    }

    burnt = figures(tab, "put-in")[3]
    if burnt != flame { percent_at_lift = percent_shown(tab) }
    flame = burnt
  }

  expect frames_as_magnet > 15 and percent_at_lift < 25
  expect_ready_to_stroke(tab)
  figures(tab, "put-in")
}

test "after iced steel, the lesson shows what it says, and does the same again" with test_tabs {
  set_time_limit(20m)
  tab = open_slow_tab()
  tab.click("Hard steel")
  frost(tab, [10, 37, 64, 91, 118])
  tab.type("Coil", "40")
  wait(1s)
  tab.click("Show me")
  expect tab.texts(css("aside [aria-pressed=true]")) == ["Lodestone"]
  expect tab.has_text(css("footer p"), "fresh lodestone") and tab.value("Coil") == "0"
  opening = figures(tab, "put-in")
  expect opening[1..5] == [0, 0, 0, 0]
  expect tab.attribute(css(".plot .faded"), "points")?.words().list().size == 1

  closing = watch_lesson(tab)
  wait(10s)
  expect_ready_to_stroke(tab)

  tab.click("Show me")
  expect figures(tab, "put-in") == opening
  expect watch_lesson(tab) == closing
}
