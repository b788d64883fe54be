import random
import test_tabs { BrowserTab, css, open_tab, wait }
import ./controls { Coil }
import ./helpers/doing { hold_space, ice_down_to, pick }
import ./helpers/opening { open_page }
import ./helpers/reading { Found, PutIn, caption_of, found, mean_heat, percent_magnetized, put_in }
import ./readings { Reading }
import ./rules/cell { Heading }
import ./rules/lattice { site_count }
import ./rules/slab { Ledger, Slab }
import ./world { World }

// The figure under the plot, from 0 to 1. The page rounds it, so its limits here are a point lower.
fn figure_of(reading: Reading) -> F64 {
  max(reading.response.magnetization.abs(), reading.response.southward.abs())
}

fn expect_new_domains(slab: Slab) {
  reading = Reading(slab)
  expect figure_of(reading) < 0.39
  iron = slab.cells.filter(cell => cell.matter == :iron)
  expect Heading.all.count(way => iron.count(cell => cell.heading == way) * 10 >= iron.size) >= 3
  expect 1350 * site_count <= reading.audit.as_heat <= 1650 * site_count

  // Cells that pointed every way at random would pass those too, with ten times as much wall.
  expect reading.audit.in_walls < 100_000
}

fn expect_stroke(heading: Heading, was: Reading, now: Reading) {
  expect (now.response.magnetization - was.response.magnetization) * F64(heading.x) > 0.2
  expect now.ledger.by_field > was.ledger.by_field and now.audit.as_heat > was.audit.as_heat
}

// A new part won't compile until this says what its caption promises.
fn expect_as_said(part: Part, was: Reading, readings: [Reading], after: Slab) {
  now = Reading(after)
  match part {
    :fresh => expect specimen == :lodestone and now.ledger == Ledger { opening: was.audit.total() }
    :stroke_east => expect_stroke(:east, was, now)
    :stroke_west => expect_stroke(:west, was, now)
    :settle => {
      // A tenth is more than walls lose by trembling.
      expect now.ledger == was.ledger and now.audit.in_walls * 10 < was.audit.in_walls * 9
    }
    :swing => {
      // With no field, the plot is at one height on the way out and another on the way back.
      heights =
        readings.filter(seen => seen.response.field == 0.0).map(seen => seen.response.magnetization)
      expect heights.any(height => height > 0.6) and heights.any(height => height < -0.6)
    }
    :remember => for seen in readings {
      expect seen.response.field == 0.0 and seen.response.magnetization > 0.8
    }
    :burn => for seen in readings {
      // These are the flame's last step, and those after it.
      if seen.ledger.by_warming == now.ledger.by_warming { expect figure_of(seen) < 0.24 }
    }
    :quench => {
      expect now.audit.as_heat < was.audit.as_heat
      expect_new_domains(after)
    }
    :hand_over => expect_new_domains(after)
  }
}

fn lesson_world() -> World { World(specimen, seed) }

test "each part of the lesson shows what its caption says, and the new domains last" {
  set_time_limit(10m)
  var world = lesson_world()
  for part in Part.all {
    before = Reading(world.slab)
    var readings = List<Reading>()
    while cue_at(world.steps) is some(cue) and cue.caption == part.caption {
      world.step(cue.controls)
      readings.push(Reading(world.slab))
    }

    expect_as_said(part, before, readings, world.slab)
  }

  expect cue_at(world.steps) is none and world.steps <= 90 * 60
  for _ in 0..10 * 60 { world.step(Controls {}) }
  expect_new_domains(world.slab)
}

test "the lesson runs only when it's asked for, and gives way to the person" with test_tabs {
  tab = open_tab("/")
  tab.click("Show me")
  wait(1s)
  expect tab.is_visible(Part.fresh.caption)
  pick(tab, :ice)
  expect not tab.is_visible(Part.fresh.caption) and tab.is_visible("Show me")
}

const one_frame = 67ms

fn expect_ready_to_stroke(tab: BrowserTab) {
  expect percent_magnetized(tab) < 40
  expect 1350 <= mean_heat(tab) <= 1650
}

// Watches every frame to the lesson's end, and returns the books that it leaves.
fn watch_lesson(tab: BrowserTab) -> PutIn {
  var watched = 0s, frames_as_magnet = 0, flame = 0, percent_at_lift = 100
  while tab.is_visible("Stop") {
    wait(one_frame)
    watched += one_frame
    expect watched <= 90s and tab.is_visible("0 units unaccounted for")
    if caption_of(tab).contains("still a magnet") {
      expect percent_magnetized(tab) >= 60
      frames_as_magnet += 1
    }

    burnt = put_in(tab).flame
    if burnt != flame { percent_at_lift = percent_magnetized(tab) }
    flame = burnt
  }

  expect frames_as_magnet > 15 and percent_at_lift < 25
  expect_ready_to_stroke(tab)
  put_in(tab)
}

test "after iced steel, the lesson shows what it says, and does the same again" with test_tabs {
  set_time_limit(20m)
  tab = open_page(frame_rate: 15)
  tab.click("Hard steel")
  ice_down_to(tab, 890)
  expect mean_heat(tab) < 900
  tab.type("Coil", "40")
  wait(1s)
  tab.click("Show me")
  expect tab.texts(css("aside [aria-pressed=true]")) == ["Lodestone"]
  expect caption_of(tab).contains("fresh lodestone") and tab.value("Coil") == "0"
  opening = put_in(tab)
  expect opening.lines_used().is_empty()
  expect tab.attribute(css(".plot .faded"), "points")?.words().list().size == 1

  closing = watch_lesson(tab)

  // The loop is still on the plot, out to the coil's 26 on each side.
  path = tab.attribute(css(".plot .faded"), "points") else ""
  expect path.contains(" 228.2,") and path.contains(" 61.8,")
  wait(10s)
  expect_ready_to_stroke(tab)

  // The room is still at work as it starts again.
  tab.click("Room heat")
  wait(2s)
  tab.click("Show me")
  expect put_in(tab) == opening
  wait(90s)
  expect tab.is_visible("Show me") and put_in(tab) == closing and closing.room == 0
}

// No time passes between these, so a tap may still be on its way to the slab as the lesson starts.
type Deed =
  | take_slab(Specimen)
  | use_tool(Tool, is_held: Bool)
  | swing(Coil)
  | call_room
  | start_lesson
  | pause

fn every_deed() -> List<Deed> {
  Specimen.all.map(wanted => Deed.take_slab(wanted))
    + Tool.all.flat_map(tool => [Deed.use_tool(tool, true), :use_tool(tool, false)])
    + [:swing(40), :swing(-40), :call_room, :start_lesson, :pause]
}

fn carry_out(tab: BrowserTab, deed: Deed) {
  match deed {
    :take_slab(wanted) => tab.click(wanted.label)
    :use_tool(tool, is_held) => {
      hold_space(tab, tool)
      if is_held { wait(300ms) }
      tab.key_up("space")
    }
    :swing(coil) => tab.type("Coil", "{coil}")
    :call_room => tab.click("Room heat")
    :start_lesson => {
      if tab.is_visible("Stop") { tab.click("Stop") }
      tab.click("Show me")
    }
    :pause => wait(300ms)
  }
}

// What the books find at each step of the lesson's fifth second, which is in its first stroke.
fn rehearse_fifth_second() -> List<Found> {
  var world = lesson_world(), counts = List<Found>()
  while world.steps < 5 * 60 and cue_at(world.steps) is some(cue) {
    world.step(cue.controls)
    if world.steps < 4 * 60 { continue }
    audit = world.slab.audit()
    expect audit.in_field != 0
    counts.push(Found {
      heat: audit.as_heat,
      in_walls: audit.in_walls,
      in_field: audit.in_field,
      total: audit.total(),
    })
  }

  counts
}

// So what's tested of the lesson's own world is true of the page. Each try takes seconds, so one
// seed draws them all. Every deed comes last once, after a few others.
test "whatever came before it, the page plays the lesson step for step" with test_tabs {
  set_time_limit(20m)
  var rng = random.new(1)
  (deeds, rehearsed) = (every_deed(), rehearse_fifth_second())
  for last in deeds {
    tab = open_page(frame_rate: 15 + rng.below(130))
    for _ in 0..rng.below(6) { carry_out(tab, deeds[rng.below(deeds.size)]) }
    carry_out(tab, last)
    carry_out(tab, :start_lesson)

    // The page is a few steps behind the clock.
    wait(5s)
    expect rehearsed.has(found(tab))
    tab.close()
  }
}

test "a stopped lesson leaves its slab, and the cupboard's are still all different" with test_tabs {
  set_time_limit(4m)
  tab = open_page(frame_rate: 15)
  tab.click("Show me")
  wait(5s)
  expect tab.is_visible(Part.stroke_east.caption)
  (opening, percent) = (put_in(tab).at_first, percent_magnetized(tab))
  tab.click("Stop")
  wait(500ms)
  books = put_in(tab)
  expect books.at_first == opening
    and books.magnets > 0
    and (percent_magnetized(tab) - percent).abs() <= 5
  wait(2s)
  expect put_in(tab) == books and tab.has_text(css(".plot p"), "% to the east")

  var openings: List<Int> = [opening]
  for _ in 0..2 {
    tab.click("Lodestone")
    openings.push(put_in(tab).at_first)
  }

  expect Set.of(openings).size == 3
}
