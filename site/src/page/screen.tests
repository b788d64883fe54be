// Pictures of fresh slabs, which must show nothing of the slabs before them.
import random { Rng }
import shading { Vec2, vec2 }
import test_tabs { BrowserTab, becomes_true, wait }
import ../controls { Tool }
import ../helpers/doing { hold, ice_down_to, pick, stroke, tap }
import ../helpers/looking {
  Hue, Picture, colors_along, count_of, hue_at, is_frosted, look, middle, picture_of,
}
import ../helpers/opening { narrow, open_with_gpu }
import ../helpers/reading { PutIn, put_in }
import ../plane { slab_size }
import ../specimens { Specimen }

with test_tabs

const one_frame = 17ms

// Takes a fresh slab, and expects it after each wait to look as it does on a page that has never
// drawn another. Returns the pictures. That page has to be new each time, or a leftover that both
// kept would go unseen, and it has to take as many slabs to have the same one cut.
fn expect_plain_slab(
  tab: BrowserTab,
  wanted: Specimen,
  waits: [Duration],
  taken_before: Int = 0,
) -> List<Picture> {
  plain = open_with_gpu(window: narrow)
  for _ in 0..taken_before { plain.click(wanted.label) }

  // A picture also depends on just when the frames fall, so the two tabs run side by side. Drawing
  // is turned on for both at once.
  tab.click(wanted.label)
  plain.click(wanted.label)
  tab.set_gpu_drawing(true)
  pictures = waits.map(time => {
    wait(time)
    picture = picture_of(tab)
    expect picture == picture_of(plain)
    picture
  })

  tab.set_gpu_drawing(false)
  plain.close()
  pictures
}

// Everything that can happen to a slab.
type Deed = hold(Tool) | drag(Tool) | tap(Tool) | swing | start_lesson | lose_gpu

fn every_deed() -> List<Deed> {
  Tool.all.flat_map(tool => [Deed.hold(tool), :drag(tool), :tap(tool)])
    + [:swing, :start_lesson, :lose_gpu]
}

fn anywhere(edit rng: Rng) -> Vec2 { vec2(F32(rng.float()), F32(rng.float())) * slab_size }

fn carry_out(tab: BrowserTab, deed: Deed, edit rng: Rng) {
  match deed {
    :hold(tool) => hold(tab, tool, anywhere(edit rng), 500ms)
    :drag(tool) => {
      pick(tab, tool)
      stroke(tab, anywhere(edit rng), anywhere(edit rng))
      tab.pointer_up()
    }
    :tap(tool) => {
      // No time passes, so this is still on its way when the next slab is taken.
      tap(tab, tool, anywhere(edit rng))
      return
    }
    :swing => tab.type("Coil", "-40")
    :start_lesson => tab.click("Show me")
    :lose_gpu => {
      tab.lose_gpu(missing_for: 1s)
      wait(3s)
    }
  }

  wait(500ms)
  look(tab)
}

// Generated inputs would take hours on a software GPU, so one seed draws a long afternoon.
test "whatever came before it, a fresh slab looks as if it were the first" {
  set_time_limit(40m)
  var rng = random.new(1), deeds = every_deed()
  rng.shuffle(edit deeds)
  tab = open_with_gpu(window: narrow)
  for k, deed in deeds {
    carry_out(tab, deed, edit rng)
    _ = expect_plain_slab(tab, Specimen.all[rng.below(3)], [100ms], taken_before: k)
  }
}

test "a fresh slab has no orange disc where the last one was iced" {
  set_time_limit(15m)
  tab = open_with_gpu(window: narrow)
  hold(tab, :ice, middle, 2s)
  wait(1s)
  look(tab)
  pictures = expect_plain_slab(tab, :lodestone, [one_frame, 500ms - one_frame, 1s, 1s])
  expect count_of(:ember, pictures[0]) == 0
  expect put_in(tab) == PutIn { at_first: 15_609_380, total: 15_609_380 }
}

test "a fresh slab shows all four domain colors after one that was iced all over" {
  set_time_limit(15m)
  tab = open_with_gpu(window: narrow)
  ice_down_to(tab, 800)
  look(tab)
  pictures = expect_plain_slab(tab, :pure_iron, [400ms])
  for hue in [Hue.green, :blue, :purple, :sky] { expect count_of(hue, pictures[0]) > 3 }
  expect put_in(tab).at_first == 15_647_720
}

test "a fresh slab has its own embers where the last one was burnt, and no hot spot" {
  set_time_limit(15m)
  tab = open_with_gpu(window: narrow)
  hold(tab, :flame, middle, 10s)
  wait(4s)
  look(tab)
  expect hue_at(tab, middle) == :ember
  _ = expect_plain_slab(tab, :lodestone, [one_frame, 500ms - one_frame])

  // A small domain has just collapsed here.
  expect hue_at(tab, vec2(48, 50)) == :ember and hue_at(tab, middle) != :ember
}

test "neither end of a fresh slab blazes after the lesson" {
  set_time_limit(15m)
  tab = open_with_gpu(window: narrow)
  tab.click("Show me")
  wait(85s)
  expect becomes_true(5s, () => tab.is_visible("Show me"))
  look(tab)
  _ = expect_plain_slab(tab, :lodestone, [500ms])
}

test "a fresh slab has none of the green that the coil left on the last one" {
  set_time_limit(15m)
  tab = open_with_gpu(window: narrow)
  tab.type("Coil", "40")
  tab.set_gpu_drawing(true)
  wait(5s)
  tab.set_gpu_drawing(false)
  expect count_of(:green, picture_of(tab)) > 50
  _ = expect_plain_slab(tab, :steel, [one_frame])
}

test "a stroke leaves its glowing trail on a fresh slab, and the rest stays cool" {
  set_time_limit(15m)
  tab = open_with_gpu(window: narrow)
  hold(tab, :ice, middle, 2s)
  pick(tab, :magnet)
  look(tab)

  tab.click("Lodestone")
  tab.set_gpu_drawing(true)
  stroke(tab, vec2(10, 22), vec2(118, 22))
  expect count_of(:ember, colors_along(tab, vec2(40, 22), vec2(90, 22), 20)) > 8
  expect count_of(:ember, colors_along(tab, vec2(49, 48), vec2(79, 48), 20)) < 5
}

test "a last-moment tap on one slab doesn't land on the next" {
  set_time_limit(15m)
  tab = open_with_gpu(window: narrow)
  tap(tab, :flame, middle)
  _ = expect_plain_slab(tab, :lodestone, [200ms])
  expect put_in(tab).lines_used().is_empty()
}

test "the lesson's first frame has none of the last slab's frost" {
  set_time_limit(15m)
  tab = open_with_gpu()
  tab.click("Hard steel")
  ice_down_to(tab, 720)
  tab.type("Coil", "40")
  look(tab)
  places = [vec2(10, 10), vec2(40, 70), middle, vec2(90, 20), vec2(118, 70)]
  expect places.all(at => is_frosted(tab, at))
  tab.click("Show me")
  look(tab, time: 67ms)
  expect not places.any(at => is_frosted(tab, at))
  for hue in [Hue.green, :blue, :purple, :sky] { expect count_of(hue, picture_of(tab)) > 3 }
}
