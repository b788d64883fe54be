import test_tabs { open_tab, role, wait }
import ./readings { Reading }
import ./world { World }

test "the slab really is a magnet when the lesson says so, and ends up cool" {
  set_time_limit(2m)
  var world = World(:lodestone, 1)
  while cue_at(world.steps) is some(cue) {
    world.step(cue.controls)
    if cue.caption == Part.remember.caption {
      response = Reading(world.slab).response
      expect response.field == 0.0 and response.magnetization > 0.8
    }
  }

  expect world.steps == 52 * 60 and not Reading(world.slab).is_overheated()
}

test "the lesson runs only when it's asked for, and gives way to the person" with test_tabs {
  tab = open_tab("/")
  tab.click("Show me")
  wait(1s)
  expect tab.is_visible(Part.stroke_east.caption)
  tab.click(role(:button, "Ice"))
  expect not tab.is_visible(Part.stroke_east.caption) and tab.is_visible("Show me")
}
