// Runs the world. It takes 60 steps a second, and is drawn on each frame.
import browser
import ../history { History }
import ../readings { Reading }
import ../sweep { Rig }
import ../world { World, steps_per_second }
import ./cupboard
import ./input
import ./screen
import ./turns

const step_seconds = 1.0 / F64(steps_per_second)
const steps_per_reading = 4

// A frame often lasts a whole number of steps, give or take a little. With no time in hand, one
// that came early would lose a step to the next, and the picture would stutter.
const slack = step_seconds / 4.0

// A hidden tab gets no frames, so a frame catches up by four steps at most, and keeps its slack.
const most_unspent = 4.0 * step_seconds + slack

pub var reading: Reading? = none
pub var path = History()
var canvas: HTMLCanvasElement? = none

task play {
  run while @canvas is some(canvas)
  restart on cupboard.slabs_taken

  var rig = Rig(cupboard.specimen, cupboard.seed)
  @path = History()
  screen.forget_slab()
  take_reading(rig.world)
  var last_frame = await Window.next_frame(), unspent = slack
  loop {
    now = await Window.next_frame()
    seconds = (now - last_frame) / 1000.0
    last_frame = now

    unspent = min(unspent + seconds, most_unspent)
    while unspent >= step_seconds {
      turns.step(edit rig)
      if rig.world.steps % steps_per_reading == 0 { take_reading(rig.world) }
      unspent -= step_seconds
    }

    screen.draw(canvas, rig.world, F32(seconds))
  }
}

fn take_reading(world: World) {
  latest = Reading(world.slab)
  @path.record(latest.response)
  @reading = latest
}

pub view Bench() {
  <div class="bench">
    <canvas
      role="application"
      tabindex="0"
      aria-describedby="bench-keys"
      aria-label="A slab of iron, divided into colored domains. Drag across it to use a tool."
      on.mount={@canvas = element}
      on.pointerdown={input.hear_press(event)}
      on.pointermove={input.hear_move(event)}
      on.pointerup={input.hear_release(event)}
      on.pointercancel={input.hear_release(event)}
      on.pointerleave={input.hear_leave(event)}
      on.contextmenu={input.hear_menu()}
      on.keydown={input.hear_key(event)}
      on.keyup={input.hear_key_up(event)}
      on.blur={input.hear_blur()}
    ></canvas>
    <p id="bench-keys">"Arrow keys move the tool. Hold Space to use it."</p>
    if screen.has_gpu == false { <p class="alert warning">"This page needs WebGPU."</p> }
  </div>
}
