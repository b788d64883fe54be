// Runs the world. It takes 60 steps a second, and is drawn on each frame.
import browser
import gpu
import graphics
import page
import ../draw/filings { Filing }
import ../draw/maps { Afterimage }
import ../draw/scene
import ../history { History }
import ../lesson
import ../plane
import ../readings { Reading }
import ../specimens { Specimen }
import ../sweep { Rig }
import ../world { World, steps_per_second }
import ./input
import ./measuring
import ./room

const step_seconds = 1.0 / F64(steps_per_second)
const steps_per_reading = 4

pub var specimen = Specimen.lodestone
pub var reading: Reading? = none
pub var path = History()
var seed: u32 = 1
var cupboard_seed: u32 = 1
var slabs_taken = 0
var screen: HTMLCanvasElement? = none
var has_gpu: Bool? = none
var scattered: gpu.Buffer<Filing>? = none

// This is dropped along with its slab or its GPU, and the next frame makes a new one.
var afterimage: Afterimage? = none

pub fn fetch(wanted: Specimen) {
  @cupboard_seed = @cupboard_seed +% 1
  take_slab(wanted, @cupboard_seed)
}

pub fn start_lesson() {
  take_slab(lesson.specimen, lesson.seed)
  input.hand_to_lesson()
  if not are_slab_and_caption_in_sight() {
    // In a low window, the title and some of the bench make way for the caption.
    Window.scroll_to("stage")
    Window.scroll_into_view("caption")
  }
}

fn are_slab_and_caption_in_sight() -> Bool {
  canvas = page.rect(".bench canvas") else panic("the page has a bench")
  caption = page.rect("#caption") else panic("the page has a caption")
  camera = plane.camera(F32(canvas.width / canvas.height))
  slab_top = canvas.y - canvas.height * F64(camera.top_left.y / camera.size.y)
  slab_top >= 0.0 and caption.y + caption.height <= F64(Window.size().1)
}

fn take_slab(wanted: Specimen, cut_from: u32) {
  input.set_coil(0)
  input.forget_unseen_presses()
  room.forget()
  @specimen = wanted
  @seed = cut_from
  @slabs_taken += 1
}

// A browser may take its GPU away, as after a long sleep, and then have none for a while.
task find_gpu {
  loop {
    @has_gpu = await gpu.start()
    if @has_gpu == true {
      @scattered = gpu.Buffer.of(filings.scatter())
      await gpu.lost()
      @scattered = none
      @afterimage = none
      @has_gpu = none
    }

    await sleep(2s)
  }
}

// The slab isn't kept on the GPU, so it outlasts the loss of one.
task play {
  run while @screen is some(canvas)
  restart on @slabs_taken

  var rig = Rig(@specimen, @seed)
  @path = History()
  @afterimage = none
  take_reading(rig.world)
  var last_frame = await Window.next_frame(), unspent = step_seconds / 4.0
  loop {
    now = await Window.next_frame()
    seconds = (now - last_frame) / 1000.0
    last_frame = now

    // Steps are all the same length. A hidden tab gets no frames, so the gap is limited.
    unspent = min(unspent + seconds, 4.25 * step_seconds)
    while unspent >= step_seconds {
      step(edit rig)
      if rig.world.steps % steps_per_reading == 0 { take_reading(rig.world) }
      unspent -= step_seconds
    }

    if @scattered is some(scattered) {
      graphics.resize_to_display(canvas)
      var kept = @afterimage else Afterimage()
      scene.draw(canvas, rig.world, edit kept, scattered, F32(seconds))
      @afterimage = kept
    }
  }
}

// A tap that came just before "Measure" reaches the slab first, and the room finishes its work. Any
// later press ends the sweep.
fn step(edit rig: Rig) {
  is_busy = input.has_unseen_presses() or room.is_called or rig.world.is_room_at_work()
  if measuring.is_sweeping and not is_busy {
    measuring.step(edit rig, input.in_effect)
  } else {
    rig.step_by_hand(input.for_next_step())
    room.follow(rig.world)
  }
}

fn take_reading(world: World) {
  latest = Reading(world.slab)
  @path.record(latest.response)
  @reading = latest
}

pub view Bench() {
  <div class="bench">
    <canvas
      role="application"
      tabindex="0"
      aria-describedby="bench-keys"
      aria-label="A slab of iron, divided into colored domains. Drag across it to use a tool."
      on.mount={@screen = element}
      on.pointerdown={input.hear_press(event)}
      on.pointermove={input.hear_move(event)}
      on.pointerup={input.hear_release(event)}
      on.pointercancel={input.hear_release(event)}
      on.pointerleave={input.hear_leave(event)}
      on.contextmenu={input.hear_menu()}
      on.keydown={input.hear_key(event)}
      on.keyup={input.hear_key_up(event)}
      on.blur={input.hear_blur()}
    ></canvas>
    <p id="bench-keys">"Arrow keys move the tool. Hold Space to use it."</p>
    if @has_gpu == false { <p class="alert warning">"This page needs WebGPU."</p> }
  </div>
}
