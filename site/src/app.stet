// The page. It steps the world 60 times a second, and draws it on each frame.
import browser
import gpu
import graphics
import shading { vec2 }
import ./controls { Controls }
import ./draw/scene
import ./plane
import ./world { World, steps_per_second }

const step_seconds = 1.0 / F64(steps_per_second)

var screen: HTMLCanvasElement? = none
var has_gpu: Bool? = none
var controls = Controls {}

fn point(event: PointerEvent) {
  size = vec2(F32(max(event.width, 1.0)), F32(max(event.height, 1.0)))
  camera = plane.camera(size.x / size.y)
  @controls.pointer = camera.top_left + vec2(F32(event.x), F32(event.y)) / size * camera.size
}

// A browser may take its GPU away, as after a long sleep, and then have none for a while.
task find_gpu {
  loop {
    @has_gpu = await gpu.start()
    if @has_gpu == true {
      await gpu.lost()
      @has_gpu = none
    }

    await sleep(2s)
  }
}

// The slab isn't kept on the GPU, so it outlasts the loss of one.
task play {
  run while @screen is some(canvas)

  var world = World(:lodestone, 1)
  var last_frame = await Window.next_frame(), unspent = step_seconds / 4.0
  loop {
    now = await Window.next_frame()
    seconds = (now - last_frame) / 1000.0
    last_frame = now

    // Steps are all the same length. A hidden tab gets no frames, so the gap is limited.
    unspent = min(unspent + seconds, 4.25 * step_seconds)
    while unspent >= step_seconds {
      world.step(@controls)
      unspent -= step_seconds
    }

    if @has_gpu == true {
      graphics.resize_to_display(canvas)
      scene.draw(canvas, world, F32(seconds))
    }
  }
}

view Page() {
  <main>
    <canvas
      role="img"
      aria-label="A slab of iron, divided into colored domains"
      on.mount={@screen = element}
      on.pointerdown={
        point(event)
        @controls.is_pressed = true
      }
      on.pointermove={point(event)}
      on.pointerup={@controls.is_pressed = false}
      on.pointercancel={@controls.is_pressed = false}
      on.pointerleave={@controls.pointer = none}
    ></canvas>
    if @has_gpu == false { <p>"This page needs WebGPU."</p> }
  </main>
}
