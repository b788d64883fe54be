// Finds the GPU, and keeps what's on it. The slab isn't kept there, so it outlasts the loss of one.
import browser
import gpu
import graphics
import ../draw/filings { Filing }
import ../draw/maps { Afterimage }
import ../draw/scene
import ../world { World }

pub var has_gpu: Bool? = none
var scattered: gpu.Buffer<Filing>? = none

// This is dropped along with its slab or its GPU, and the next frame makes a new one.
var afterimage: Afterimage? = none

// A browser may take its GPU away, as after a long sleep, and then have none for a while.
task find_gpu {
  loop {
    @has_gpu = await gpu.start()
    if @has_gpu == true {
      @scattered = gpu.Buffer.of(filings.scatter())
      await gpu.lost()
      @scattered = none
      @afterimage = none
      @has_gpu = none
    }

    await sleep(2s)
  }
}

pub fn forget_slab() { @afterimage = none }

// `seconds` is the time since the last frame. Without a GPU, this draws nothing.
pub fn draw(canvas: HTMLCanvasElement, world: World, seconds: F32) {
  if @scattered is some(scattered) {
    graphics.resize_to_display(canvas)
    var kept = @afterimage else Afterimage()
    scene.draw(canvas, world, edit kept, scattered, seconds)
    @afterimage = kept
  }
}
