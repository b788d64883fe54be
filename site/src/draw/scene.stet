// Draws a frame, from the bench upward.
import browser
import gpu
import graphics { Frame }
import shading { Rgb, Vec2, black, exp, noise, rgb, smoothstep, vec2 }
import ../controls { strongest_coil }
import ../plane { slab_size }
import ../world { World, steps_per_second }
import ./cursor
import ./filings { Filing }
import ./iron
import ./magnets
import ./maps { Afterimage, Maps }
import ./shapes { coverage, rounded_box }

// `seconds` is the time since the last frame.
pub fn draw(
  canvas: HTMLCanvasElement,
  world: World,
  edit afterimage: Afterimage,
  scattered: gpu.Buffer<Filing>,
  seconds: F32,
) {
  var frame = Frame.new(canvas)
  camera = plane.camera(F32(frame.width) / F32(frame.height))
  pixel_size = camera.size.y / F32(frame.height)
  maps = Maps(edit frame, edit afterimage, world, seconds)
  time = F32(world.steps % 100_000) / F32(steps_per_second)
  magnet = world.magnet
  blocks = gpu.Buffer.of(filings.blocks_of(world.slab))
  current = F32(world.coil) / F32(strongest_coil)

  frame.render_to_screen(black, (edit pass) => {
    pass.camera = camera
    pass.fill(pixel => {
      at = pixel.position_2d()
      below = slab_on_bench(maps, at, pixel_size)
      magnets.with_coils(below, at - slab_size / 2, current, pixel_size, time)
    })

    pass.draw_quads(
      scattered,
      :alpha,
      filing => filing.quad(blocks.items()),
      (pixel, filing) => filing.color_at(pixel.uv, camera.size),
    )
    pass.draw_quads(
      gpu.Buffer.of(cursor.rings(world.hand)),
      :alpha,
      ring => ring.quad(),
      (pixel, ring) => ring.color_at(pixel.position_2d(), pixel_size),
    )
    pass.draw_quads(
      gpu.Buffer.of([magnet]),
      :premultiplied,
      bar => magnets.bar_quad(bar),
      (pixel, bar) => magnets.bar_color(bar, pixel.position_2d(), pixel_size, time),
    )
  })
}

fn slab_on_bench(maps: Maps, at: Vec2, pixel_size: F32) -> Rgb {
  from_middle = at - slab_size / 2
  edge = rounded_box(from_middle, slab_size / 2, 1.2)
  if edge > pixel_size { return bench_color(from_middle) }

  bevel = rgb(0.2, 0.23, 0.28) * smoothstep(-0.45, 0, edge)
  face = iron.color_at(maps, at, pixel_size) + bevel
  face * coverage(edge, pixel_size)
}

fn bench_color(from_middle: Vec2) -> Rgb {
  shadow = smoothstep(-2, 5, rounded_box(from_middle - vec2(0.6, 1.2), slab_size / 2, 2))
  lamp = exp(-(from_middle / vec2(72, 46)).length_squared().powi(2))
  rgb(0.004, 0.005, 0.008) + rgb(0.014, 0.016, 0.023) * (
    lamp * shadow * (0.85 + noise(from_middle * vec2(0.04, 1.3)) * 0.3)
  )
}
