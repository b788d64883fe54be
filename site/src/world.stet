// Everything on the bench that changes with time. It knows nothing of the page or the GPU.
import ./rules/slab { Slab }
import ./specimens { Specimen }

pub const steps_per_second = 60
const instants_per_step = 8

pub type World { pub readonly slab: Slab, pub readonly steps: Size = 0 }

pub fn World.new(specimen: Specimen, seed: u32) -> World { World { slab: specimen.cut(seed) } }

pub fn World.step(edit self) {
  // A new slab starts in slow motion, or its patchwork would settle before anyone had seen it.
  for _ in 0..min(1 + @steps / steps_per_second, instants_per_step) { @slab.flip() }
  @slab.trade_heat()
  @steps += 1
}
