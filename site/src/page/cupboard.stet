// Which slab is on the bench. The cupboard counts through seeds, so each of its slabs is different.
import ../lesson
import ../specimens { Specimen }

pub var specimen = Specimen.lodestone
pub var seed: u32 = 1
var last_own_seed: u32 = 1

// The lesson's slab can be taken twice running, so only this count shows that a slab is fresh.
pub var slabs_taken = 0

pub fn take_next(wanted: Specimen) {
  @last_own_seed = @last_own_seed +% 1
  take_slab(wanted, @last_own_seed)
}

pub fn take_lessons_slab() { take_slab(lesson.specimen, lesson.seed) }

fn take_slab(wanted: Specimen, cut_from: u32) {
  @specimen = wanted
  @seed = cut_from
  @slabs_taken += 1
}
