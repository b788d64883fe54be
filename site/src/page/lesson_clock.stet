// How far the lesson has got, in the world's steps.
import ../lesson

var steps: Int? = none

// This is none unless the lesson is running.
pub live cue = if @steps is some(steps) { lesson.cue_at(steps) } else { none }

pub fn start() { @steps = 0 }

pub fn stop() { @steps = none }

pub fn tick() {
  if @steps is some(steps) {
    @steps = if @cue is none { none } else { steps + 1 }
  }
}
