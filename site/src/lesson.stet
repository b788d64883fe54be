// A demonstration. It works the same controls that a person does, and so goes in the same books.
import math { tau }
import shading { Vec2, abs, modulo, saturate, sin, smoothstep, vec2 }
import ./controls { Controls, Tool, strongest_coil }
import ./plane { slab_size }
import ./specimens { Specimen }
import ./world { steps_per_second }

// The lesson always takes the same slab, whose seed is far beyond those that the cupboard counts
// through. Where walls snag and which domains grow back are matters of luck, so the captions are
// true of only some seeds. A change to the parts or the physics may need a new one.
pub const specimen = Specimen.lodestone
pub const seed: u32 = 1_000_115

table Part    | seconds: Int | caption: Str {
  fresh       | 3            | "First, a fresh lodestone, with fresh books and an empty plot."
  stroke_east | 4            | "A stroke turns the tiny magnets, and the work that it takes is left as heat."
  stroke_west | 4            | "Stroke the other way, and they turn the other way."
  settle      | 3            | "Left alone, the walls pull tight until they snag on flaws."
  swing       | 26           | "The coil pulls gently. Walls hold, then jump, and the plot comes back by another path."
  remember    | 4            | "The coil is off, but the slab is still a magnet. Look at the filings."
  burn        | 20           | "A flame gives cells so much heat that any flip is cheap, and they forget."
  quench      | 16           | "As the iron cools, new domains grow."
  hand_over   | 5            | "The slab is cool again, and its new domains point different ways. Now it's your turn."
}

pub data Cue { controls: Controls, caption: Text }

// What to do and say that many steps into the lesson, or none once it's over.
pub fn cue_at(step: Int) -> Cue? {
  var left = step
  for part in Part.all {
    length = part.seconds * steps_per_second
    if left < length {
      return Cue { controls: act(part, F32(left) / F32(length)), caption: part.caption }
    }

    left -= length
  }

  none
}

// `progress` goes from 0 to 1.
fn act(part: Part, progress: F32) -> Controls {
  match part {
    :stroke_east => drag(:magnet, vec2(12, 22), vec2(116, 22), progress)
    :stroke_west => drag(:magnet, vec2(116, 52), vec2(12, 52), progress)
    :fresh | :settle | :remember | :hand_over => Controls {}
    :swing => {
      pull = sin(progress * 1.5 * tau) * 26
      Controls { coil: pull.round().to_int_clamped(-strongest_coil, strongest_coil) }
    }
    :burn => scrub(:flame, vec2(2, 1), vec2(9, 1), progress)
    :quench => scrub(:ice, vec2(13, 9), vec2(13, 2), progress)
  }
}

// Moves to the start, presses, follows a wavy line, and lets go.
fn drag(tool: Tool, from: Vec2, to: Vec2, progress: F32) -> Controls {
  along = smoothstep(0.1, 0.9, progress)
  pointer = from.mix(to, along) + vec2(0, sin(along * tau) * 7)
  Controls { tool, pointer, is_pressed: 0.1 < progress < 0.9 }
}

// Zigzags over the whole slab, and `overshoot` past its sides so that they get their share.
// `crossings` is how many times it goes from side to side, and from top to bottom.
fn scrub(tool: Tool, overshoot: Vec2, crossings: Vec2, progress: F32) -> Controls {
  along = saturate((progress - 0.02) / 0.96)
  place = (crossings * along).map(gone => 1 - abs(modulo(gone, 2) - 1))
  pointer = place * (slab_size + overshoot * 2) - overshoot
  Controls { tool, pointer, is_pressed: 0 < along < 1 }
}
