// A demonstration. It works the same controls that a person does, and so goes in the same books.
import math { tau }
import shading { Vec2, sin, smoothstep, vec2 }
import ./controls { Controls, Tool, strongest_coil }
import ./world { steps_per_second }

table Part    | seconds: Int | caption: Str {
  stroke_east | 4            | "A stroke turns the tiny magnets, and the work that it takes is left as heat."
  stroke_west | 4            | "Stroke the other way, and they turn the other way."
  settle      | 3            | "Left alone, the walls pull tight until they snag on flaws."
  swing       | 26           | "The coil pulls gently. Walls hold, then jump, and the plot comes back by another path."
  remember    | 4            | "The coil is off, but the slab is still a magnet. Look at the filings."
  burn        | 4            | "A flame gives cells so much heat that any flip is cheap, and they forget."
  quench      | 7            | "As the iron cools, new domains grow. Now it's your turn."
}

pub data Cue { controls: Controls, caption: Text }

// What to do and say that many steps into the lesson, or none once it's over.
pub fn cue_at(step: Int) -> Cue? {
  var left = step
  for part in Part.all {
    length = part.seconds * steps_per_second
    if left < length {
      return Cue { controls: act(part, F32(left) / F32(length)), caption: part.caption }
    }

    left -= length
  }

  none
}

// `progress` goes from 0 to 1.
fn act(part: Part, progress: F32) -> Controls {
  match part {
    :stroke_east => drag(:magnet, vec2(12, 22), vec2(116, 22), progress)
    :stroke_west => drag(:magnet, vec2(116, 52), vec2(12, 52), progress)
    :settle | :remember => Controls {}
    :swing => {
      pull = sin(progress * 1.5 * tau) * 26
      Controls { coil: pull.round().to_int_clamped(-strongest_coil, strongest_coil) }
    }
    :burn => drag(:flame, vec2(40, 40), vec2(88, 40), progress)
    :quench => drag(:ice, vec2(4, 40), vec2(124, 40), progress * 1.8)
  }
}

// Moves to the start, presses, follows a wavy line, and lets go.
fn drag(tool: Tool, from: Vec2, to: Vec2, progress: F32) -> Controls {
  along = smoothstep(0.1, 0.9, progress)
  pointer = from.mix(to, along) + vec2(0, sin(along * tau) * 7)
  Controls { tool, pointer, is_pressed: 0.1 < progress < 0.9 }
}
