// The line under the bench. The lesson's words are in its script, in lesson.stet.
import ../controls { Tool }
import ../hysteresis { Setting, is_going_down }
import ./bench
import ./lesson_clock
import ./room
import ./turns

pub live words: Text = if lesson_clock.cue is some(cue) {
  cue.caption
} else if turns.sweep_setting is some(setting) {
  progress_at(setting)
} else if room.is_at_work {
  "The room is trading heat with the whole slab, to bring every cell back to 1,500."
} else if bench.reading?.is_overheated() == true and turns.in_effect.tool != :ice {
  "The slab is hot, and easier to demagnetize. Press Room heat, ice it, or take a fresh one."
} else {
  hint_for(turns.in_effect.tool)
}

fn progress_at(setting: Setting) -> Str {
  if setting == 0 {
    return "Measuring. First the coil holds at 40, to pull the cells east."
  }

  if is_going_down(setting) {
    return "Measuring. The coil steps down to -40, to pull them west."
  }

  "Measuring. The coil steps back up to 40, to close the loop."
}

table hint_for(tool: Tool) -> Str {
  :magnet => "Drag slowly across the slab. Its tiny magnets turn the way you stroke, and give off heat."
  :flaws  => "Hold to sprinkle flaws. A wall costs nothing inside one, so it snags there."
  :mend   => "Rub out the flaws that hold a wall, and watch it jump."
  :flame  => "Hold to add heat. Iron that's hot enough forgets which way it pointed."
  :ice    => "Hold to take heat away. Cold cells can't pay to flip, so their walls freeze."
}
