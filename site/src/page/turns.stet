// Who has the slab, and what interrupts what. Every control that starts or ends the lesson, a sweep
// or the room's work does it through this file.
//
// The lesson has all the controls, and a sweep has only the coil. Each keeps the slab until the
// person interrupts it. The room shares the slab with the person, and a sweep waits for it.
import ../controls { Coil, Controls, Tool }
import ../hysteresis { Setting, coil_at }
import ../specimens { Specimen }
import ../sweep { Rig }
import ./cupboard
import ./hand { Holder }
import ./lesson_clock
import ./room
import ./sweep_state

// Picking a tool doesn't touch the slab, so a sweep goes on.
pub fn pick_up(tool: Tool) {
  stop_lesson()
  hand.pick_up(tool)
}

pub fn press(source: Holder) {
  interrupt()
  hand.press(source)
}

pub fn set_coil(coil: Coil) {
  interrupt()
  hand.set_coil(coil)
}

pub fn call_room() {
  interrupt()
  room.call()
}

// The person's own coil is off during a sweep, so that's how the sweep leaves it.
pub fn start_sweep() {
  stop_lesson()
  hand.let_go()
  hand.set_coil(0)
  sweep_state.start()
}

pub fn take_fresh_slab(wanted: Specimen) {
  clear_bench()
  cupboard.take_next(wanted)
}

pub fn start_lesson() {
  clear_bench()
  cupboard.take_lessons_slab()
  hand.withdraw()
  lesson_clock.start()
}

pub fn stop_lesson() { lesson_clock.stop() }

pub fn stop_sweep() { sweep_state.stop() }

fn interrupt() {
  stop_lesson()
  stop_sweep()
}

// Nothing that was meant for one slab may reach the next.
fn clear_bench() {
  interrupt()
  room.forget()
  hand.set_coil(0)
  hand.forget_unseen_presses()
}

// Nothing but a sweep may touch its slab, so it doesn't take the coil until the room has finished.
pub live is_sweep_waiting = sweep_state.is_sweeping and room.is_at_work
pub live sweep_setting: Setting? = if @is_sweep_waiting { none } else { sweep_state.setting }

pub live in_effect = lesson_clock.cue?.controls
  else Controls { ..hand.held, coil: @sweep_setting.map(at => coil_at(at)) else hand.held.coil }

pub fn step(edit rig: Rig) {
  // This changes nothing, but lets the prover see that a sweep which isn't waiting is free to
  // start.
  room.follow(rig.world)

  // A tap that came just before "Measure" reaches the slab first. Any later press ends the sweep.
  if @sweep_setting is not none and not hand.has_unseen_presses() {
    sweep_state.step(edit rig, @in_effect)
  } else {
    controls = hand.next_unseen() else @in_effect
    rig.step_by_hand(Controls { ..controls, calls_room: room.take_call() })
    room.follow(rig.world)
    lesson_clock.tick()
  }
}
