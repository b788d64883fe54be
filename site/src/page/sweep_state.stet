// How far the sweep has got, and the results that the page keeps. ../sweep.stet does the measuring.
import ../controls { Controls }
import ../hysteresis { Setting }
import ../results { Results }
import ../sweep { Rig, Speed }

// A sweep is `starting` until it takes its first step.
pub type Status = unused | starting | at(Setting) | stopped | finished

pub var status = Status.unused
pub var speed = Speed.slow
pub var kept = Results()

pub live setting: Setting? = match @status {
  :starting => 0
  :at(reached) => reached
  :unused | :stopped | :finished => none
}

pub live is_sweeping = @setting is not none

pub fn set_speed(speed: Speed) { @speed = speed }

pub fn start() { @status = :starting }

pub fn stop() {
  if @is_sweeping { @status = :stopped }
}

pub fn remove(number: Int) { @kept.remove(number) }

pub fn step(edit rig: Rig, hand: Controls) {
  proved require not rig.world.is_room_at_work()

  if @status == :starting { rig.start_sweep(@speed) }
  match rig.step_sweep(hand) {
    :at(reached) => @status = :at(reached)
    :finished(found) => {
      @kept.add(found)
      @status = :finished
    }
  }
}
