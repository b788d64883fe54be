// What the page knows of the room's work. The world counts the five seconds.
import ../world { World }

// The room is `called` until the world takes its next step.
type Status = idle | called | trading
var status = Status.idle

pub live is_called = @status == :called
pub live is_at_work = @status != :idle

pub fn call() { @status = :called }

pub fn forget() { @status = :idle }

pub fn follow(world: World) {
  @status = if world.is_room_at_work() { :trading } else { :idle }
}
