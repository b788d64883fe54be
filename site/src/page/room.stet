// What the page knows of the room's work. The world counts the five seconds.
import ../world { World }

var is_called = false
var is_trading = false

pub live is_at_work = @is_called or @is_trading

pub fn call() { @is_called = true }

// A call is kept until the world's next step takes it.
pub fn take_call() -> Bool {
  was_called = @is_called
  @is_called = false
  was_called
}

pub fn follow(world: World) { @is_trading = world.is_room_at_work() }

pub fn forget() {
  @is_called = false
  @is_trading = false
}
