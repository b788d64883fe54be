// What the room does to a cell's heat in one step, while the slab isn't insulated from it.
import ./heat { Heat }

// Each cell's store holds this at first, too.
pub const room_heat = 1500

const resistance = 40

// It's negative if the room takes heat.
pub fn gift_to(heat: Heat) -> Int {
  // A fortieth of the way to 1,500, rounded up.
  claim 0 <= result.abs() * 40 - (1500 - heat).abs() < 40
  claim is_toward_room_heat(heat, heat + result)

  units = (room_heat - heat).abs().ceil_div(resistance)
  if heat > room_heat { -units } else { units }
}

// Neither away from 1,500 nor past it.
pub spec fn is_toward_room_heat(before: Int, after: Int) -> Bool {
  before <= after <= 1500 or 1500 <= after <= before
}
