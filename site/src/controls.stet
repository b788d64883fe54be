// All that a person can do to the world.
import shading { Vec2 }

// `radius` is how many cells a tool reaches.
pub table Tool | label: Str | radius: F32 {
  magnet       | "Magnet"   | 13
  flaws        | "Flaws"    | 8
  mend         | "Mend"     | 11
  flame        | "Flame"    | 11
  ice          | "Ice"      | 22
}

pub const strongest_coil = 40

// The field that the coils put across the whole slab, toward the east.
pub type Coil = Int where -strongest_coil <= it <= strongest_coil

// `pointer` is none while it's off the bench. `calls_room` is true for just one step at each press
// of "Room heat".
pub data Controls {
  tool: Tool = :magnet,
  pointer: Vec2? = none,
  is_pressed: Bool = false,
  coil: Coil = 0,
  calls_room: Bool = false,
}

pub spec fn Controls.is_using(self, tool: Tool) -> Bool {
  @tool == tool and @is_pressed and @pointer is not none
}
