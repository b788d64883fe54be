// One tiny magnet, and its energy. Every energy is a whole number of units.

// A crystal of iron is easily magnetized only along its axes. As on the screen, y runs down.
pub table Heading | x: i8 | y: i8 {
  east            | 1     | 0
  south           | 0     | 1
  west            | -1    | 0
  north           | 0     | -1
}

// Only iron can flip. The crust is magnetic but set fast, and a flaw isn't magnetic at all.
pub type Matter = iron | crust | flaw

// The pull of the magnets outside the slab.
pub data Field { x: i16 = 0, y: i16 = 0 }

pub data Cell { heading: Heading, matter: Matter = :iron, field: Field = Field {} }

pub const right_angle_wall = 100
pub const opposed_wall = 120

// A cell has the least energy when it points along the field.
pub fn Cell.field_energy(self) -> Int {
  spec along = match @heading {
    :east => Int(@field.x)
    :south => Int(@field.y)
    :west => -Int(@field.x)
    :north => -Int(@field.y)
  }

  claim result == if @matter == :flaw { 0 } else { -along }

  if @matter == :flaw { return 0 }
  -(Int(@field.x) * @heading.x + Int(@field.y) * @heading.y)
}

// The energy of the wall between two adjacent cells. A wall runs through a flaw for nothing, and
// has to pay to leave it, which is why walls snag.
pub fn wall_between(a: Cell, b: Cell) -> Int {
  // The books would balance with any prices at all, so the README's are claimed here.
  spec agreement = a.heading.x * b.heading.x + a.heading.y * b.heading.y
  spec price = if agreement == 1 { 0 } else if agreement == 0 { 100 } else { 120 }
  claim result == if a.matter == :flaw or b.matter == :flaw { 0 } else { price }

  if a.heading == b.heading or a.matter == :flaw or b.matter == :flaw { return 0 }
  if (Int(a.heading) - Int(b.heading)).abs() == 2 { opposed_wall } else { right_angle_wall }
}
