// Where beans may lie. A bean is drawn inside its spot's circle, so keeping the circles apart and
// on the patio keeps every bean fully visible.

// The patio is a square, this many units along each side.
pub const side = 1000
pub const center = side / 2

pub const largest_radius = 22

// A bean with at least this radius is large.
pub const large_radius = 17

// A circle of this radius about the center has about half of the patio's area.
pub const central_radius = 385

pub type Position = Int where 0 <= it <= side
pub type Radius = Int where 1 <= it <= largest_radius

pub data Spot { x: Position, y: Position, radius: Radius, is_in_heap: Bool = false }

pub fn Spot.is_large(self) -> Bool { @radius >= large_radius }

pub fn Spot.is_central(self) -> Bool {
  @squared_distance_to(center, center) < central_radius * central_radius
}

pub fn Spot.squared_distance_to(self, x: Int, y: Int) -> Int {
  (@x - x) * (@x - x) + (@y - y) * (@y - y)
}

// Whether there's at least `gap` of bare ground between the two.
pub fn Spot.is_clear_of(self, other: Spot, gap: Size) -> Bool {
  reach = Int(@radius) + other.radius + gap
  @squared_distance_to(other.x, other.y) >= reach * reach
}

fn Spot.is_inside(self) -> Bool {
  reach = Int(@radius) + margin
  reach <= @x <= side - reach and reach <= @y <= side - reach
}

// These two say what "fully visible" means, without using the code above.
pub spec fn is_on_patio(spot: Spot) -> Bool {
  spot.x - spot.radius >= 0
    and spot.x + spot.radius <= side
    and spot.y - spot.radius >= 0
    and spot.y + spot.radius <= side
}

pub spec fn overlap(a: Spot, b: Spot) -> Bool {
  (a.x - b.x) * (a.x - b.x) + (a.y - b.y) * (a.y - b.y)
    < (a.radius + b.radius) * (a.radius + b.radius)
}

pub type Patio { pub readonly spots: List<Spot> }
  claim every spot in @spots { is_on_patio(spot) }
  claim every later in 0..@spots.size {
    every earlier in 0..later { not overlap(@spots[later], @spots[earlier]) }
  }

pub fn Patio.new() -> Patio { Patio { spots: [] } }

// Beans keep this far from the edge, which leaves room for the patio's rounded corners.
const margin = 10

// Adds the spot if it has `gap` to spare all round, and returns whether it did.
pub fn Patio.place(edit self, spot: Spot, gap: Size) -> Bool {
  claim if result { @spots == old @spots + [spot] } else { identical(self, old self) }

  if not spot.is_inside() { return false }
  if not @spots.all(other => spot.is_clear_of(other, gap)) { return false }
  @spots.push(spot)
  true
}
