// The solid parts of the factory, and how near a point is to them.
import ./vector { Vector, xy }

pub type Material = concrete | steel

// Solids may overlap, as a steel plate does with the floor that it's set in.
pub data Solid { material: Material, left: F64, top: F64, right: F64, bottom: F64 }

// The nearest point of a solid's surface, and the way out from there. `distance` is negative for a
// point that's inside the solid.
pub data Contact { point: Vector, normal: Vector, distance: F64 }

// A surface can be stood on if it's no steeper than about 50 degrees.
pub fn Contact.is_underfoot(self) -> Bool { @normal.y < -0.6 }

// The claims about rounding are for places no farther out than this. No hall is 7,000 wide.
pub spec fn is_modest(at: Vector) -> Bool { at.x.abs() <= 1e6 and at.y.abs() <= 1e6 }

spec fn Solid.is_modest(self) -> Bool {
  -1e6 <= @left <= @right <= 1e6 and -1e6 <= @top <= @bottom <= 1e6
}

// The number from `low` to `high` that's closest to `n`.
spec fn closest(n: F64, low: F64, high: F64) -> F64 {
  if n < low { low } else if n > high { high } else { n }
}

pub fn Solid.contact(self, at: Vector) -> Contact {
  // The distance is the straight line to the nearest side or corner, and nothing from inside.
  claim if @is_modest() and is_modest(at) {
    across = at.x - closest(at.x, @left, @right)
    down = at.y - closest(at.y, @top, @bottom)
    (max(result.distance, 0.0) - (across * across + down * down).sqrt()).abs() <= 1e-6
  }

  point = xy(max(@left, min(at.x, @right)), max(@top, min(at.y, @bottom)))
  distance = point.distance_to(at)
  spec is_exact = @is_modest() and is_modest(at)
  spec across = at.x - closest(at.x, @left, @right)
  spec down = at.y - closest(at.y, @top, @bottom)
  prove if is_exact {
    point.x == closest(at.x, @left, @right) and point.y == closest(at.y, @top, @bottom)
  }

  prove if is_exact { is_modest(point) }
  prove if is_exact {
    (distance - (across * across + down * down).sqrt()).abs() <= 1e-7
  }

  prove if is_exact and distance == 0.0 { across.abs() <= 2e-7 and down.abs() <= 2e-7 }
  if distance == 0.0 { return @way_out(at) }
  Contact { point, normal: (at - point) / distance, distance }
}

fn Solid.way_out(self, at: Vector) -> Contact {
  claim if @is_modest() and is_modest(at) {
    result.distance <= max(max(@top - at.y, at.y - @bottom), max(@left - at.x, at.x - @right))
  }

  faces = [
    Contact { point: xy(at.x, @top), normal: xy(0.0, -1.0), distance: @top - at.y },
    Contact { point: xy(at.x, @bottom), normal: xy(0.0, 1.0), distance: at.y - @bottom },
    Contact { point: xy(@left, at.y), normal: xy(-1.0, 0.0), distance: @left - at.x },
    Contact { point: xy(@right, at.y), normal: xy(1.0, 0.0), distance: at.x - @right },
  ]
  faces.max_by(face => face.distance) else panic("a solid has four faces")
}

pub fn nearest(solids: [Solid], at: Vector) -> Contact? {
  solids.map(solid => solid.contact(at)).min_by(contact => contact.distance)
}

// How much room there is around a point.
pub fn clearance(solids: [Solid], at: Vector) -> F64 {
  nearest(solids, at)?.distance else F64.infinity()
}

// The nearest place where a ball of this radius is outside the solids.
pub fn pushed_out(solids: [Solid], at: Vector, radius: F64) -> Vector {
  var place = at
  for solid in solids {
    contact = solid.contact(place)
    if contact.distance < radius { place = contact.point + contact.normal * radius }
  }

  place
}
