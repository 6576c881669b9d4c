// One hall of the factory. The chain and the cart come in on the left and leave on the right, and
// between the two there's a chasm.
import ./chain { Chain, Robot, link_length, radius }
import ./terrain { Solid }
import ./vector { Vector, along, xy }

pub const width = 1600.0
pub const height = 760.0

pub data Hall {
  name: Text,
  brief: Text,
  // The top corners of the two banks.
  near_edge: Vector,
  far_edge: Vector,
  // Everything that's solid, apart from the banks.
  fixtures: List<Solid>,
  cart_weight: u16,
  // A power cell that's off the easy way, for a player who wants more of a stretch.
  cell: Vector = Vector {},
  // A way across that works, for a player who asks to be shown one.
  route: List<Vector> = [],
  // The hall that teaches arches shows its route without being asked.
  shows_route: Bool = false,
}

// The banks run well past the edges of the picture.
pub fn Hall.solids(self) -> List<Solid> {
  // Every fixture is solid, and the only steel is a fixture's.
  claim every fixture in @fixtures {
    any solid in result { identical(solid, fixture) }
  }

  claim every solid in result {
    solid.material == :concrete or any fixture in @fixtures { identical(solid, fixture) }
  }

  banks: List<Solid> = [
    concrete(-400.0, @near_edge.y, @near_edge.x, 2000.0),
    concrete(@far_edge.x, @far_edge.y, width + 800.0, 2000.0),
    concrete(-400.0, -400.0, -20.0, @near_edge.y),
  ]
  banks + @fixtures
}

pub fn concrete(left: F64, top: F64, right: F64, bottom: F64) -> Solid {
  Solid { material: :concrete, left, top, right, bottom }
}

pub fn steel(left: F64, top: F64, right: F64, bottom: F64) -> Solid {
  Solid { material: :steel, left, top, right, bottom }
}

// A steel plate that's set flush in a floor.
pub fn plate(left: F64, right: F64, floor: F64) -> Solid { steel(left, floor, right, floor + 20.0) }

// The slope of each link in degrees, from the head back. The chain arrives with a hump in its back.
const arrival_slopes = [0, 0, 0, 0, 0, 0, 0, 0, 0, 0, 0, 25, 45, 20, -20, -45, -25, 0, 0]

pub fn Hall.arriving_chain(self) -> Chain {
  var places: List<Vector> = [xy(645.0, @near_edge.y - radius)]
  for i, slope in arrival_slopes {
    places.push(places[i] - along(F64(slope).to_radians()) * link_length)
  }

  Chain(@solids(), places)
}

pub fn Hall.is_on_near_bank(self, robot: Robot) -> Bool {
  robot.at.x < @near_edge.x + radius and is_on_floor(robot, @near_edge.y)
}

pub fn Hall.is_on_far_bank(self, robot: Robot) -> Bool {
  robot.at.x > @far_edge.x - radius and is_on_floor(robot, @far_edge.y)
}

fn is_on_floor(robot: Robot, floor: F64) -> Bool {
  robot.footing != :air and floor - 2.0 * radius < robot.at.y < floor
}
