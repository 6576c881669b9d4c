// One hall of the factory. The chain and the cart come in on the left and leave on the right, and
// on the way there are chasms. Banks and chasms count from 0, so chasm n is just past bank n.
import ./chain { Chain, Robot, link_length, radius }
import ./terrain { Solid }
import ./vector { Vector, along, xy }

// A hall with one chasm is this wide, and fits on the screen.
pub const screen_width = 1600.0
pub const height = 760.0

pub data Chasm {
  brief: Text,
  // The top corners of the two banks.
  near_edge: Vector,
  far_edge: Vector,
  // A way across that works, for a player who asks to be shown one.
  route: List<Vector> = [],
}

// Where the cart takes on a crate. It's set back from the chain's way, so it isn't solid.
pub data Depot { x: F64, crate_weight: u16 }

pub data Hall {
  name: Text,
  width: F64 = screen_width,
  chasms: List<Chasm>,
  // There's one on each bank between two chasms, so depot n is just past chasm n.
  depots: List<Depot> = [],
  // Everything that's solid, apart from the banks.
  fixtures: List<Solid>,
  // What the cart weighs with no crates.
  cart_weight: u16,
  // A power cell that's off the easy way, for a player who wants more of a stretch.
  cell: Vector = Vector {},
  // The hall that teaches arches shows its route without being asked.
  shows_route: Bool = false,
} where chasms.size == depots.size + 1

pub fn Hall.last_chasm(self) -> read Chasm { @chasms[@chasms.size - 1] }

pub fn Hall.is_long(self) -> Bool { @chasms.size > 1 }

// What the cart weighs with the crates of the first few depots.
pub fn Hall.weight_with(self, crates: Size) -> u16 {
  u16(@cart_weight + @depots[..crates].sum(depot => Int(depot.crate_weight)))
}

// Each bank is level, from one end to the other.
pub fn Hall.floor(self, bank: Size) -> F64 {
  if bank == 0 { @chasms[0].near_edge.y } else { @chasms[bank - 1].far_edge.y }
}

// The banks run well past the edges of the picture.
pub fn Hall.solids(self) -> List<Solid> {
  // Every fixture is solid, and the only steel is a fixture's.
  claim every fixture in @fixtures {
    any solid in result { identical(solid, fixture) }
  }

  claim every solid in result {
    solid.material == :concrete or any fixture in @fixtures { identical(solid, fixture) }
  }

  banks = List.filled_by(@chasms.size + 1, bank => {
    left = if bank == 0 { -400.0 } else { @chasms[bank - 1].far_edge.x }
    right = if bank == @chasms.size { @width + 800.0 } else { @chasms[bank].near_edge.x }
    concrete(left, @floor(bank), right, 2000.0)
  })

  banks + [concrete(-400.0, -400.0, -20.0, @floor(0))] + @fixtures
}

pub fn concrete(left: F64, top: F64, right: F64, bottom: F64) -> Solid {
  Solid { material: :concrete, left, top, right, bottom }
}

pub fn steel(left: F64, top: F64, right: F64, bottom: F64) -> Solid {
  Solid { material: :steel, left, top, right, bottom }
}

// A steel plate that's set flush in a floor.
pub fn plate(left: F64, right: F64, floor: F64) -> Solid { steel(left, floor, right, floor + 20.0) }

// The slope of each link in degrees, from the head back. The chain arrives with a hump in its back.
const arrival_slopes = [0, 0, 0, 0, 0, 0, 0, 0, 0, 0, 0, 25, 45, 20, -20, -45, -25, 0, 0]

// The chain as it lies at the start, or at the checkpoint on a later bank.
pub fn Hall.arriving_chain(self, bank: Size = 0) -> Chain {
  claim not result.is_clamping
  claim if bank > 0 {
    identical(result.robots[0].at.x, @chasms[bank].near_edge.x - 95.0)
  }

  head_x = if bank == 0 { 645.0 } else { @chasms[bank].near_edge.x - 95.0 }
  var places: List<Vector> = [xy(head_x, @floor(bank) - radius)]
  for i, slope in arrival_slopes {
    places.push(places[i] - along(F64(slope).to_radians()) * link_length)
  }

  Chain(@solids(), places)
}

pub fn Hall.is_on_bank(self, bank: Size, robot: Robot) -> Bool {
  (bank == 0 or robot.at.x > @chasms[bank - 1].far_edge.x - radius)
    and (bank == @chasms.size or robot.at.x < @chasms[bank].near_edge.x + radius)
    and robot.footing != :air
    and @floor(bank) - 2.0 * radius < robot.at.y < @floor(bank)
}
