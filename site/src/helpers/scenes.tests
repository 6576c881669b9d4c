// Halls and chains that are made for the tests of the rules.
import ../chain { Chain, link_length, robot_count }
import ../hall { Chasm, Depot, Hall, plate }
import ../terrain { Solid }
import ../vector { xy }

// A gap that a straight line bridges, with no steel.
pub const test_hall = Hall {
  name: "Test",
  chasms: [Chasm { brief: "", near_edge: xy(700.0, 500.0), far_edge: xy(850.0, 500.0) }],
  fixtures: [],
  cart_weight: 60,
}

// Too wide for a straight line to reach across.
pub const wide_hall = Hall {
  ..test_hall,
  chasms: [Chasm { ..test_hall.chasms[0], far_edge: xy(1100.0, 500.0) }],
}

// A cart that the bridge bears only while it's clamped.
pub const heavy_hall = Hall {
  ..test_hall,
  cart_weight: 140,
  fixtures: [plate(600.0, 700.0, 500.0), plate(850.0, 950.0, 500.0)],
}

// Three gaps like the test hall's. The second depot is so far along that the chain can bridge the
// last gap before the cart gets there.
pub const long_hall = Hall {
  ..test_hall,
  width: 3200.0,
  chasms: List.filled_by(3, i => {
    x = 700.0 + 800.0 * F64(i)
    Chasm { brief: "Gap {i + 1}", near_edge: xy(x, 500.0), far_edge: xy(x + 150.0, 500.0) }
  }),
  depots: [Depot { x: 1200.0, crate_weight: 7 }, Depot { x: 2280.0, crate_weight: 20 }],
}

pub fn level_chain(hall: Hall, head_x: F64) -> Chain {
  Chain(hall.solids(), List.filled_by(robot_count, i => xy(head_x - 30.0 * F64(i), 485.0)))
}

// A floor that ends at 600, with steel in its last 100.
pub const ledge: List<Solid> = [
  Solid { material: :concrete, left: -900.0, top: 500.0, right: 600.0, bottom: 2000.0 },
  Solid { material: :steel, left: 500.0, top: 500.0, right: 600.0, bottom: 520.0 },
]

// A level chain on the ledge, with this many robots out over its edge.
pub fn overhanging(count: Int, is_clamping: Bool = false) -> Chain {
  places = List.filled_by(robot_count, i => xy(590.0 + link_length * F64(count - i), 485.0))
  Chain(ledge, places, is_clamping: is_clamping)
}
