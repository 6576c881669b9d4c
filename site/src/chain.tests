import ./vector { xy }

// A concrete floor that ends at 400, with steel set in its last 100.
const floor: List<Solid> = [
  Solid { material: :concrete, left: -500.0, top: 100.0, right: 400.0, bottom: 300.0 },
  Solid { material: :steel, left: 300.0, top: 100.0, right: 400.0, bottom: 120.0 },
]

fn lying(head_x: F64, y: F64) -> Chain {
  Chain(floor, List.filled_by(robot_count, i => xy(head_x - link_length * F64(i), y)))
}

fn numbers_with(chain: Chain, footing: Footing) -> List<Int> {
  chain.robots.filter(robot => robot.footing == footing).map(robot => robot.number)
}

test "only the robots on steel clamp, and only while the key is held" {
  chain = lying(460.0, 85.0)
  expect numbers_with(chain, :air) == [1, 2]
  expect numbers_with(chain, :clamped).is_empty()
  expect numbers_with(chain.with_clamps(true), :clamped) == [3, 4, 5, 6]
  expect chain.with_clamps(true).with_clamps(false) == chain
}

test "a robot that's just out of reach of steel can't clamp" {
  expect lying(460.0, 81.0).with_clamps(true).clamp_count() == 4
  expect lying(460.0, 80.9).with_clamps(true).clamp_count() == 0
}

test "a clamp is lost when its robot leaves the steel" {
  chain = lying(460.0, 85.0).with_clamps(true)
  expect numbers_with(chain.moved_to(lying(490.0, 85.0).places()), :clamped) == [4, 5, 6, 7]
}

test "a steel wall can be clamped, but not stood on" {
  expect footing_at(floor, xy(415.0, 110.0), false) == :air
  expect footing_at(floor, xy(415.0, 110.0), true) == :clamped
  expect footing_at(floor, xy(415.0, 200.0), true) == :air
}
