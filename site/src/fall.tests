import ./chain { joint_count }
import ./factory { halls }
import ./game { Game, Input, ticks_per_second }
import ./helpers/routes { follow }
import ./helpers/scenes { ledge, overhanging }
import ./terrain { clearance }

fn after(ticks: Int, start: Chain, broken: Size?) -> (Chain, Fall) {
  var chain = start, fall = Fall(start, broken)
  for _ in 0..ticks { chain = fall.advance(chain) }
  (chain, fall)
}

test "at first only the joint that gave way bends" {
  (chain, fall) = after(30, overhanging(6), 5)
  expect List.filled_by(joint_count, i => i).filter(joint => fall.is_limp(joint)) == [5]
  expect chain.head().y > 510.0
  expect chain.head().distance_to(chain.robots[5].at).is_near(150.0, 0.5)
}

test "the neighbors of a joint that gave way go limp, one after another on each side" {
  (ticks, first, last) = each((39, 5, 5), (40, 4, 6), (43, 4, 6), (44, 3, 7), (88, 0, 18))
  (_, fall) = after(ticks, overhanging(6), 5)
  for joint in 0..joint_count { expect fall.is_limp(joint) == (first <= joint <= last) }
}

test "a short overhang that gives way dangles, and settles" {
  (chain, fall) = after(400, overhanging(6), 5)
  expect fall.has_settled()
  expect chain.head().x < 640.0 and 600.0 < chain.head().y < 720.0
  expect chain.robots[19].at.y.is_near(485.0, 1.0)
}

test "a long overhang drags the rest over the edge, unless it's clamped" {
  expect after(400, overhanging(13), 12).0.robots[19].at.y > 900.0

  clamped = overhanging(13, is_clamping: true)
  (chain, fall) = after(500, clamped, 12)
  expect chain.robots[13..17] == clamped.robots[13..17]
  expect fall.has_settled()
}

test "a chain that tips keeps its shape" {
  (chain, _) = after(60, overhanging(14), none)
  expect chain.head().y > 540.0 and chain.robots[19].at.y < 480.0
  expect chain.head().distance_to(chain.robots[19].at).is_near(570.0, 2.0)
}

test "however it falls, the chain stays linked and out of the walls" {
  count = each(3, 8, 12, 16)
  var chain = overhanging(count, is_clamping: each(false, true)), fall = Fall(chain, count - 1)
  for _ in 0..300 {
    chain = fall.advance(chain)
    places = chain.places()
    expect places.all(at => clearance(ledge, at) > radius - 1.0)
    for i in 0..joint_count { expect 24.0 < places[i].distance_to(places[i + 1]) < 36.0 }
  }
}

test "a chain that tips with nothing in its way lands, and doesn't hang there" {
  var game = Game(halls[5])
  follow(edit game, halls[5].chasms[0].route[..11], is_clamping: false)
  while game.body.is_holding() { game.tick(Input { target: xy(800.0, 425.0) }) }
  expect game.body.broken_joint() is none
  for _ in 0..8 * ticks_per_second { game.tick(Input {}) }
  expect game.outcome == :playing and game.body.is_holding()
}
