// Whole attempts, from the start to the door. Each part in game/ has its own tests.
import random
import ./chain { radius }
import ./helpers/playing { drawn, play, pull, toward, with_cart_aboard }
import ./helpers/routes { long_halls }
import ./helpers/scenes { long_hall, test_hall }
import ./stroke { Stroke }

test "the chain bridges the chasm, the cart crosses, and the chain follows it out" {
  var game = with_cart_aboard(test_hall)
  play(edit game, 5.0)
  expect game.cart.stage is :across(_) and game.outcome == :playing
  play(edit game, 4.0, input: toward(1590.0))
  expect game.outcome == :won and game.collapses == 0
  play(edit game, 4.0)
  expect game.body.chain.robots.all(robot => robot.at.x > 1600.0)
}

test "the cart crosses each chasm in turn, and the joints bear each crate once" {
  var game = Game(long_hall), borne = List<(Int, Int)>()
  for _ in 0..60 * ticks_per_second {
    game.tick(toward(3190.0))
    if game.outcome == :won { break }
    cargo = game.body.cargo else continue
    crossing = (Int(game.cart.chasm), Int(cargo.weight))
    if borne.last() != crossing { borne.push(crossing) }
  }

  expect borne == [(0, 60), (1, 67), (2, 87)]
  expect game.outcome == :won and game.body.chain.head().x > 3110.0
}

// Each stretch of play takes the way that the page shows, goes back, or leads the head at random.
// Returns how many times it went back to a lamp after a joint had given way.
fn wander(hall: Hall, seed: Int) -> Int {
  var rng = random.new(seed), game = Game(hall), breaks = 0, lamps = 0, returns = 0
  for _ in 0..14 {
    if game.outcome != :playing or rng.below(4) == 0 {
      game = game.gone_back()
      if lamps == 0 { breaks = 0 }
      returns += Int(breaks > 0)
      expect game.cart.chasm == lamps and game.body.chain.head().x < game.chasm().near_edge.x
    }

    is_wild = rng.below(3) == 0
    near = game.chasm().near_edge
    var stroke = drawn([near + xy(-95.0, -radius)] + game.chasm().route)
    if is_wild {
      stroke = Stroke(near + xy(1400.0 * rng.float() - 900.0, 500.0 * rng.float() - 300.0))
    }

    is_clamping = not is_wild or rng.below(2) == 0
    for _ in 0..if is_wild { rng.below(900) } else { 2000 } {
      (was_whole, chasm) = (game.body.broken_joint() is none, game.cart.chasm)
      if game.outcome == :won { break }
      pull(edit game, edit stroke, is_clamping: is_clamping)
      breaks += Int(was_whole and game.body.broken_joint() is not none)
      lamps = game.checkpoint
      expect lamps == 0 or game.collapses == breaks
      cargo = game.body.cargo else continue
      crates = hall.depots.filter(depot => depot.x < game.chasm().near_edge.x)
      expect cargo.weight == hall.cart_weight + crates.sum(depot => Int(depot.crate_weight))
      expect game.cart.chasm == chasm and lamps == chasm
    }
  }

  returns
}

test "however a long hall is played, the cart takes the chasms in order and no joint is forgiven" {
  set_time_limit(3m)
  hall = long_halls[each(0..3)]
  expect List.filled_by(8, seed => wander(hall, seed)).sum() > 5
}
