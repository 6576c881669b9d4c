// Whole attempts, from the start to the door. Each part in game/ has its own tests.
import ./helpers/playing { play, toward, with_cart_aboard }
import ./helpers/scenes { long_hall, test_hall }

test "the chain bridges the chasm, the cart crosses, and the chain follows it out" {
  var game = with_cart_aboard(test_hall)
  play(edit game, 5.0)
  expect game.cart.stage is :across(_) and game.outcome == :playing
  play(edit game, 4.0, input: toward(1590.0))
  expect game.outcome == :won and game.collapses == 0
  play(edit game, 4.0)
  expect game.body.chain.robots.all(robot => robot.at.x > 1600.0)
}

test "the cart crosses each chasm in turn, and the joints bear each crate once" {
  var game = Game(long_hall), borne = List<(Int, Int)>()
  for _ in 0..60 * ticks_per_second {
    game.tick(toward(3190.0))
    if game.outcome == :won { break }
    cargo = game.body.cargo else continue
    crossing = (Int(game.cart.chasm), Int(cargo.weight))
    if borne.last() != crossing { borne.push(crossing) }
  }

  expect borne == [(0, 60), (1, 67), (2, 87)]
  expect game.outcome == :won and game.body.chain.head().x > 3110.0
}
