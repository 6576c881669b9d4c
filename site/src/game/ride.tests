import ../body { Cargo }
import ../factory { halls }
import ../helpers/playing { cross_gap, play, toward, waited_out, with_cart_aboard }
import ../helpers/routes { follow }
import ../helpers/scenes { heavy_hall, level_chain, long_hall, test_hall }
import ../strength { is_balanced }

test "the cart waits while the bridge is still moving" {
  var game = Game(test_hall)
  play(edit game, 2.0, input: toward(1200.0))
  expect game.bridge() is :ready(_) and game.cart.is_parked()
  play(edit game, 1.5)
  expect not game.cart.is_parked()
}

test "a heavy cart breaks a bridge that isn't clamped" {
  var game = with_cart_aboard(heavy_hall, is_clamping: true)
  var unclamped = copy game
  play(edit game, 5.0, input: Input { is_clamping: true })
  expect game.cart.stage is :across(_) and game.collapses == 0
  play(edit unclamped, 5.0)
  expect unclamped.outcome == :lost(:bridge_failed) and unclamped.collapses == 1
}

test "the cart rides on over a bridge that has lost a foot, for as long as the chain holds" {
  // The head is too far down the far bank's corner to stand there, but can clamp to it.
  (cart_weight, is_borne) = each((u16(5), true), (u16(60), false))
  var game = Game(Hall { ..halls[0], cart_weight })
  play(edit game, 1.0, input: Input { target: xy(840.0, 550.0), is_clamping: true })
  while game.bridge() == :missing {
    game.tick(Input { target: xy(1000.0, 505.0), is_clamping: true })
  }

  while not game.cart.is_aboard() { game.tick(Input { is_clamping: true }) }
  play(edit game, 1.0)
  expect game.bridge() == :missing and game.cart.is_aboard()
  play(edit game, 5.0)
  expect (game.cart.stage is :across(_)) == is_borne
  expect game.outcome == if is_borne { :playing } else { :lost(:bridge_failed) }
}

test "the cart loads at the depot and waits there, while the chain passes it both ways" {
  var game = Game(long_hall)
  cross_gap(edit game)
  expect game.cart.stage is :fetching(_) and game.cart.weight == 60
  play(edit game, 2.0)
  expect game.cart.stage is :waiting and game.cart.weight == 67 and game.cart.at.x == 1200.0
  waiting_at = game.cart.at
  for x in [1400.0, 1000.0] {
    play(edit game, 3.0, input: toward(x))
    expect game.body.chain.head().x.is_near(x, 25.0) and game.cart.at == waiting_at
  }

  // The chain is over the first chasm again, which is nothing to the cart.
  expect bridge_of(long_hall, 0, game.body.chain) is :ready(_)
  play(edit game, 10.0)
  expect game.cart.at == waiting_at and game.cart.weight == 67 and game.cart_forecast() is none
}

test "with the next bridge ready, the cart loads first, and the forecast counts its crate" {
  var game = Game(long_hall)
  cross_gap(edit game)
  cross_gap(edit game)
  game.body = Body(level_chain(long_hall, 2480.0))
  play(edit game, 1.0)
  expect game.cart.stage is :fetching(_) and game.cart.weight == 67
  foretold = game.cart_forecast()
  var peak = 0
  while game.cart.stage is not :across(_) {
    game.tick(Input {})
    if game.cart.is_aboard() { expect game.cart.weight == 87 }
    peak = max(peak, game.body.worst_joint().percent())
  }

  expect foretold == :strain(peak)
}

test "a bridge that would both break and tip keeps its figure, and the loss is whichever is first" {
  game = aboard_an_overhang(600)
  expect any robot in 0..robot_count {
    not is_balanced(weigh(game.body.chain, Cargo { weight: 600, place: robot * 100 }))
  }

  expect game.cart_forecast() is some(:strain(101..))
  expect waited_out(game).outcome == :lost(:bridge_tipped)
}

test "in every short hall, the cart is on the backs of the robots that bear it, all the way over" {
  hall = halls[each(0..7)]
  var game = Game(hall), ticks_aboard = 0
  follow(edit game, hall.chasms[0].route)
  for _ in 0..12 * ticks_per_second {
    game.tick(Input { is_clamping: true })
    if game.body.cargo is none { continue }
    ticks_aboard += 1
    var moment = Vector {}
    for mass in weigh(game.body.chain, game.body.cargo) {
      moment = moment + xy(F64(mass.x), F64(mass.y)) * F64(mass.weight - robot_weight)
    }

    // The cart's middle is 33 above a robot's, which may itself be 4 off the floor as it boards.
    offset = game.cart.at - moment / F64(hall.cart_weight)
    expect offset.length().is_near(33.0, 4.0) and offset.y < 0.0
  }

  expect ticks_aboard > 200 and game.cart.stage is :across(_)
}
