import ../factory { halls }
import ../hall { plate }
import ../helpers/playing { cross_gap, play, play_at_random, toward, with_cart_aboard }
import ../helpers/routes { follow }
import ../helpers/scenes { long_hall, test_hall, wide_hall }

test "clamps slow the crawl by a third, but only while they have hold of steel" {
  plated = Hall { ..test_hall, fixtures: [plate(400.0, 700.0, 500.0)] }
  (hall, is_clamping, steps) = each((plated, false, 36), (plated, true, 24), (test_hall, true, 36))
  var game = Game(hall), steps_taken = 0
  for _ in 0..36 {
    before = game.body.chain.head()
    game.tick(toward(1200.0, is_clamping: is_clamping))
    if game.body.chain.head() != before { steps_taken += 1 }
  }

  expect steps_taken == steps
}

test "the chain hesitates at its limit, and gives way if the player insists" {
  var game = Game(wide_hall)
  play(edit game, 1.2, input: toward(1200.0))
  expect game.danger() == :overload(5) and game.body.is_holding()
  play(edit game, 0.7, input: toward(1200.0))
  expect game.body.broken_joint() == 5 and game.collapses == 1
}

test "a player who lets go in time comes to no harm" {
  var game = Game(wide_hall)
  for _ in 0..5 {
    play(edit game, if game.ticks == 0 { 1.2 } else { 0.5 }, input: toward(1200.0))
    play(edit game, 0.1)
  }

  expect game.danger() is none and game.collapses == 0
}

test "the chain won't leave the cart behind" {
  var game = Game(test_hall)
  play(edit game, 4.0, input: toward(1590.0))
  expect game.danger() == :stranding_cart
  play(edit game, 14.0, input: toward(1590.0))
  expect game.outcome == :won
}

test "the tail waits on the cart's bank, and not on the one before" {
  var game = Game(long_hall)
  cross_gap(edit game)
  while game.danger() is none { game.tick(toward(3190.0)) }
  expect game.danger() == :stranding_cart and game.body.chain.robots[19].at.x.is_near(1510.0, 5.0)
}

test "a twitch is forgiven while the cart is aboard, but a move throws it off" {
  var game = with_cart_aboard(test_hall)
  before = game.body.chain
  play(edit game, 0.5, input: toward(1200.0))
  expect game.danger() == :throwing_cart and game.body.chain == before
  play(edit game, 0.5, input: toward(1200.0))
  expect game.outcome == :lost(:cart_thrown) and game.body.cargo is none
}

test "time spent waiting for the cart doesn't use up the warning before a harmful step" {
  var game = Game(test_hall)
  while not game.cart.is_aboard() { game.tick(toward(1590.0)) }
  expect game.danger() == :stranding_cart
  play(edit game, 0.5, input: toward(500.0))
  expect game.danger() == :throwing_cart and game.cart.is_aboard()
  play(edit game, 0.5, input: toward(500.0))
  expect game.outcome == :lost(:cart_thrown)
}

test "a warning about a joint doesn't use up the warning about throwing the cart" {
  var game = Game(test_hall)
  play(edit game, 2.0, input: toward(900.0))
  upward = Input { target: xy(1200.0, 380.0) }
  while game.danger() is none { game.tick(upward) }
  expect game.danger() is some(:overload(_))

  // The player lets go, and presses again 80 ticks before the cart boards.
  while game.cart.at.x < game.body.chain.robots[19].at.x - 160.0 { game.tick(Input {}) }
  while not game.cart.is_aboard() { game.tick(upward) }
  play(edit game, 0.5, input: upward)
  expect game.danger() == :throwing_cart and game.cart.is_aboard()
  play(edit game, 0.5, input: upward)
  expect game.outcome == :lost(:cart_thrown)
}

test "however a short hall is played, a joint that a step breaks was shown at its limit first" {
  set_time_limit(2m)
  var breaks = 0
  for seed in 0..140 {
    play_at_random(seed, (before, game) => {
      if not before.body.is_holding() or before.body.chain == game.body.chain { return }
      joint = game.body.broken_joint() else return
      if before.body.chain.is_clamping != game.body.chain.is_clamping { return }
      expect before.shown_percent(joint) == 100
      breaks += 1
    })
  }

  expect breaks > 100
}

test "a joint glows if the step that would throw the cart would also break it" {
  var game = Game(test_hall)
  play(edit game, 2.0, input: toward(900.0))
  upward = Input { target: xy(1200.0, 380.0) }
  while game.danger() is none { game.tick(upward) }
  some(:overload(joint)) = game.danger() else panic("no joint is in danger")
  while not game.cart.is_aboard() { game.tick(Input {}) }
  expect game.shown_percent(joint) < 100
  play(edit game, 0.5, input: upward)
  expect game.danger() == :throwing_cart and game.shown_percent(joint) == 100
  play(edit game, 0.5, input: upward)
  expect game.body.broken_joint() == joint
}

test "a chain that tips and lands at once is warned again before its next harmful step" {
  var game = Game(halls[5]), falls = 0
  follow(edit game, halls[5].chasms[0].route[..11], is_clamping: false)
  for _ in 0..6 * ticks_per_second {
    (was_holding, warning) = (game.body.is_holding(), game.danger())
    game.tick(Input { target: xy(950.0, 400.0) })
    if was_holding and not game.body.is_holding() {
      expect warning is not none
      falls += 1
    }
  }

  expect falls > 0
}
