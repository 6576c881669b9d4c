import ../factory { halls }
import ../helpers/playing { cross_gap, play, play_at_random, toward, waited_out, with_cart_aboard }
import ../helpers/routes { cross_next, follow, is_clean_win, leave, walk_to_chasm }
import ../helpers/scenes { heavy_hall, level_chain, long_hall, test_hall }

fn is_skip_refused(game: Game) -> Bool {
  var pressed = copy game
  pressed.skip_crossing()
  not game.can_skip() and pressed == game
}

test "a crossing can be skipped from the tick that the cart sets out until it's off the chain" {
  set_time_limit(2m)
  var game = Game(test_hall)
  for _ in 0..12 * ticks_per_second {
    game.tick(toward(940.0))
    if game.cart.is_parked() or game.cart.stage is :across(_) {
      expect is_skip_refused(game)
    } else {
      expect game.can_skip()
    }
  }

  expect game.cart.stage is :across(_)
}

// Waiting is the slow way to skip.
fn expect_skip_to_match_waiting(game: Game) {
  var skipped = copy game
  skipped.skip_crossing()
  waited = waited_out(game)
  expect waited.outcome == :playing and skipped.outcome == :playing
  expect skipped.body == waited.body and skipped.body.chain == game.body.chain
  expect skipped.cart.at == waited.cart.at and skipped.cart.stage == waited.cart.stage
  expect skipped.cart.chasm == waited.cart.chasm and skipped.cart.weight == waited.cart.weight
  expect skipped.collapses == waited.collapses and skipped.peak_strain == waited.peak_strain
  expect is_skip_refused(skipped)
}

test "however a short hall is played, a skip ends as waiting would, or is refused if that loses" {
  set_time_limit(3m)
  var skips = 0, refusals = 0
  for seed in 0..140 {
    play_at_random(seed, (before, game) => {
      if game.ticks % 50 != 0 or game.outcome != :playing { return }
      is_driving_up = game.cart.stage is :waiting and game.cart.at.x > before.cart.at.x
      if game.can_skip() {
        expect is_driving_up or game.cart.is_aboard()
        expect_skip_to_match_waiting(game)
        skips += 1
      } else if is_driving_up or game.cart.is_aboard() {
        expect is_skip_refused(game) and waited_out(game).outcome == :lost(:bridge_failed)
        refusals += 1
      }
    })
  }

  expect skips > 20 and refusals > 20
}

test "a bridge that won't bear the cart can't be skipped until it's clamped" {
  var game = Game(heavy_hall)
  play(edit game, each(2.5, 3.5), input: toward(940.0))
  expect not game.cart.is_parked() and game.cart_forecast() is some(:strain(101..=200))
  expect is_skip_refused(game)
  game.tick(Input { is_clamping: true })
  expect_skip_to_match_waiting(game)
}

test "an overhang that the cart would tip can't be skipped, though its joints are strong enough" {
  (cart_weight, is_borne) = each((u16(30), true), (u16(90), false))
  game = aboard_an_overhang(cart_weight)
  expect (game.cart_forecast() is some(:strain(0..=100))) == is_borne
    and game.can_skip() == is_borne
  expect (game.cart_forecast() == :tips) == not is_borne
  expect waited_out(game).outcome == if is_borne { :playing } else { :lost(:bridge_tipped) }
}

test "a cart that has turned back or been thrown can't be skipped, nor one in a lost attempt" {
  var game = Game(test_hall)
  play(edit game, 2.5, input: toward(940.0))
  var lost = copy game, thrown = with_cart_aboard(test_hall)
  expect game.can_skip() and thrown.can_skip()
  play(edit game, 0.1, input: toward(1200.0))
  expect game.bridge() is :ready(_) and not game.cart.is_parked() and is_skip_refused(game)
  lost.outcome = :lost(:chain_wedged)
  expect is_skip_refused(lost)
  play(edit thrown, 1.0, input: toward(1200.0))
  expect is_skip_refused(thrown)
}

test "skipping passes no depot, even with the next bridge ready, and its crate is then borne" {
  var game = Game(long_hall)
  cross_gap(edit game)
  while not game.can_skip() { game.tick(toward(1690.0)) }
  game.skip_crossing()
  game.body = Body(level_chain(long_hall, 2480.0))
  while game.cart.stage is :fetching(_) {
    expect game.cart.weight == 67 and is_skip_refused(game)
    game.tick(Input {})
  }

  expect game.cart.weight == 87 and game.cart.crossings() == 2
  expect_skip_to_match_waiting(game)
}

test "after a skip, a step that would break a joint still gets its whole warning" {
  var game = Game(test_hall)
  play(edit game, 2.0, input: toward(900.0))
  upward = Input { target: xy(1200.0, 380.0) }
  while game.danger() is none { game.tick(upward) }
  while not game.cart.is_aboard() { game.tick(Input {}) }
  play(edit game, 0.8, input: upward)
  game.skip_crossing()
  play(edit game, 0.8, input: upward)
  expect game.cart.stage is :across(_) and game.danger() is some(:overload(_))
  expect game.collapses == 0
}

test "every hall is won with each crossing skipped, for the marks and the strain that waiting gets" {
  set_time_limit(3m)
  var waited = Game(halls[each(0..10)])
  var game = copy waited
  while waited.outcome == :playing { cross_next(edit waited, is_swept: false) }
  for crossings, chasm in waited.hall.chasms {
    follow(edit game, chasm.route)
    for _ in 0..ticks_per_second { game.tick(Input { is_clamping: true }) }
    for _ in 0..3 { game.skip_crossing() }
    expect game.cart.crossings() == crossings + 1
    if game.cart.stage is :across(_) { leave(edit game) } else { walk_to_chasm(edit game) }
  }

  expect is_clean_win(game) and game.marks() == waited.marks()
  expect game.peak_strain == waited.peak_strain and game.cart.weight == waited.cart.weight
}
