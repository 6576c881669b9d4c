import ./body { Cargo }
import ./factory { halls }
import ./hall { plate }
import ./helpers/playing { at_first_lamp, cross_gap, play, play_at_random, toward, waited_out }
import ./helpers/scenes { heavy_hall, level_chain, long_hall, test_hall }
import ./strength { is_balanced }

fn with_cart_aboard(hall: Hall, is_clamping: Bool = false) -> Game {
  var game = Game(hall)
  play(edit game, 2.5, input: toward(940.0, is_clamping: is_clamping))
  while game.cart.cargo() is none { game.tick(Input { is_clamping }) }
  game
}

test "the chain bridges the chasm, the cart crosses, and the chain follows it out" {
  var game = with_cart_aboard(test_hall)
  play(edit game, 5.0)
  expect game.cart.stage is :across(_) and game.outcome == :playing
  play(edit game, 4.0, input: toward(1590.0))
  expect game.outcome == :won and game.collapses == 0
  play(edit game, 4.0)
  expect game.body.chain.robots.all(robot => robot.at.x > 1600.0)
}

test "the chain hesitates at its limit, and gives way if the player insists" {
  var game = Game(wide_hall)
  play(edit game, 1.2, input: toward(1200.0))
  expect game.danger() == :overload(5) and game.body.is_holding()
  play(edit game, 0.7, input: toward(1200.0))
  expect game.body.broken_joint() == 5 and game.collapses == 1
}

test "a player who lets go in time comes to no harm" {
  var game = Game(wide_hall)
  for _ in 0..5 {
    play(edit game, if game.ticks == 0 { 1.2 } else { 0.5 }, input: toward(1200.0))
    play(edit game, 0.1)
  }

  expect game.danger() is none and game.collapses == 0
}

test "a chain that's led down the chasm is lost" {
  var game = Game(wide_hall)
  play(edit game, 20.0, input: toward(1200.0))
  expect game.outcome == :lost(:chain_fell)
}

test "the chain won't leave the cart behind" {
  var game = Game(test_hall)
  play(edit game, 4.0, input: toward(1590.0))
  expect game.danger() == :stranding_cart
  play(edit game, 14.0, input: toward(1590.0))
  expect game.outcome == :won
}

test "a twitch is forgiven while the cart is aboard, but a move throws it off" {
  var game = with_cart_aboard(test_hall)
  before = game.body.chain
  play(edit game, 0.5, input: toward(1200.0))
  expect game.danger() == :throwing_cart and game.body.chain == before
  play(edit game, 0.5, input: toward(1200.0))
  expect game.outcome == :lost(:cart_thrown) and game.body.cargo is none
}

test "a heavy cart breaks a bridge that isn't clamped" {
  var game = with_cart_aboard(heavy_hall, is_clamping: true)
  var unclamped = copy game
  play(edit game, 5.0, input: Input { is_clamping: true })
  expect game.cart.stage is :across(_) and game.collapses == 0
  play(edit unclamped, 5.0)
  expect unclamped.outcome == :lost(:bridge_failed) and unclamped.collapses == 1
}

test "the cart rides on over a bridge that has lost a foot, for as long as the chain holds" {
  // The head is too far down the far bank's corner to stand there, but can clamp to it.
  (cart_weight, is_borne) = each((u16(5), true), (u16(60), false))
  var game = Game(Hall { ..halls[0], cart_weight })
  play(edit game, 1.0, input: Input { target: xy(840.0, 550.0), is_clamping: true })
  while game.bridge() == :missing {
    game.tick(Input { target: xy(1000.0, 505.0), is_clamping: true })
  }

  while not game.cart.is_aboard() { game.tick(Input { is_clamping: true }) }
  play(edit game, 1.0)
  expect game.bridge() == :missing and game.cart.is_aboard()
  play(edit game, 5.0)
  expect (game.cart.stage is :across(_)) == is_borne
  expect game.outcome == if is_borne { :playing } else { :lost(:bridge_failed) }
}

test "the cart waits while the bridge is still moving" {
  var game = Game(test_hall)
  play(edit game, 2.0, input: toward(1200.0))
  expect game.bridge() is :ready(_) and game.cart.is_parked()
  play(edit game, 1.5)
  expect not game.cart.is_parked()
}

test "a joint that gives way costs a mark, even if the chain recovers" {
  var game = Game(test_hall)
  while game.collapses == 0 { game.tick(Input { target: xy(900.0, 300.0) }) }
  play(edit game, 4.0)
  play(edit game, 2.0, input: toward(500.0))
  play(edit game, 20.0, input: toward(1590.0))
  expect game.marks() == Marks { is_crossed: true }
}

test "time spent waiting for the cart doesn't use up the warning before a harmful step" {
  var game = Game(test_hall)
  while not game.cart.is_aboard() { game.tick(toward(1590.0)) }
  expect game.danger() == :stranding_cart
  play(edit game, 0.5, input: toward(500.0))
  expect game.danger() == :throwing_cart and game.cart.is_aboard()
  play(edit game, 0.5, input: toward(500.0))
  expect game.outcome == :lost(:cart_thrown)
}

test "a warning about a joint doesn't use up the warning about throwing the cart" {
  var game = Game(test_hall)
  play(edit game, 2.0, input: toward(900.0))
  upward = Input { target: xy(1200.0, 380.0) }
  while game.danger() is none { game.tick(upward) }
  expect game.danger() is some(:overload(_))

  // The player lets go, and presses again 80 ticks before the cart boards.
  while game.cart.at.x < game.body.chain.robots[19].at.x - 160.0 { game.tick(Input {}) }
  while not game.cart.is_aboard() { game.tick(upward) }
  play(edit game, 0.5, input: upward)
  expect game.danger() == :throwing_cart and game.cart.is_aboard()
  play(edit game, 0.5, input: upward)
  expect game.outcome == :lost(:cart_thrown)
}

test "clamps slow the crawl by a third, but only while they have hold of steel" {
  plated = Hall { ..test_hall, fixtures: [plate(400.0, 700.0, 500.0)] }
  (hall, is_clamping, steps) = each((plated, false, 36), (plated, true, 24), (test_hall, true, 36))
  var game = Game(hall), steps_taken = 0
  for _ in 0..36 {
    before = game.body.chain.head()
    game.tick(toward(1200.0, is_clamping: is_clamping))
    if game.body.chain.head() != before { steps_taken += 1 }
  }

  expect steps_taken == steps
}

test "a limp chain that's still swinging from its clamps when time is up isn't lost" {
  // Four robots are clamped along the girder, and the other sixteen stick out over the near bank.
  hall = halls[5]
  places = List.filled_by(robot_count, i => {
    xy(890.0, 435.0) + xy(-30.0, 0.0).rotated(if i > 3 { 0.3 } else { 0.0 }) * F64(i - 3)
  })

  var game = Game { ..Game(hall), body: Body(Chain(hall.solids(), places, is_clamping: true)) }

  play(edit game, 7.4, input: Input { is_clamping: true })
  expect game.body.broken_joint() is not none
  play(edit game, 0.2, input: Input { is_clamping: true })
  expect game.outcome == :playing and game.body.is_holding()
}

test "however it's played, a joint that a step breaks was shown at its limit the tick before" {
  set_time_limit(2m)
  var breaks = 0
  for seed in 0..140 {
    play_at_random(seed, (before, game) => {
      if not before.body.is_holding() or before.body.chain == game.body.chain { return }
      joint = game.body.broken_joint() else return
      if before.body.chain.is_clamping != game.body.chain.is_clamping { return }
      expect before.shown_percent(joint) == 100
      breaks += 1
    })
  }

  expect breaks > 100
}

test "a joint glows if the step that would throw the cart would also break it" {
  var game = Game(test_hall)
  play(edit game, 2.0, input: toward(900.0))
  upward = Input { target: xy(1200.0, 380.0) }
  while game.danger() is none { game.tick(upward) }
  some(:overload(joint)) = game.danger() else panic("no joint is in danger")
  while not game.cart.is_aboard() { game.tick(Input {}) }
  expect game.shown_percent(joint) < 100
  play(edit game, 0.5, input: upward)
  expect game.danger() == :throwing_cart and game.shown_percent(joint) == 100
  play(edit game, 0.5, input: upward)
  expect game.body.broken_joint() == joint
}

// Clamped down the side of the Pipe Gallery's column, with the head on top.
fn down_the_column(head_y: F64) -> Game {
  places = List.filled_by(robot_count, i => xy(843.0, head_y + 30.0 * F64(i)))
  Game { ..Game(halls[3]), body: Body(Chain(halls[3].solids(), places, is_clamping: true)) }
}

test "a chain that holds wholly below the picture is lost, but not with one robot in it" {
  var game = down_the_column(each(760.1, 760.0))
  is_below = game.body.chain.head().y > 760.0
  game.tick(Input { is_clamping: true })
  expect game.body.is_holding()
  expect game.outcome == if is_below { :lost(:chain_fell) } else { :playing }
}

test "the cart crosses each chasm in turn, and the joints bear each crate once" {
  var game = Game(long_hall), borne = List<(Int, Int)>()
  for _ in 0..60 * ticks_per_second {
    game.tick(toward(3190.0))
    if game.outcome == :won { break }
    cargo = game.body.cargo else continue
    crossing = (Int(game.cart.chasm), Int(cargo.weight))
    if borne.last() != crossing { borne.push(crossing) }
  }

  expect borne == [(0, 60), (1, 67), (2, 87)]
  expect game.outcome == :won and game.body.chain.head().x > 3110.0
}

test "the cart loads at the depot and waits there, while the chain passes it both ways" {
  var game = Game(long_hall)
  cross_gap(edit game)
  expect game.cart.stage is :fetching(_) and game.cart.weight == 60
  play(edit game, 2.0)
  expect game.cart.stage is :waiting and game.cart.weight == 67 and game.cart.at.x == 1200.0
  waiting_at = game.cart.at
  for x in [1400.0, 1000.0] {
    play(edit game, 3.0, input: toward(x))
    expect game.body.chain.head().x.is_near(x, 25.0) and game.cart.at == waiting_at
  }

  // The chain is over the first chasm again, which is nothing to the cart.
  expect bridge_of(long_hall, 0, game.body.chain) is :ready(_)
  play(edit game, 10.0)
  expect game.cart.at == waiting_at and game.cart.weight == 67 and game.cart_forecast() is none
}

test "with the next bridge ready, the cart loads first, and the forecast counts its crate" {
  var game = Game(long_hall)
  cross_gap(edit game)
  cross_gap(edit game)
  game.body = Body(level_chain(long_hall, 2480.0))
  play(edit game, 1.0)
  expect game.cart.stage is :fetching(_) and game.cart.weight == 67
  foretold = game.cart_forecast()
  var peak = 0
  while game.cart.stage is not :across(_) {
    game.tick(Input {})
    if game.cart.is_aboard() { expect game.cart.weight == 87 }
    peak = max(peak, game.body.worst_joint().percent())
  }

  expect foretold == :strain(peak)
}

test "the tail waits on the cart's bank, and not on the one before" {
  var game = Game(long_hall)
  cross_gap(edit game)
  while game.danger() is none { game.tick(toward(3190.0)) }
  expect game.danger() == :stranding_cart and game.body.chain.robots[19].at.x.is_near(1510.0, 5.0)
}

test "a lamp waits for the tail, and stays lit if the chain then backs up" {
  var game = Game(long_hall)
  cross_gap(edit game)
  play(edit game, 3.0)
  expect game.cart.weight == 67 and game.gone_back() == Game(long_hall)
  while game.body.chain.robots[19].at.x <= 850.0 {
    expect game.checkpoint == 0
    game.tick(toward(1450.0))
  }

  expect game.checkpoint == 1
  play(edit game, 3.0, input: toward(600.0))
  expect game.body.chain.head().x < 850.0 and game.gone_back().cart.chasm == 1
}

test "a lamp waits for the crate, and going back before then takes the cart back a chasm" {
  var game = at_first_lamp(long_hall)
  cross_gap(edit game)
  game.body = Body(level_chain(long_hall, 2250.0))
  while game.cart.weight == 67 {
    expect game.checkpoint == 1 and game.gone_back().cart.weight == 67
    game.tick(Input {})
  }

  expect game.checkpoint == 2 and game.gone_back().cart.weight == 87
}

test "a lamp waits for a falling chain to hold" {
  var game = Game(long_hall)
  cross_gap(edit game)
  play(edit game, 3.0)
  in_the_air = level_chain(long_hall, 1450.0).places().map(at => at - xy(0.0, 60.0))
  game.body = Body(Chain(long_hall.solids(), in_the_air))
  while not game.body.is_holding() {
    expect game.checkpoint == 0
    game.tick(Input {})
  }

  expect game.checkpoint == 1
}

test "going back puts the chain and the loaded cart on the checkpoint's bank, however often" {
  var game = at_first_lamp(long_hall)
  waiting_at = game.cart.at
  play(edit game, 3.0, input: toward(1700.0, is_clamping: true))
  back = game.gone_back()
  expect back.body.chain.head() == xy(1405.0, 485.0) and not back.body.chain.is_clamping
  for i, at in long_hall.arriving_chain().places() {
    expect back.body.chain.robots[i].at.distance_to(at + xy(760.0, 0.0)) < 0.001
  }

  expect back.cart.at == waiting_at and back.cart.weight == 67 and back.cart.stage is :waiting
  expect back.gone_back().gone_back() == back
}

test "a joint that gave way, before the lamp lit or after, still costs its mark" {
  var game = if each(false, true) { at_first_lamp(long_hall) } else { Game(long_hall) }
  is_lit = game.checkpoint == 1
  game = game.gone_back()
  upward = Input { target: game.body.chain.head() + xy(255.0, -185.0) }
  while game.collapses == 0 { game.tick(upward) }
  if not is_lit {
    play(edit game, 4.0)
    play(edit game, 2.0, input: toward(500.0))
    while game.checkpoint == 0 { game.tick(toward(3190.0)) }
  }

  game = game.gone_back()
  play(edit game, 45.0, input: toward(3190.0))
  expect game.marks() == Marks { is_crossed: true }
}

test "a joint that gives way once the attempt is lost isn't forgiven either" {
  var hall = long_hall
  hall.chasms[1].far_edge.x = 1800.0
  var game = at_first_lamp(hall)
  game.outcome = :lost(:chain_wedged)

  // The chain drops with eight robots out over an edge, and breaks as it lands.
  places = List.filled_by(robot_count, i => xy(1730.0 - 30.0 * F64(i), 470.0))
  game.body = Body(Chain(hall.solids(), places))
  play(edit game, 2.0)
  expect game.gone_back().collapses == 1
}

test "going back keeps the cell only if it was fetched before the lamp lit" {
  // The first lamp lights as the head passes 1420, and the second as it passes 2220.
  (cell_x, lamps, is_kept) = each((1300.0, 1, true), (1470.0, 1, false), (1470.0, 2, true))
  var game = at_first_lamp(Hall { ..long_hall, cell: xy(cell_x, 485.0) })
  while not game.has_cell or game.checkpoint < lamps { game.tick(toward(3190.0)) }
  for _ in 0..2 {
    game = game.gone_back()
    play(edit game, 1.0)
    expect game.has_cell == is_kept
  }
}

fn is_skip_refused(game: Game) -> Bool {
  var pressed = copy game
  pressed.skip_crossing()
  not game.can_skip() and pressed == game
}

test "a crossing can be skipped from the tick that the cart sets out until it's off the chain" {
  set_time_limit(2m)
  var game = Game(test_hall)
  for _ in 0..12 * ticks_per_second {
    game.tick(toward(940.0))
    if game.cart.is_parked() or game.cart.stage is :across(_) {
      expect is_skip_refused(game)
    } else {
      expect game.can_skip()
    }
  }

  expect game.cart.stage is :across(_)
}

// Waiting is the slow way to skip.
fn expect_skip_to_match_waiting(game: Game) {
  var skipped = copy game
  skipped.skip_crossing()
  waited = waited_out(game)
  expect waited.outcome == :playing and skipped.outcome == :playing
  expect skipped.body == waited.body and skipped.body.chain == game.body.chain
  expect skipped.cart.at == waited.cart.at and skipped.cart.stage == waited.cart.stage
  expect skipped.cart.chasm == waited.cart.chasm and skipped.cart.weight == waited.cart.weight
  expect skipped.collapses == waited.collapses and skipped.peak_strain == waited.peak_strain
  expect is_skip_refused(skipped)
}

test "however it's played, a skip ends as waiting would, and is refused if waiting would lose" {
  set_time_limit(3m)
  var skips = 0, refusals = 0
  for seed in 0..140 {
    play_at_random(seed, (before, game) => {
      if game.ticks % 50 != 0 or game.outcome != :playing { return }
      is_driving_up = game.cart.stage is :waiting and game.cart.at.x > before.cart.at.x
      if game.can_skip() {
        expect is_driving_up or game.cart.is_aboard()
        expect_skip_to_match_waiting(game)
        skips += 1
      } else if is_driving_up or game.cart.is_aboard() {
        expect is_skip_refused(game) and waited_out(game).outcome == :lost(:bridge_failed)
        refusals += 1
      }
    })
  }

  expect skips > 20 and refusals > 20
}

test "a bridge that won't bear the cart can't be skipped until it's clamped" {
  var game = Game(heavy_hall)
  play(edit game, each(2.5, 3.5), input: toward(940.0))
  expect not game.cart.is_parked() and game.cart_forecast() is some(:strain(101..=200))
  expect is_skip_refused(game)
  game.tick(Input { is_clamping: true })
  expect_skip_to_match_waiting(game)
}

test "an overhang that the cart would tip can't be skipped, though its joints are strong enough" {
  (cart_weight, is_borne) = each((u16(30), true), (u16(90), false))
  game = aboard_an_overhang(cart_weight)
  expect (game.cart_forecast() is some(:strain(0..=100))) == is_borne
    and game.can_skip() == is_borne
  expect (game.cart_forecast() == :tips) == not is_borne
  expect waited_out(game).outcome == if is_borne { :playing } else { :lost(:bridge_tipped) }
}

test "a bridge that would both break and tip keeps its figure, and the loss is whichever is first" {
  game = aboard_an_overhang(600)
  expect any robot in 0..robot_count {
    not is_balanced(weigh(game.body.chain, Cargo { weight: 600, place: robot * 100 }))
  }

  expect game.cart_forecast() is some(:strain(101..))
  expect waited_out(game).outcome == :lost(:bridge_tipped)
}

test "a joint that gave way in an earlier fall doesn't make a tip a break" {
  game = Game { ..aboard_an_overhang(90), collapses: 1 }
  expect waited_out(game).outcome == :lost(:bridge_tipped)
}

test "a cart that has turned back or been thrown can't be skipped, nor one in a lost attempt" {
  var game = Game(test_hall)
  play(edit game, 2.5, input: toward(940.0))
  var lost = copy game, thrown = with_cart_aboard(test_hall)
  expect game.can_skip() and thrown.can_skip()
  play(edit game, 0.1, input: toward(1200.0))
  expect game.bridge() is :ready(_) and not game.cart.is_parked() and is_skip_refused(game)
  lost.outcome = :lost(:chain_wedged)
  expect is_skip_refused(lost)
  play(edit thrown, 1.0, input: toward(1200.0))
  expect is_skip_refused(thrown)
}

test "skipping passes no depot, even with the next bridge ready, and its crate is then borne" {
  var game = Game(long_hall)
  cross_gap(edit game)
  while not game.can_skip() { game.tick(toward(1690.0)) }
  game.skip_crossing()
  game.body = Body(level_chain(long_hall, 2480.0))
  while game.cart.stage is :fetching(_) {
    expect game.cart.weight == 67 and is_skip_refused(game)
    game.tick(Input {})
  }

  expect game.cart.weight == 87 and game.cart.crossings() == 2
  expect_skip_to_match_waiting(game)
}

test "after a skip, a step that would break a joint still gets its whole warning" {
  var game = Game(test_hall)
  play(edit game, 2.0, input: toward(900.0))
  upward = Input { target: xy(1200.0, 380.0) }
  while game.danger() is none { game.tick(upward) }
  while not game.cart.is_aboard() { game.tick(Input {}) }
  play(edit game, 0.8, input: upward)
  game.skip_crossing()
  play(edit game, 0.8, input: upward)
  expect game.cart.stage is :across(_) and game.danger() is some(:overload(_))
  expect game.collapses == 0
}
