import ../chain { Chain }
import ../helpers/playing { at_first_lamp, cross_gap, play, toward }
import ../helpers/scenes { level_chain, long_hall }

test "a lamp waits for the tail, and stays lit if the chain then backs up" {
  var game = Game(long_hall)
  cross_gap(edit game)
  play(edit game, 3.0)
  expect game.cart.weight == 67 and game.gone_back() == Game(long_hall)
  while game.body.chain.robots[19].at.x <= 850.0 {
    expect game.checkpoint == 0
    game.tick(toward(1450.0))
  }

  expect game.checkpoint == 1
  play(edit game, 3.0, input: toward(600.0))
  expect game.body.chain.head().x < 850.0 and game.gone_back().cart.chasm == 1
}

test "a lamp waits for the crate, and going back before then takes the cart back a chasm" {
  var game = at_first_lamp(long_hall)
  cross_gap(edit game)
  game.body = Body(level_chain(long_hall, 2250.0))
  while game.cart.weight == 67 {
    expect game.checkpoint == 1 and game.gone_back().cart.weight == 67
    game.tick(Input {})
  }

  expect game.checkpoint == 2 and game.gone_back().cart.weight == 87
}

test "a lamp waits for a falling chain to hold" {
  var game = Game(long_hall)
  cross_gap(edit game)
  play(edit game, 3.0)
  in_the_air = level_chain(long_hall, 1450.0).places().map(at => at - xy(0.0, 60.0))
  game.body = Body(Chain(long_hall.solids(), in_the_air))
  while not game.body.is_holding() {
    expect game.checkpoint == 0
    game.tick(Input {})
  }

  expect game.checkpoint == 1
}

test "going back puts the chain and the loaded cart on the checkpoint's bank, however often" {
  var game = at_first_lamp(long_hall)
  waiting_at = game.cart.at
  play(edit game, 3.0, input: toward(1700.0, is_clamping: true))
  back = game.gone_back()
  expect back.body.chain.head() == xy(1405.0, 485.0) and not back.body.chain.is_clamping
  for i, at in long_hall.arriving_chain().places() {
    expect back.body.chain.robots[i].at.distance_to(at + xy(760.0, 0.0)) < 0.001
  }

  expect back.cart.at == waiting_at and back.cart.weight == 67 and back.cart.stage is :waiting
  expect back.gone_back().gone_back() == back
}

test "a joint that gave way, before the lamp lit or after, still costs its mark" {
  var game = if each(false, true) { at_first_lamp(long_hall) } else { Game(long_hall) }
  is_lit = game.checkpoint == 1
  game = game.gone_back()
  upward = Input { target: game.body.chain.head() + xy(255.0, -185.0) }
  while game.collapses == 0 { game.tick(upward) }
  if not is_lit {
    play(edit game, 4.0)
    play(edit game, 2.0, input: toward(500.0))
    while game.checkpoint == 0 { game.tick(toward(3190.0)) }
  }

  game = game.gone_back()
  play(edit game, 45.0, input: toward(3190.0))
  expect game.marks() == Marks { is_crossed: true }
}

test "a joint that gives way once the attempt is lost isn't forgiven either" {
  var hall = long_hall
  hall.chasms[1].far_edge.x = 1800.0
  var game = at_first_lamp(hall)
  game.outcome = :lost(:chain_wedged)

  // The chain drops with eight robots out over an edge, and breaks as it lands.
  places = List.filled_by(robot_count, i => xy(1730.0 - 30.0 * F64(i), 470.0))
  game.body = Body(Chain(hall.solids(), places))
  play(edit game, 2.0)
  expect game.gone_back().collapses == 1
}

test "going back keeps the cell only if it was fetched before the lamp lit" {
  // The first lamp lights as the head passes 1420, and the second as it passes 2220.
  (cell_x, lamps, is_kept) = each((1300.0, 1, true), (1470.0, 1, false), (1470.0, 2, true))
  var game = at_first_lamp(Hall { ..long_hall, cell: xy(cell_x, 485.0) })
  while not game.has_cell or game.checkpoint < lamps { game.tick(toward(3190.0)) }
  for _ in 0..2 {
    game = game.gone_back()
    play(edit game, 1.0)
    expect game.has_cell == is_kept
  }
}

test "going back to a lamp keeps the highest strain" {
  game = at_first_lamp(long_hall)
  expect game.peak_strain > 50 and game.gone_back().peak_strain == game.peak_strain
}
