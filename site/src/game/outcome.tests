import ../chain { Chain }
import ../factory { halls }
import ../helpers/playing { play, toward, waited_out }
import ../helpers/scenes { test_hall, wide_hall }

test "a chain that's led down the chasm is lost" {
  var game = Game(wide_hall)
  play(edit game, 20.0, input: toward(1200.0))
  expect game.outcome == :lost(:chain_fell)
}

// Clamped down the side of the Pipe Gallery's column, with the head on top.
fn down_the_column(head_y: F64) -> Game {
  places = List.filled_by(robot_count, i => xy(843.0, head_y + 30.0 * F64(i)))
  Game { ..Game(halls[3]), body: Body(Chain(halls[3].solids(), places, is_clamping: true)) }
}

test "a chain that holds wholly below the picture is lost, but not with one robot in it" {
  var game = down_the_column(each(760.1, 760.0))
  is_below = game.body.chain.head().y > 760.0
  game.tick(Input { is_clamping: true })
  expect game.body.is_holding()
  expect game.outcome == if is_below { :lost(:chain_fell) } else { :playing }
}

test "a limp chain that's still swinging from its clamps when time is up isn't lost" {
  // Four robots are clamped along the girder, and the other sixteen stick out over the near bank.
  hall = halls[5]
  places = List.filled_by(robot_count, i => {
    xy(890.0, 435.0) + xy(-30.0, 0.0).rotated(if i > 3 { 0.3 } else { 0.0 }) * F64(i - 3)
  })

  var game = Game { ..Game(hall), body: Body(Chain(hall.solids(), places, is_clamping: true)) }

  play(edit game, 7.4, input: Input { is_clamping: true })
  expect game.body.broken_joint() is not none
  play(edit game, 0.2, input: Input { is_clamping: true })
  expect game.outcome == :playing and game.body.is_holding()
}

test "a joint that gave way in an earlier fall doesn't make a tip a break" {
  game = Game { ..aboard_an_overhang(90), collapses: 1 }
  expect waited_out(game).outcome == :lost(:bridge_tipped)
}

test "a joint that gives way costs a mark, even if the chain recovers" {
  var game = Game(test_hall)
  while game.collapses == 0 { game.tick(Input { target: xy(900.0, 300.0) }) }
  play(edit game, 4.0)
  play(edit game, 2.0, input: toward(500.0))
  play(edit game, 20.0, input: toward(1590.0))
  expect game.marks() == Marks { is_crossed: true }
}

test "a chain that tips and lodges against a wall is wedged, unless it has steel to clamp" {
  has_steel = each(true, false)
  var game = Game(if has_steel { halls[1] } else { Hall { ..halls[1], fixtures: [] } })
  while game.body.is_holding() or game.body.broken_joint() is not none {
    game.tick(Input { target: xy(1000.0, 700.0) })
  }

  while game.body.motion is :falling(fall) and fall.ticks < 900 { game.tick(Input {}) }
  expect game.outcome == :playing and game.body.is_lodged()
  expect game.body.chain.robots[19].footing == :standing
  game.tick(Input {})
  expect game.outcome == if has_steel { :playing } else { :lost(:chain_wedged) }

  for _ in 0..30 * ticks_per_second { game.tick(Input {}) }
  game.tick(Input { is_clamping: true })
  expect (game.outcome == :playing and game.body.is_holding()) == has_steel
}
