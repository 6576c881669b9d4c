import ./factory { halls }
import ./game { Game, Input }
import ./helpers/playing { drawn, pull }
import ./vector { xy }

test "a short hall's route that's drawn in an instant still makes a bridge that bears the cart" {
  var game = Game(halls[each(0..7)]), stroke = drawn(game.chasm().route)
  pull(edit game, edit stroke, ticks: 520)
  for _ in 0..1000 { game.tick(Input { is_clamping: true }) }
  expect game.cart.stage is :across(_) and game.collapses == 0
}

test "a line that dips deep into the floor doesn't snag the head" {
  var game = Game(halls[0])
  var stroke = drawn([xy(660.0, 505.0), xy(665.0, 620.0), xy(680.0, 700.0), xy(780.0, 505.0)])
  pull(edit game, edit stroke, ticks: 200)
  expect game.body.chain.head().x > 760.0
}

test "bringing the pointer back to the chain cancels the line" {
  var game = Game(halls[2]), stroke = drawn(game.chasm().route + [xy(500.0, 505.0)])
  pull(edit game, edit stroke, ticks: 10)
  expect stroke.points.is_empty() and game.body.chain.head().x < 645.0
}

test "a line that's drawn past the chasm is still followed after the wait for the cart" {
  // The line crosses, and has a hump that's too far on to reach before the cart is over.
  line = [xy(660.0, 505.0), xy(1020.0, 505.0), xy(1400.0, 505.0)]
  hump = [xy(1430.0, 450.0), xy(1470.0, 450.0), xy(1500.0, 505.0)]
  var game = Game(halls[0]), stroke = drawn(line[..] + hump), highest = 505.0
  for _ in 0..1800 {
    pull(edit game, edit stroke)
    highest = min(highest, game.body.chain.head().y)
  }

  expect game.cart.stage is :across(_) and highest < 470.0
}

test "in any short hall, no part of the line is lost while the chain hangs back" {
  var game = Game(halls[each(0..7)]), ticks_warned = 0
  (is_clamping, lift) = (each(true, false), each(0.0, 60.0))
  way_out = List.filled_by(8, i => xy(1290.0 + 30.0 * F64(i), game.chasm().far_edge.y))
  var stroke = drawn((game.chasm().route + way_out).map(at => at - xy(0.0, lift)))
  while ticks_warned < 50 and game.outcome == :playing {
    (is_warned, before) = (game.danger() is not none, copy stroke)
    pull(edit game, edit stroke, is_clamping: is_clamping)
    if is_warned {
      expect stroke == before
      ticks_warned += 1
    }

    expect game.ticks < 2000
  }

  expect ticks_warned == 50
}

test "scrolling moves the pointer, and leaves the whole of a drawn line where it was" {
  line = [xy(660.0, 505.0), xy(800.0, 400.0), xy(1000.0, 505.0)]
  var stroke = drawn(line)
  for _ in 0..10 { stroke.drift(xy(20.0, 0.0)) }
  expect stroke.points == line and stroke.pointer == xy(1200.0, 505.0)

  // The hand draws on from where the pointer has come to.
  stroke.extend(xy(1250.0, 450.0))
  stroke.drift(xy(20.0, 0.0))
  expect stroke.points[3..] == [xy(1200.0, 505.0), xy(1250.0, 450.0)]
}

test "a pointer that's only pressed leads straight to the place that's now under it" {
  var stroke = Stroke(xy(1000.0, 505.0))
  for _ in 0..10 { stroke.drift(xy(-20.0, 0.0)) }
  expect stroke.target() == xy(800.0, 505.0)
}
