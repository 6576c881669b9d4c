// Ways to play the factory's own halls, by the routes that the page shows.
import ../chain { radius }
import ../factory { halls }
import ../game { Game, Input, ticks_per_second }
import ../hall { Hall }
import ../vector { Vector, xy }
import ./playing { drawn, pull, waited_out }

pub const long_halls = halls[7..]

// Drags the pointer along a route, just ahead of the head.
pub fn follow(edit game: Game, route: [Vector], is_clamping: Bool = true) {
  for point in route {
    for _ in 0..4 * ticks_per_second {
      if game.body.chain.head().distance_to(point) < 32.0 { break }
      game.tick(Input { target: point, is_clamping })
    }
  }
}

// Leads the head along the bank to where a checkpoint would put it.
pub fn walk_to_chasm(edit game: Game) {
  target = game.chasm().near_edge + xy(-95.0, -radius)
  for _ in 0..8 * ticks_per_second { game.tick(Input { target, is_clamping: true }) }
}

// Draws the route that the page shows in one sweep.
fn sweep_over(edit game: Game) {
  var stroke = drawn([game.body.chain.head()] + game.chasm().route)
  pull(edit game, edit stroke, ticks: 5 * ticks_per_second)
}

pub fn leave(edit game: Game) {
  for _ in 0..15 * ticks_per_second {
    if game.outcome != :playing { return }
    game.tick(Input {
      target: xy(game.hall.width - 10.0, game.chasm().far_edge.y),
      is_clamping: true,
    })
  }
}

// Gets the cart over its next chasm, and goes on to the chasm after it or out of the door.
pub fn cross_next(edit game: Game, is_swept: Bool = true) {
  crossings = game.cart.crossings()
  if is_swept { sweep_over(edit game) } else { follow(edit game, copy game.chasm().route) }
  game = waited_out(game)
  expect game.cart.crossings() == crossings + 1
  if game.cart.stage is :across(_) { return leave(edit game) }
  walk_to_chasm(edit game)
  expect game.checkpoint == crossings + 1
}

pub fn is_clean_win(game: Game) -> Bool { game.outcome == :won and game.collapses == 0 }

// Plays a short hall from its start to its door, by any route.
pub fn played(hall: Hall, route: [Vector], is_clamping: Bool = true) -> Game {
  var game = Game(hall)
  follow(edit game, route, is_clamping: is_clamping)
  game = waited_out(game)
  leave(edit game)
  game
}
