// Ways to play a Game without the page.
import random
import ../factory { halls }
import ../game { Game, Input, ticks_per_second }
import ../hall { Hall }
import ../stroke { Stroke }
import ../vector { Vector, xy }

// Keeps to one input for a while. With none, the player's hands are off and so are the clamps.
pub fn play(edit game: Game, seconds: F64, input: Input = Input {}) {
  for _ in 0..(seconds * F64(ticks_per_second)).to_int_clamped() { game.tick(input) }
}

// Leads the head along the floor of the halls in scenes.tests.
pub fn toward(x: F64, is_clamping: Bool = false) -> Input {
  Input { target: xy(x, 485.0), is_clamping }
}

// A line that's drawn in an instant.
pub fn drawn(points: [Vector]) -> Stroke {
  var stroke = Stroke(points[0])
  for point in points[1..] { stroke.extend(point) }
  stroke
}

// Lets the chain crawl along a drawn line, as the page does while the pointer is pressed.
pub fn pull(edit game: Game, edit stroke: Stroke, ticks: Int = 1, is_clamping: Bool = true) {
  for _ in 0..ticks {
    stroke.catch_up(game.body.chain, game.is_stalled())
    game.tick(Input { target: stroke.target(), is_clamping })
  }
}

// Keeps still, with the clamps as they are, until the cart is over or the attempt is decided. No
// crossing takes 1,000 ticks.
pub fn waited_out(before: Game) -> Game {
  var game = copy before
  while game.outcome == :playing and game.cart.stage is :waiting | :aboard(_, _) {
    expect game.ticks < before.ticks + 1000
    game.tick(Input { is_clamping: before.body.chain.is_clamping })
  }

  game
}

// Bridges the long hall's next gap, and waits until the cart is off the chain.
pub fn cross_gap(edit game: Game) {
  (crossings, landing) = (game.cart.crossings(), game.chasm().far_edge.x + 40.0)
  for _ in 0..15 * ticks_per_second {
    if game.cart.crossings() == crossings { game.tick(toward(landing)) }
  }

  expect game.cart.crossings() == crossings + 1
}

// Crosses the long hall's first gap, and brings the whole chain onto the second bank.
pub fn at_first_lamp(hall: Hall) -> Game {
  var game = Game(hall)
  cross_gap(edit game)
  play(edit game, 3.0, input: toward(1450.0))
  expect game.checkpoint == 1
  game
}

// Plays a short hall with a cart of any weight, first some way along its route and then at random.
// `watch` sees the game before and after every tick that leaves the attempt undecided, or decides
// it.
pub fn play_at_random(seed: Int, watch: fn(Game, Game)) {
  var rng = random.new(seed)
  var game = Game(Hall { ..halls[seed % 7], cart_weight: u16(40 + rng.below(600)) })
  var stroke = drawn(game.chasm().route)
  pull(edit game, edit stroke, ticks: rng.below(2) * rng.below(600))
  for _ in 0..8 {
    place = xy(500.0 + 800.0 * rng.float(), 760.0 * rng.float())
    target = if rng.below(5) == 0 { none } else { some(place) }
    input = Input { target, is_clamping: rng.below(5) < 2 }
    for _ in 0..100 + rng.below(700) {
      if game.outcome != :playing { return }
      before = copy game
      game.tick(input)
      watch(before, game)
    }
  }
}

// Bridges the gap of a hall like the test hall, and waits until the cart has boarded.
pub fn with_cart_aboard(hall: Hall, is_clamping: Bool = false) -> Game {
  var game = Game(hall)
  play(edit game, 2.5, input: toward(940.0, is_clamping: is_clamping))
  while game.cart.cargo() is none { game.tick(Input { is_clamping }) }
  game
}
