// Which part of a long hall is in view. It moves once a tick, and all distances are the hall's.
import ./game { Game }

// The head moves freely between these shares of the view's width, and beyond them the view follows.
const hindmost_share = 0.25
const foremost_share = 0.42

// The view settles once the head is this near to the cart's next chasm.
const settling_distance = 100.0

// A settled view shows this much of each bank, if it's wide enough.
const bank_shown = 400.0

// A settled view gives way when the head is this near to a side. No view lags by more than half
// that.
const margin = 50.0

// In a tick the view covers this share of the way that it has to go, up to a top speed.
const easing = 0.08
const top_speed = 5.0

pub type Camera {
  pub readonly width: F64,
  pub readonly left: F64,
  // Where `left` is heading.
  goal: F64,
  // The chasm that the view has settled on. That's over once the cart has crossed it.
  settled_on: Size? = none,
}

// A view that's already where it would scroll to.
pub fn Camera.new(game: Game, width: F64) -> Camera {
  claim identical(result.width, width) and shows_head(result, game)

  start = game.body.chain.head().x - foremost_share * width
  var camera = Camera { width, left: start, goal: start }
  camera.aim(game)
  camera.left = camera.keeping_head(camera.goal, game, margin / 2.0)
  camera
}

// While the head is in the hall, it's in the view.
spec fn shows_head(camera: Camera, game: Game) -> Bool {
  head_x = game.body.chain.robots[0].at.x
  is_usual = 100.0 <= camera.width <= game.hall.width <= 1e6 and 0.0 <= head_x <= game.hall.width
  not is_usual or (0.0 <= camera.left <= head_x and head_x <= camera.left + camera.width + 0.001)
}

pub fn Camera.follow(edit self, game: Game) {
  claim identical(@width, old @width) and shows_head(self, game)

  @aim(game)
  gap = @goal - @left
  eased = if gap.abs() < 0.5 { @goal } else { @left + (gap * easing).clamp(-top_speed, top_speed) }
  @left = @keeping_head(eased, game, margin / 2.0)
}

fn Camera.aim(edit self, game: Game) {
  head_x = game.body.chain.head().x
  (near, far) = (game.chasm().near_edge.x, game.chasm().far_edge.x)
  is_at_chasm = near - settling_distance <= head_x <= far + settling_distance
  if is_at_chasm and game.cart.stage is not :across(_) {
    @settled_on = game.cart.chasm
    shown = min((@width - (far - near)) / 2.0, bank_shown)
    @goal = between(@goal, far + shown - @width, near - shown)
  } else if head_x < @goal + margin {
    // A chain that's backing away needs room behind its head, for the pointer.
    @settled_on = none
  }

  if @settled_on != game.cart.crossings() {
    @goal = between(@goal, head_x - foremost_share * @width, head_x - hindmost_share * @width)
  }

  @goal = @keeping_head(@goal, game, margin)
}

// The nearest left side that gives the head this much room, short of showing what's outside the
// hall.
fn Camera.keeping_head(self, left: F64, game: Game, room: F64) -> F64 {
  head_x = game.body.chain.head().x
  between(between(left, head_x + room - @width, head_x - room), 0.0, game.hall.width - @width)
}

// Unlike `clamp`, this allows for bounds that rounding has crossed.
fn between(n: F64, low: F64, high: F64) -> F64 {
  if n > high { high } else if n >= low { n } else { low }
}

pub type Side = left | right

// The side that a place is beyond, if it's out of view.
pub fn Camera.side_of(self, x: F64) -> Side? {
  if x < @left { :left } else if x > @left + @width { :right } else { none }
}
