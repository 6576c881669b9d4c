import random
import ./body { Body, robot_weight, weigh }
import ./chain { Chain, Footing, link_length, radius, reach, robot_count }
import ./game { Game, Input, at_checkpoint, ticks_per_second }
import ./helpers/playing { drawn, pull, waited_out }
import ./steering { least_room }
import ./stroke { Stroke }
import ./terrain { clearance }
import ./trail { can_be_crawled }

// Drags the pointer along a route, just ahead of the head.
fn follow(edit game: Game, route: [Vector], is_clamping: Bool = true) {
  for point in route {
    for _ in 0..4 * ticks_per_second {
      if game.body.chain.head().distance_to(point) < 32.0 { break }
      game.tick(Input { target: point, is_clamping })
    }
  }
}

fn leave(edit game: Game) {
  for _ in 0..15 * ticks_per_second {
    if game.outcome != :playing { return }
    game.tick(Input {
      target: xy(game.hall.width - 10.0, game.chasm().far_edge.y),
      is_clamping: true,
    })
  }
}

fn played(hall: Hall, route: [Vector], is_clamping: Bool = true) -> Game {
  var game = Game(hall)
  follow(edit game, route, is_clamping: is_clamping)
  game = waited_out(game)
  leave(edit game)
  game
}

fn is_clean_win(game: Game) -> Bool { game.outcome == :won and game.collapses == 0 }

// The claim about the distance to a solid only covers those that are like this.
test "every solid is the right way round, and of a modest size" {
  for solid in halls.flat_map(hall => hall.solids()) {
    expect -1e4 < solid.left < solid.right < 1e4 and -1e4 < solid.top < solid.bottom < 1e4
  }
}

fn footing_in(hall: Hall, at: Vector) -> Footing {
  Chain(hall.solids(), List.filled(robot_count, at)).robots[0].footing
}

test "a robot can't stand on the sheer wall of the Broken Stair" {
  expect footing_in(halls[4], xy(945.0, 478.5)) == :air
}

// Footing is judged one solid at a time, so a hall mustn't bury a ledge in the face of a wall.
test "in every hall, a robot only stands on a surface that's open to the air" {
  hall = halls[each(0..10)]
  solids = hall.solids()
  corners = solids.flat_map(solid => [xy(solid.left, solid.top), xy(solid.right, solid.top)])

  // The near bank's other corner is behind the entrance wall, where no robot can go.
  for corner in corners.filter(corner => corner.x > -400.0) {
    for degrees in -90..=90 {
      at = corner + xy(0.0, -18.9).rotated(F64(degrees).to_radians())
      if clearance(solids, at) < least_room or footing_in(hall, at) == :air { continue }
      floors = solids.map(solid => solid.contact(at)).filter(floor => floor.distance <= reach)
      expect floors.any(floor => clearance(solids, floor.point - xy(0.0, 1.0)) > 0.5)
    }
  }
}

test "every hall is won by following its route" {
  hall = halls[each(0..7)]
  expect is_clean_win(played(hall, hall.chasms[0].route))
}

test "the cart is shown on the backs of the robots that bear it, all the way over" {
  hall = halls[each(0..7)]
  var game = Game(hall), ticks_aboard = 0
  follow(edit game, hall.chasms[0].route)
  for _ in 0..12 * ticks_per_second {
    game.tick(Input { is_clamping: true })
    if game.body.cargo is none { continue }
    ticks_aboard += 1
    var moment = Vector {}
    for mass in weigh(game.body.chain, game.body.cargo) {
      moment = moment + xy(F64(mass.x), F64(mass.y)) * F64(mass.weight - robot_weight)
    }

    // The cart's middle is 33 above a robot's, which may itself be 4 off the floor as it boards.
    offset = game.cart.at - moment / F64(hall.cart_weight)
    expect offset.length().is_near(33.0, 4.0) and offset.y < 0.0
  }

  expect ticks_aboard > 200 and game.cart.stage is :across(_)
}

fn across(hall: Hall, rise: F64) -> List<Vector> {
  takeoff = hall.chasms[0].near_edge + xy(-25.0, -15.0)
  landing = hall.chasms[0].far_edge + xy(25.0, -15.0)
  arch(takeoff, landing, rise) + [landing + xy(65.0, 0.0)]
}

test "the first hall needs no clamps, and the second does" {
  expect is_clean_win(played(halls[0], halls[0].chasms[0].route, is_clamping: false))
  var game = Game(halls[1])
  follow(edit game, halls[1].chasms[0].route, is_clamping: false)
  expect game.collapses > 0
}

test "a straight line breaks over the wide chasms, even when it's clamped" {
  var game = Game(halls[each(2..7)])
  follow(edit game, across(game.hall, 0.0)[..10], is_clamping: each(false, true))
  expect game.collapses > 0
}

test "the first arch is forgiving" {
  expect is_clean_win(played(halls[2], across(halls[2], each(60.0, 120.0, 180.0))))
}

// A way to each hall's cell. Those beyond the chasm are fetched after the cart has crossed.
fn way_to_cell(index: Int) -> List<Vector> {
  match index {
    0 => [xy(1130.0, 505.0), xy(1190.0, 360.0)]
    1 => [xy(1170.0, 505.0), xy(1215.0, 390.0), xy(1215.0, 120.0)]
    2 => arch(xy(685.0, 505.0), xy(1005.0, 505.0), 185.0)[..7]
    3 => halls[3].chasms[0].route[..7] + [xy(840.0, 570.0), xy(843.0, 715.0)]
    4 => arch(xy(700.0, 565.0), xy(945.0, 620.0), 75.0) + [xy(945.0, 700.0)]
    5 => halls[5].chasms[0].route[..11] + [xy(950.0, 420.0), xy(940.0, 330.0), xy(920.0, 175.0)]
    6 => [xy(700.0, 490.0), xy(700.0, 330.0), xy(740.0, 279.0), xy(915.0, 279.0)]
    7 => leap(xy(1750.0, 505.0), xy(2120.0, 505.0), 180.0)[..9]
    8 => halls[8].chasms[2].route[..9] + [xy(2942.0, 540.0), xy(2945.0, 705.0)]
    else => [xy(3700.0, 455.0), xy(3745.0, 340.0), xy(3745.0, 110.0)]
  }
}

fn back_to(edit game: Game, x: F64) {
  for _ in 0..60 * ticks_per_second {
    if game.body.chain.head().x <= x { return }
    game.tick(Input { target: game.body.chain.robots[3].at, is_clamping: true })
  }
}

test "all three marks can be earned at once in every hall" {
  index = each(0..7)
  var game = Game(halls[index])
  is_cell_first = index >= 2
  if is_cell_first {
    follow(edit game, way_to_cell(index))
    back_to(edit game, 650.0)
  }

  follow(edit game, game.chasm().route)
  game = waited_out(game)
  if not is_cell_first {
    follow(edit game, way_to_cell(index))
    for _ in 0..4 * ticks_per_second {
      if game.body.chain.head().y > 500.0 { break }
      game.tick(Input { target: game.body.chain.robots[3].at, is_clamping: true })
    }
  }

  leave(edit game)
  expect game.marks().all() == [true, true, true]
}

test "no hall's cell is on its plain route" {
  hall = halls[each(0..7)]
  expect played(hall, hall.chasms[0].route).marks().all() == [true, true, false]
}

// Plays one input for a while, and checks the chain after every tick until the attempt is over.
fn play_soundly(edit game: Game, input: Input, ticks: Int) {
  for _ in 0..ticks {
    before = game.body.chain.places()
    game.tick(input)
    if game.outcome != :playing { return }
    places = game.body.chain.places()
    expect places.all(at => clearance(game.body.chain.solids, at) > radius - 1.0)
    for i in 1..places.size { expect 12.0 < places[i].distance_to(places[i - 1]) < 40.0 }

    // No robot jumps as far as its neighbor's place, so none can change places with another.
    for i, at in places { expect at.distance_to(before[i]) < link_length }
  }
}

test "a minute of falling and crawling over one corner doesn't wear the chain into it" {
  var game = Game(halls[2])
  play_soundly(edit game, Input { target: xy(1100.0, 505.0), is_clamping: true }, 7200)
  expect game.collapses > 3 and game.outcome == :playing
}

test "a chain that tips and lands at once is warned again before its next harmful step" {
  var game = Game(halls[5]), falls = 0
  follow(edit game, halls[5].chasms[0].route[..11], is_clamping: false)
  for _ in 0..6 * ticks_per_second {
    (was_holding, warning) = (game.body.is_holding(), game.danger())
    game.tick(Input { target: xy(950.0, 400.0) })
    if was_holding and not game.body.is_holding() {
      expect warning is not none
      falls += 1
    }
  }

  expect falls > 0
}

test "a chain that tips with nothing in its way lands, and doesn't hang there" {
  var game = Game(halls[5])
  follow(edit game, halls[5].chasms[0].route[..11], is_clamping: false)
  while game.body.is_holding() { game.tick(Input { target: xy(800.0, 425.0) }) }
  expect game.body.broken_joint() is none
  for _ in 0..8 * ticks_per_second { game.tick(Input {}) }
  expect game.outcome == :playing and game.body.is_holding()
}

test "a chain that tips and lodges against a wall is wedged, unless it has steel to clamp" {
  has_steel = each(true, false)
  var game = Game(if has_steel { halls[1] } else { Hall { ..halls[1], fixtures: [] } })
  while game.body.is_holding() or game.body.broken_joint() is not none {
    game.tick(Input { target: xy(1000.0, 700.0) })
  }

  while game.body.motion is :falling(fall) and fall.ticks < 900 { game.tick(Input {}) }
  expect game.outcome == :playing and game.body.is_lodged()
  expect game.body.chain.robots[19].footing == :standing
  game.tick(Input {})
  expect game.outcome == if has_steel { :playing } else { :lost(:chain_wedged) }

  for _ in 0..30 * ticks_per_second { game.tick(Input {}) }
  game.tick(Input { is_clamping: true })
  expect (game.outcome == :playing and game.body.is_holding()) == has_steel
}

// Up to nine seconds of play: the pointer is held at a place around the chasm, or isn't held at
// all.
data Gesture { x: u8, y: u8, is_leading: Bool, is_clamping: Bool, extra_time: u8 }

fn Gesture.input(self) -> Input {
  place = xy(1100.0 - F64(@x) * 2.5, 250.0 + F64(@y) * 2.0)
  Input { target: if @is_leading { place } else { none }, is_clamping: @is_clamping }
}

type HallIndex = Int where 0 <= it < 7

test "however it's played, the chain stays in one piece and out of the walls" (
  index: HallIndex,
  gestures: [Gesture; 5],
) {
  set_time_limit(2m)
  var game = Game(halls[index])
  route = halls[index].chasms[0].route
  follow(edit game, route[..route.size / 2])
  for gesture in gestures {
    play_soundly(edit game, gesture.input(), 160 + 3 * Int(gesture.extra_time))
  }
}

// Generated gestures are often idle, or lose at once. These keep clamping and leading, so the chain
// falls and recovers again and again.
test "through minutes of falls and recoveries, the chain stays in one piece and out of the walls" {
  set_time_limit(2m)
  hall = halls[each(0..7)]
  var rng = random.new(each(0..4)), game = Game(hall)
  follow(edit game, hall.chasms[0].route[..rng.below(hall.chasms[0].route.size)])
  for _ in 0..12 {
    target = xy(500.0 + 800.0 * rng.float(), 760.0 * rng.float())
    play_soundly(edit game, Input { target, is_clamping: true }, 200 + rng.below(1200))
  }
}

const long_halls = halls[7..]

test "the long halls have three, four and five chasms, and no two in a new design are alike" {
  expect long_halls.map(hall => hall.chasms.size) == [3, 4, 5]
  shapes = halls[8..].flat_map(hall => hall.chasms.map(chasm => chasm.far_edge - chasm.near_edge))
  expect shapes.all(shape => shapes.count(other => other == shape) == 1)
  briefs = halls.flat_map(hall => hall.chasms.map(chasm => chasm.brief))
  expect Set.of(briefs).size == briefs.size
}

test "every bank between chasms is level, and has room for the chain and a clear way for the cart" {
  hall = long_halls[each(0..3)]
  for i, depot in hall.depots {
    (start, end) = (hall.chasms[i].far_edge, hall.chasms[i + 1].near_edge)
    expect start.y == end.y and end.x - start.x > F64(robot_count) * link_length
    expect start.x + 130.0 < depot.x < end.x - 130.0
    for x in 0..(end.x - start.x).to_int_clamped() {
      expect clearance(hall.solids(), start + xy(F64(x), -40.0)) >= 40.0
    }

    chain = hall.arriving_chain(bank: i + 1)
    expect Body(chain).is_holding()
    for at in chain.places() {
      expect start.x < at.x < end.x and clearance(chain.solids, at) > least_room
    }
  }
}

// Leads the head along the bank to where a checkpoint would put it.
fn walk_to_chasm(edit game: Game) {
  target = game.chasm().near_edge + xy(-95.0, -radius)
  for _ in 0..8 * ticks_per_second { game.tick(Input { target, is_clamping: true }) }
}

// Draws the route that the page shows in one sweep.
fn sweep_over(edit game: Game) {
  var stroke = drawn([game.body.chain.head()] + game.chasm().route)
  pull(edit game, edit stroke, ticks: 5 * ticks_per_second)
}

fn cross_next(edit game: Game, is_swept: Bool = true) {
  crossings = game.cart.crossings()
  if is_swept { sweep_over(edit game) } else { follow(edit game, copy game.chasm().route) }
  game = waited_out(game)
  expect game.cart.crossings() == crossings + 1
  if game.cart.stage is :across(_) { return leave(edit game) }
  walk_to_chasm(edit game)
  expect game.checkpoint == crossings + 1
}

test "every long hall is won by its routes, from the start and from each checkpoint" {
  set_time_limit(3m)
  hall = long_halls[each(0..3)]
  var game = at_checkpoint(hall, each(0..hall.chasms.size))

  // Clamps skip one tick in three, so it matters which tick a sweep starts on.
  (is_swept, idle_ticks) = each((false, 0), (true, 9), (true, 10), (true, 11))
  for _ in 0..idle_ticks { game.tick(Input {}) }
  while game.outcome == :playing { cross_next(edit game, is_swept: is_swept) }
  expect game.marks().all() == [true, true, false]
}

test "every hall is won with each crossing skipped, for the marks and the strain that waiting gets" {
  set_time_limit(3m)
  var waited = Game(halls[each(0..10)])
  var game = copy waited
  while waited.outcome == :playing { cross_next(edit waited, is_swept: false) }
  for crossings, chasm in waited.hall.chasms {
    follow(edit game, chasm.route)
    for _ in 0..ticks_per_second { game.tick(Input { is_clamping: true }) }
    for _ in 0..3 { game.skip_crossing() }
    expect game.cart.crossings() == crossings + 1
    if game.cart.stage is :across(_) { leave(edit game) } else { walk_to_chasm(edit game) }
  }

  expect is_clean_win(game) and game.marks() == waited.marks()
  expect game.peak_strain == waited.peak_strain and game.cart.weight == waited.cart.weight
}

test "all three marks can be earned at once in every long hall" {
  (index, bank) = each((7, 1), (8, 2), (9, 3))
  way = way_to_cell(index)
  var game = Game(halls[index])
  for _ in 0..bank { cross_next(edit game) }
  back_to(edit game, way[0].x - 30.0)
  follow(edit game, way)
  back_to(edit game, way[0].x - 40.0)
  walk_to_chasm(edit game)
  while game.outcome == :playing { cross_next(edit game) }
  expect game.marks().all() == [true, true, true]
}

// Each stretch of play takes the way that the page shows, goes back, or leads the head at random.
// Returns how many times it went back to a lamp after a joint had given way.
fn wander(hall: Hall, seed: Int) -> Int {
  var rng = random.new(seed), game = Game(hall), breaks = 0, lamps = 0, returns = 0
  for _ in 0..14 {
    if game.outcome != :playing or rng.below(4) == 0 {
      game = game.gone_back()
      if lamps == 0 { breaks = 0 }
      returns += Int(breaks > 0)
      expect game.cart.chasm == lamps and game.body.chain.head().x < game.chasm().near_edge.x
    }

    is_wild = rng.below(3) == 0
    near = game.chasm().near_edge
    var stroke = drawn([near + xy(-95.0, -radius)] + game.chasm().route)
    if is_wild {
      stroke = Stroke(near + xy(1400.0 * rng.float() - 900.0, 500.0 * rng.float() - 300.0))
    }

    is_clamping = not is_wild or rng.below(2) == 0
    for _ in 0..if is_wild { rng.below(900) } else { 2000 } {
      (was_whole, chasm) = (game.body.broken_joint() is none, game.cart.chasm)
      if game.outcome == :won { break }
      pull(edit game, edit stroke, is_clamping: is_clamping)
      breaks += Int(was_whole and game.body.broken_joint() is not none)
      lamps = game.checkpoint
      expect lamps == 0 or game.collapses == breaks
      cargo = game.body.cargo else continue
      crates = hall.depots.filter(depot => depot.x < game.chasm().near_edge.x)
      expect cargo.weight == hall.cart_weight + crates.sum(depot => Int(depot.crate_weight))
      expect game.cart.chasm == chasm and lamps == chasm
    }
  }

  returns
}

test "however a long hall is played, the cart takes the chasms in order and no joint is forgiven" {
  set_time_limit(3m)
  hall = long_halls[each(0..3)]
  expect List.filled_by(8, seed => wander(hall, seed)).sum() > 5
}

test "at each chasm of a long hall, falls leave the chain in one piece and out of the walls" {
  set_time_limit(3m)
  hall = long_halls[each(0..3)]
  var game = at_checkpoint(hall, each(0..hall.chasms.size)), rng = random.new(each(0..3))
  Chasm { near_edge, route, .. } = copy game.chasm()
  follow(edit game, route[..rng.below(route.size)])
  for _ in 0..10 {
    target = xy(near_edge.x - 200.0 + 800.0 * rng.float(), 760.0 * rng.float())
    play_soundly(edit game, Input { target, is_clamping: true }, 200 + rng.below(1200))
  }
}

fn can_move(body: Body) -> Bool {
  ways = List.filled_by(8, i => xy(90.0, 0.0).rotated(F64(45 * i).to_radians()))
  ways.any(way => body.led_toward(body.chain.head() + way) is not none)
}

// Leads the head in loops, mostly with the clamps off, which often catch it as it falls. A lost
// attempt is watched for a while too. Returns how many falls the chain recovered from.
fn tumble(hall: Hall, seed: Int) -> Int {
  var rng = random.new(seed), recoveries = 0
  var game = at_checkpoint(hall, rng.below(hall.chasms.size))
  for _ in 0..24 {
    target = game.body.chain.head() + xy(400.0 * rng.float() - 200.0, 400.0 * rng.float() - 270.0)
    var is_clamping = rng.below(5) == 0
    for _ in 0..100 + rng.below(500) {
      was_falling = not game.body.is_holding()
      if was_falling and rng.below(150) == 0 { is_clamping = true }
      game.tick(Input { target, is_clamping })
      places = game.body.chain.places()
      for i in 1..robot_count { expect 12.0 <= places[i].distance_to(places[i - 1]) <= 40.0 }
      if was_falling and game.body.motion is :holding(trail) {
        expect can_be_crawled(trail) and can_move(game.body)
        recoveries += 1
      }
    }

    if game.outcome != :playing { game = game.gone_back() }
  }

  recoveries
}

test "in every hall, through any number of tips and breaks, the chain stays spaced and can move" {
  set_time_limit(4m)
  index = each(0..10)
  expect List.filled_by(4, i => tumble(halls[index], 10 * i + index)).sum() > 30
}
