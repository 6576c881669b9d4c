// However the chain crawls and falls, its robots keep their distance from each other and the walls.
import random
import test_tabs { css, wait }
import ./body { Body }
import ./chain { link_length, radius, robot_count }
import ./factory { halls }
import ./game { Game, Input, at_checkpoint }
import ./hall { Chasm, Hall }
import ./helpers/page { head_of, lead, open_hall, point_at, robots_of }
import ./helpers/routes { follow, long_halls }
import ./terrain { clearance }
import ./trail { can_be_crawled }
import ./vector { xy }

// Plays one input for a while, and checks the chain after every tick until the attempt is over.
fn play_soundly(edit game: Game, input: Input, ticks: Int) {
  for _ in 0..ticks {
    before = game.body.chain.places()
    game.tick(input)
    if game.outcome != :playing { return }
    places = game.body.chain.places()
    expect places.all(at => clearance(game.body.chain.solids, at) > radius - 1.0)
    for i in 1..places.size { expect 12.0 < places[i].distance_to(places[i - 1]) < 40.0 }

    // No robot jumps as far as its neighbor's place, so none can change places with another.
    for i, at in places { expect at.distance_to(before[i]) < link_length }
  }
}

test "a minute of falling and crawling over one corner doesn't wear the chain into it" {
  var game = Game(halls[2])
  play_soundly(edit game, Input { target: xy(1100.0, 505.0), is_clamping: true }, 7200)
  expect game.collapses > 3 and game.outcome == :playing
}

// Up to nine seconds of play: the pointer is held at a place around the chasm, or isn't held at
// all.
data Gesture { x: u8, y: u8, is_leading: Bool, is_clamping: Bool, extra_time: u8 }

fn Gesture.input(self) -> Input {
  place = xy(1100.0 - F64(@x) * 2.5, 250.0 + F64(@y) * 2.0)
  Input { target: if @is_leading { place } else { none }, is_clamping: @is_clamping }
}

type HallIndex = Int where 0 <= it < 7

test "however a short hall is played, the chain stays in one piece and out of the walls" (
  index: HallIndex,
  gestures: [Gesture; 5],
) {
  set_time_limit(2m)
  var game = Game(halls[index])
  route = halls[index].chasms[0].route
  follow(edit game, route[..route.size / 2])
  for gesture in gestures {
    play_soundly(edit game, gesture.input(), 160 + 3 * Int(gesture.extra_time))
  }
}

// Generated gestures are often idle, or lose at once. These keep clamping and leading, so the chain
// falls and recovers again and again.
test "through many falls in a short hall, the chain stays in one piece and out of the walls" {
  set_time_limit(2m)
  hall = halls[each(0..7)]
  var rng = random.new(each(0..4)), game = Game(hall)
  follow(edit game, hall.chasms[0].route[..rng.below(hall.chasms[0].route.size)])
  for _ in 0..12 {
    target = xy(500.0 + 800.0 * rng.float(), 760.0 * rng.float())
    play_soundly(edit game, Input { target, is_clamping: true }, 200 + rng.below(1200))
  }
}

test "at each chasm of a long hall, falls leave the chain in one piece and out of the walls" {
  set_time_limit(3m)
  hall = long_halls[each(0..3)]
  var game = at_checkpoint(hall, each(0..hall.chasms.size)), rng = random.new(each(0..3))
  Chasm { near_edge, route, .. } = copy game.chasm()
  follow(edit game, route[..rng.below(route.size)])
  for _ in 0..10 {
    target = xy(near_edge.x - 200.0 + 800.0 * rng.float(), 760.0 * rng.float())
    play_soundly(edit game, Input { target, is_clamping: true }, 200 + rng.below(1200))
  }
}

fn can_move(body: Body) -> Bool {
  ways = List.filled_by(8, i => xy(90.0, 0.0).rotated(F64(45 * i).to_radians()))
  ways.any(way => body.led_toward(body.chain.head() + way) is not none)
}

// Leads the head in loops, mostly with the clamps off, which often catch it as it falls. A lost
// attempt is watched for a while too. Returns how many falls the chain recovered from.
fn tumble(hall: Hall, seed: Int) -> Int {
  var rng = random.new(seed), recoveries = 0
  var game = at_checkpoint(hall, rng.below(hall.chasms.size))
  for _ in 0..24 {
    target = game.body.chain.head() + xy(400.0 * rng.float() - 200.0, 400.0 * rng.float() - 270.0)
    var is_clamping = rng.below(5) == 0
    for _ in 0..100 + rng.below(500) {
      was_falling = not game.body.is_holding()
      if was_falling and rng.below(150) == 0 { is_clamping = true }
      game.tick(Input { target, is_clamping })
      places = game.body.chain.places()
      for i in 1..robot_count { expect 12.0 <= places[i].distance_to(places[i - 1]) <= 40.0 }
      if was_falling and game.body.motion is :holding(trail) {
        expect can_be_crawled(trail) and can_move(game.body)
        recoveries += 1
      }
    }

    if game.outcome != :playing { game = game.gone_back() }
  }

  recoveries
}

test "in every hall, through any number of tips and breaks, the chain stays spaced and can move" {
  set_time_limit(4m)
  index = each(0..10)
  expect List.filled_by(4, i => tumble(halls[index], 10 * i + index)).sum() > 30
}

test "on the page, a few tips leave the robots 12 to 40 apart, and able to move" with test_tabs {
  set_time_limit(3m)
  tab = open_hall("Casting Floor")
  moves = [
    (560.0, 160.0, 4),
    (450.0, 250.0, 2),
    (1100.0, 400.0, 6),
    (1130.0, 250.0, 4),
    (490.0, 540.0, 7),
    (670.0, 100.0, 5),
    (740.0, 460.0, 2),
  ]

  for i, (x, y, seconds) in moves {
    if i == 6 { tab.key_down("space") }
    point_at(tab, x, y)
    tab.pointer_down()
    for _ in 0..10 * seconds {
      wait(100ms)
      places = robots_of(tab)
      for robot in 1..20 {
        expect 12.0 <= places[robot].distance_to(places[robot - 1]) <= 40.0
      }
    }

    tab.pointer_up()
  }

  wait(3s)
  places = robots_of(tab)
  lead(tab, places[0].x + 100.0, 505.0, 1s)
  expect head_of(tab).distance_to(places[0]) > 30.0 and tab.count(css(".verdict")) == 0
}
