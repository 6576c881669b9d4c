import random
import ./game { Input }
import ./helpers/playing { at_first_lamp, cross_gap, toward }
import ./helpers/scenes { long_hall }
import ./vector { xy }

// A phone's view, and any other screen's.
const widths = [672.0, 1600.0]

fn shows(camera: Camera, x: F64) -> Bool { camera.side_of(x) is none }

fn film(edit game: Game, edit camera: Camera, input: Input, ticks: Int) {
  for _ in 0..ticks {
    game.tick(input)
    camera.follow(game)
  }
}

test "a hall opens on its first chasm, and on the cart too if there's room" {
  (width, left, cart_side) = each((672.0, 439.0, some(Side.left)), (1600.0, 0.0, none))
  game = Game(long_hall)
  camera = Camera(game, width)
  expect camera.left == left and camera.side_of(game.cart.at.x) == cart_side
}

test "at each chasm the view settles on both edges, and is still until the cart is across" {
  var game = Game(long_hall), camera = Camera(game, widths[each(0..2)])
  for i, chasm in long_hall.chasms {
    while game.body.chain.head().x < chasm.near_edge.x - 100.0 {
      film(edit game, edit camera, toward(3190.0), 1)
    }

    film(edit game, edit camera, Input {}, 120)
    settled_at = camera.left
    expect shows(camera, chasm.near_edge.x) and shows(camera, chasm.far_edge.x)

    // The head backs out of the 100, and then goes well past them on the other side.
    for x in [chasm.near_edge.x - 170.0, chasm.far_edge.x + 190.0] {
      for _ in 0..300 {
        film(edit game, edit camera, toward(x), 1)
        expect camera.left == settled_at
      }
    }

    while game.cart.crossings() == i {
      expect camera.left == settled_at
      film(edit game, edit camera, Input {}, 1)
    }
  }
}

test "a settled view gives way to a head that's about to leave it, by either side" {
  var game = Game(long_hall), camera = Camera(game, 672.0)
  (target, room_behind) = each((300.0, 168.0), (1200.0, 622.0))
  film(edit game, edit camera, toward(target), 400)
  expect game.cart.crossings() == 0
  expect (game.body.chain.head().x - camera.left).is_near(room_behind, 0.01)
}

test "a chasm that's too wide for the view doesn't cost it the head" {
  var hall = long_hall
  hall.chasms[0].far_edge.x = 1450.0
  game = Game(hall)
  expect Camera(game, 672.0).left == 595.0
}

test "at a checkpoint the view is already settled" {
  var game = at_first_lamp(long_hall).gone_back(), camera = Camera(game, widths[each(0..2)])
  opened_at = camera.left
  film(edit game, edit camera, Input {}, 120)
  expect camera.left == opened_at and shows(camera, 1500.0) and shows(camera, 1650.0)
}

test "however it's played, the view moves smoothly, and keeps the head and the hall in it" {
  set_time_limit(2m)
  var rng = random.new(each(0..10)), game = Game(long_hall)
  for _ in 0..rng.below(3) { cross_gap(edit game) }
  var camera = Camera(game, widths[each(0..2)])
  for _ in 0..12 {
    target = xy(3200.0 * rng.float(), if rng.below(3) > 0 { 485.0 } else { 760.0 * rng.float() })
    for _ in 0..rng.below(600) {
      (left, head) = (camera.left, game.body.chain.head())
      film(edit game, edit camera, Input { target }, 1)
      if game.outcome != :playing { return }
      expect (camera.left - left).abs()
        <= max(5.0, game.body.chain.head().distance_to(head)) + 0.001
      expect 0.0 <= camera.left <= 3200.0 - camera.width
      expect shows(camera, game.body.chain.head().x.clamp(0.0, 3200.0))
    }
  }
}
