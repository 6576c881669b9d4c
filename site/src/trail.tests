import ./chain { radius }
import ./spacing { tightest_link }
import ./terrain { clearance }

// A floor at 500, a steel wall at 1000, and a block in the air.
const room: List<Solid> = [
  Solid { material: :concrete, left: -900.0, top: 500.0, right: 2000.0, bottom: 900.0 },
  Solid { material: :steel, left: 1000.0, top: 0.0, right: 1100.0, bottom: 500.0 },
  Solid { material: :concrete, left: 700.0, top: 300.0, right: 800.0, bottom: 340.0 },
]

fn lying() -> Trail {
  Trail.through(room, List.filled_by(robot_count, i => xy(600.0 - link_length * F64(i), 485.0)))
}

fn lead(edit trail: Trail, target: Vector) {
  for _ in 0..600 { trail = trail.led_toward(room, target) else return }
  panic("the chain never came to rest")
}

test "the head goes to the target, and the body follows its path" {
  var trail = lying()
  lead(edit trail, xy(650.0, 200.0))
  expect trail.places()[0].distance_to(xy(650.0, 200.0)) < 12.0
  expect trail.places()[19].y.is_near(485.0, 0.001) and trail.places()[19].x > 300.0
}

test "a target that's a little above or below the floor keeps the chain on it" {
  var trail = lying()
  lead(edit trail, xy(900.0, each(462.0, 485.0, 530.0)))
  expect trail.places().all(at => at.y.is_near(485.0, 1.0))
  expect trail.places()[0].x > 850.0
}

test "a target behind the head backs the chain along its own path" {
  var trail = lying()
  lead(edit trail, xy(650.0, 380.0))
  lead(edit trail, xy(500.0, 490.0))
  expect trail.places().all(at => at.y.is_near(485.0, 1.0))
  expect trail.places()[0].x.is_near(524.0, 3.0)
}

test "the head climbs along a steel wall that it runs into" {
  var trail = lying()
  lead(edit trail, xy(1010.0, 485.0))
  lead(edit trail, xy(975.0, 200.0))
  expect trail.places()[..6].all(at => at.x.is_near(985.0, 2.0))
}

test "wherever it's led, the chain stays linked and out of the walls" (targets: [(u8, u8)]) {
  var trail = lying()
  for (x, y) in targets[..min(targets.size, 4)] {
    lead(edit trail, xy(450.0 + F64(x) * 2.5, 100.0 + F64(y) * 2.0))
    places = trail.places()
    expect places.all(at => clearance(room, at) > radius - 1.0)
    for i in 0..joint_count {
      expect tightest_link <= places[i].distance_to(places[i + 1]) <= link_length + 0.001
    }
  }
}

test "the chain comes to rest at a target that's behind it and under the floor" {
  var trail = lying()
  lead(edit trail, xy(450.0, 530.0))
  expect trail.places()[0].x.is_near(474.0, 3.0)
}

test "the chain doesn't shiver between going on and backing up" {
  var trail = lying()
  lead(edit trail, xy(755.0, 400.0))
  lead(edit trail, xy(740.0, 326.0))
  expect trail.led_toward(room, xy(740.0, 326.0)) is none
}

test "a trail goes around a corner that two neighbors straddle" {
  // Ten robots hang beside the block, and the other ten lie along its top.
  places = List.filled_by(robot_count, i => {
    if i < 10 {
      xy(815.0, 306.0 + 30.0 * F64(9 - i))
    } else {
      xy(794.0 - 30.0 * F64(i - 10), 285.0)
    }
  })

  block = room[2..]
  trail = Trail.through(block, places)
  expect trail.places() == places
  expect trail.points.all(at => clearance(block, at) > radius - 1.0)
}

test "a chain that a fall has stretched around a corner can still crawl over it" {
  places = List.filled_by(robot_count, i => {
    if i < 10 {
      xy(815.0, 312.0 + 38.0 * F64(9 - i))
    } else {
      xy(788.0 - 38.0 * F64(i - 10), 285.0)
    }
  })

  block = room[2..]
  trail = Trail.through(block, places)
  expect trail.places() == places and can_be_crawled(trail)
  expect trail.points.all(at => clearance(block, at) > radius - 1.0)
}

test "a head that a fall has left close to its neighbor can still go on" {
  var places = lying().places()
  places[0].x -= 14.0
  var trail = Trail.through(room, places)
  lead(edit trail, xy(800.0, 485.0))
  expect trail.places()[0].x > 780.0
}
