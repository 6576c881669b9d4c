// The factory's own halls: that they're well made, and that each can be won as it's meant to be.
import ./body { Body }
import ./chain { Chain, Footing, link_length, reach, robot_count }
import ./game { Game, Input, at_checkpoint, ticks_per_second }
import ./helpers/playing { waited_out }
import ./helpers/routes {
  cross_next, follow, is_clean_win, leave, long_halls, played, walk_to_chasm,
}
import ./steering { least_room }
import ./terrain { clearance }

// The claim about the distance to a solid only covers those that are like this.
test "every solid is the right way round, and of a modest size" {
  for solid in halls.flat_map(hall => hall.solids()) {
    expect -1e4 < solid.left < solid.right < 1e4 and -1e4 < solid.top < solid.bottom < 1e4
  }
}

fn footing_in(hall: Hall, at: Vector) -> Footing {
  Chain(hall.solids(), List.filled(robot_count, at)).robots[0].footing
}

test "a robot can't stand on the sheer wall of the Broken Stair" {
  expect footing_in(halls[4], xy(945.0, 478.5)) == :air
}

// Footing is judged one solid at a time, so a hall mustn't bury a ledge in the face of a wall.
test "in every hall, a robot only stands on a surface that's open to the air" {
  hall = halls[each(0..10)]
  solids = hall.solids()
  corners = solids.flat_map(solid => [xy(solid.left, solid.top), xy(solid.right, solid.top)])

  // The near bank's other corner is behind the entrance wall, where no robot can go.
  for corner in corners.filter(corner => corner.x > -400.0) {
    for degrees in -90..=90 {
      at = corner + xy(0.0, -18.9).rotated(F64(degrees).to_radians())
      if clearance(solids, at) < least_room or footing_in(hall, at) == :air { continue }
      floors = solids.map(solid => solid.contact(at)).filter(floor => floor.distance <= reach)
      expect floors.any(floor => clearance(solids, floor.point - xy(0.0, 1.0)) > 0.5)
    }
  }
}

test "the long halls have three, four and five chasms" {
  expect long_halls.map(hall => hall.chasms.size) == [3, 4, 5]
}

test "no two chasms of the last two halls are the same shape, and no two anywhere share a brief" {
  shapes = halls[8..].flat_map(hall => hall.chasms.map(chasm => chasm.far_edge - chasm.near_edge))
  expect shapes.all(shape => shapes.count(other => other == shape) == 1)
  briefs = halls.flat_map(hall => hall.chasms.map(chasm => chasm.brief))
  expect Set.of(briefs).size == briefs.size
}

test "every bank between chasms is level, and has room for the chain and a clear way for the cart" {
  hall = long_halls[each(0..3)]
  for i, depot in hall.depots {
    (start, end) = (hall.chasms[i].far_edge, hall.chasms[i + 1].near_edge)
    expect start.y == end.y and end.x - start.x > F64(robot_count) * link_length
    expect start.x + 130.0 < depot.x < end.x - 130.0
    for x in 0..(end.x - start.x).to_int_clamped() {
      expect clearance(hall.solids(), start + xy(F64(x), -40.0)) >= 40.0
    }

    chain = hall.arriving_chain(bank: i + 1)
    expect Body(chain).is_holding()
    for at in chain.places() {
      expect start.x < at.x < end.x and clearance(chain.solids, at) > least_room
    }
  }
}

test "every short hall is won by following its route" {
  hall = halls[each(0..7)]
  expect is_clean_win(played(hall, hall.chasms[0].route))
}

fn across(hall: Hall, rise: F64) -> List<Vector> {
  takeoff = hall.chasms[0].near_edge + xy(-25.0, -15.0)
  landing = hall.chasms[0].far_edge + xy(25.0, -15.0)
  arch(takeoff, landing, rise) + [landing + xy(65.0, 0.0)]
}

test "the first hall needs no clamps, and the second does" {
  expect is_clean_win(played(halls[0], halls[0].chasms[0].route, is_clamping: false))
  var game = Game(halls[1])
  follow(edit game, halls[1].chasms[0].route, is_clamping: false)
  expect game.collapses > 0
}

test "a straight line breaks in halls 3 to 7, even when it's clamped" {
  var game = Game(halls[each(2..7)])
  follow(edit game, across(game.hall, 0.0)[..10], is_clamping: each(false, true))
  expect game.collapses > 0
}

test "the Casting Floor is won by a low arch or a tall one" {
  expect is_clean_win(played(halls[2], across(halls[2], each(60.0, 120.0, 180.0))))
}

// A way to each hall's cell. Those beyond the chasm are fetched after the cart has crossed.
fn way_to_cell(index: Int) -> List<Vector> {
  match index {
    0 => [xy(1130.0, 505.0), xy(1190.0, 360.0)]
    1 => [xy(1170.0, 505.0), xy(1215.0, 390.0), xy(1215.0, 120.0)]
    2 => arch(xy(685.0, 505.0), xy(1005.0, 505.0), 185.0)[..7]
    3 => halls[3].chasms[0].route[..7] + [xy(840.0, 570.0), xy(843.0, 715.0)]
    4 => arch(xy(700.0, 565.0), xy(945.0, 620.0), 75.0) + [xy(945.0, 700.0)]
    5 => halls[5].chasms[0].route[..11] + [xy(950.0, 420.0), xy(940.0, 330.0), xy(920.0, 175.0)]
    6 => [xy(700.0, 490.0), xy(700.0, 330.0), xy(740.0, 279.0), xy(915.0, 279.0)]
    7 => leap(xy(1750.0, 505.0), xy(2120.0, 505.0), 180.0)[..9]
    8 => halls[8].chasms[2].route[..9] + [xy(2942.0, 540.0), xy(2945.0, 705.0)]
    else => [xy(3700.0, 455.0), xy(3745.0, 340.0), xy(3745.0, 110.0)]
  }
}

fn back_to(edit game: Game, x: F64) {
  for _ in 0..60 * ticks_per_second {
    if game.body.chain.head().x <= x { return }
    game.tick(Input { target: game.body.chain.robots[3].at, is_clamping: true })
  }
}

test "all three marks can be earned at once in every short hall" {
  index = each(0..7)
  var game = Game(halls[index])
  is_cell_first = index >= 2
  if is_cell_first {
    follow(edit game, way_to_cell(index))
    back_to(edit game, 650.0)
  }

  follow(edit game, game.chasm().route)
  game = waited_out(game)
  if not is_cell_first {
    follow(edit game, way_to_cell(index))
    for _ in 0..4 * ticks_per_second {
      if game.body.chain.head().y > 500.0 { break }
      game.tick(Input { target: game.body.chain.robots[3].at, is_clamping: true })
    }
  }

  leave(edit game)
  expect game.marks().all() == [true, true, true]
}

test "no short hall's cell is on its plain route" {
  hall = halls[each(0..7)]
  expect played(hall, hall.chasms[0].route).marks().all() == [true, true, false]
}

test "every long hall is won by its routes, from the start and from each checkpoint" {
  set_time_limit(3m)
  hall = long_halls[each(0..3)]
  var game = at_checkpoint(hall, each(0..hall.chasms.size))

  // Clamps skip one tick in three, so it matters which tick a sweep starts on.
  (is_swept, idle_ticks) = each((false, 0), (true, 9), (true, 10), (true, 11))
  for _ in 0..idle_ticks { game.tick(Input {}) }
  while game.outcome == :playing { cross_next(edit game, is_swept: is_swept) }
  expect game.marks().all() == [true, true, false]
}

test "all three marks can be earned at once in every long hall" {
  (index, bank) = each((7, 1), (8, 2), (9, 3))
  way = way_to_cell(index)
  var game = Game(halls[index])
  for _ in 0..bank { cross_next(edit game) }
  back_to(edit game, way[0].x - 30.0)
  follow(edit game, way)
  back_to(edit game, way[0].x - 40.0)
  walk_to_chasm(edit game)
  while game.outcome == :playing { cross_next(edit game) }
  expect game.marks().all() == [true, true, true]
}
