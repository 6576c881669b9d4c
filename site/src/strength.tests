import ./chain { Footing }
import ./vector { xy }

// `count` robots that leave a footing at an upward angle, and curve evenly to the opposite angle.
fn reaching(count: Int, degrees: F64, root: Footing = :standing) -> List<Mass> {
  var masses: List<Mass> = [Mass { x: 0, y: 0, weight: 10, footing: root }]
  var at = xy(0.0, 0.0)
  for i in 0..count {
    slope = degrees * (F64(2 * i + 1) / F64(count) - 1.0)
    at = at + xy(30.0, 0.0).rotated(slope.to_radians())
    (x, y) = (at.x.round().to_int_clamped(), at.y.round().to_int_clamped())
    masses.push(Mass { x, y, weight: 10, footing: :air })
  }

  masses.reversed()
}

fn farthest_reach(degrees: F64, root: Footing = :standing) -> Int {
  shapes = List.filled_by(18, i => reaching(i + 1, degrees, root: root))
  sound = shapes.filter(masses => first_to_give(survey(masses)) is none)
  sound.map(masses => masses[0].x).max() else 0
}

test "a clamp reaches farther than a straight line, and an arch farther still" {
  expect farthest_reach(0.0) == 150
  expect farthest_reach(0.0, root: :clamped) == 180
  expect farthest_reach(60.0) > 270
  expect farthest_reach(60.0, root: :clamped) > 310
}

test "a loose tail bears half as much again as a loose head" {
  expect survey(reaching(5, 0.0).reversed())[0].limit == 7800
}

test "a sag is no stronger than a straight line" {
  expect survey(reaching(8, -60.0))[0].limit == plain_limit
}

test "an arch is as strong whichever way it points" (count: u8, degrees: u8) {
  masses = reaching(1 + Int(count) % 18, F64(degrees % 80))
  expect survey(masses) == survey(masses.map(mass => Mass { ..mass, x: -mass.x }))
}

test "a span that rises 40 and is clamped at both ends is 3.4 * 1.5 times as strong" {
  masses = [
    Mass { x: 0, y: 0, weight: 10, footing: :clamped },
    Mass { x: 30, y: -40, weight: 10, footing: :air },
    Mass { x: 60, y: 0, weight: 10, footing: :clamped },
  ]
  expect survey(masses).map(joint => joint.limit) == [26520, 26520]
}

// Robots at these places, of which any at height 0 are clamped to the floor.
fn on_steel_floor(places: [(Int, Int)]) -> List<Mass> {
  places.map(((x, y)) => Mass { x, y, weight: 10, footing: if y == 0 { :clamped } else { :air } })
}

fn hanging(mass: Mass) -> Mass { Mass { ..mass, footing: :clamped, is_hanging: true } }

test "a clamp at the crown of an arch takes load off it, and leaves it its unclamped limit" {
  var masses = on_steel_floor([(0, 0), (25, -20), (50, -30), (75, -20), (100, 0)])

  // The whole arch rises 30, and each half only 4. The leverages are 16, 19 and 9, and then 7.
  expect survey(masses)[1] == Joint { load: 560, limit: 5200 * 280 * 150 / 10000 }
  masses[2] = hanging(masses[2])
  expect survey(masses)[1] == Joint { load: 110, limit: 5200 * 280 / 100 }

  // If the crown could stand there, it would split the arch with the clamps off too.
  masses[2].is_hanging = false
  expect survey(masses)[1] == Joint { load: 110, limit: 5200 * 124 * 150 / 10000 }
}

test "a clamp in midair keeps its own bracing where that's higher" {
  var masses = reaching(8, 0.0)
  masses[4] = hanging(masses[4])
  expect survey(masses).all(joint => joint.limit == 6500)
}

test "a clamp in midair doesn't break a straight reach from the top of an arch" {
  // Eight robots rise from the floor, and seven more reach straight out from the top.
  var masses = on_steel_floor(List.filled_by(16, i => {
    if i < 7 { (30 * (7 - i), -240) } else { (0, 30 * (i - 15)) }
  }))

  expect first_to_give(survey(masses)) is none
  masses[7] = hanging(masses[7])
  expect first_to_give(survey(masses)) is none
}

// README.md tells of this.
test "a clamp can overload a looped chain, by turning a lever that was balanced into a span" {
  hook: List<(Int, Int)> = [(-15, 86), (-22, 57), (-3, 34), (15, 10), (34, -13), (53, -36)]
  crest = [(72, -60), (91, -83), (109, -107), (102, -135), (73, -146), (49, -129)]
  stem = [(47, -99), (46, -69), (45, -39), (23, -20), (0, 0)]
  var masses = on_steel_floor(hook + crest + stem).map(unclamped)
  expect survey(masses).map(joint => joint.percent()).max() == 75
  masses[1] = hanging(masses[1])
  expect survey(masses).map(joint => joint.percent()).max() == 103
}

test "the joint that gives way is the furthest over its limit, and not the one with most load" {
  joints = [
    Joint { load: 900, limit: 800 },
    Joint { load: 300, limit: 200 },
    Joint { load: 100, limit: 200 },
  ]
  expect first_to_give(joints) == 1
}

test "a joint holds at exactly its limit" {
  expect first_to_give([Joint { load: 200, limit: 200 }]) is none
  expect Joint { load: 2001, limit: 2000 }.percent() == 101
}

test "a chain tips once its center is past its last foot, unless it's clamped" {
  var masses = reaching(4, 0.0)
  masses[3].footing = :standing
  expect not is_balanced(masses)
  masses[2].footing = :standing
  expect is_balanced(masses)
  expect is_balanced(reaching(4, 0.0, root: :clamped))
  expect not is_balanced(reaching(4, 0.0, root: :air))
}
