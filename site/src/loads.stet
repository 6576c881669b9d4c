// What each joint has to bear. Everything here is a whole number, so that the claims are exact.
//
// Joint j joins robots j and j + 1, counting from 0 at the head. A robot that stands or is clamped
// passes its weight to the factory, and the joints carry the robots that are in the air.
import ./chain { Footing }

// A robot as the joints feel it. Its weight is in kilograms, and includes its share of the cart.
pub data Mass { x: Int, y: Int, weight: Size, footing: Footing, is_hanging: Bool = false }

// A weight pulls on a joint even if it hangs straight down, as hard as it would from this far out.
const pull = 4

// The robots from one footing to the next, or to a loose end of the chain. Both ends are included.
pub data Stretch { first: Size, last: Size }

// `weight` is all that the joint supports, and `total` also counts how far out each part of it is.
pub data Load { weight: Int, total: Int }

// A joint supports a robot if there's nothing but air from the joint out to that robot, and there's
// a footing somewhere on the joint's other side.
spec fn supports(masses: [Mass], joint: Int, robot: Int) -> Bool {
  if robot <= joint {
    are_in_air(masses, robot, joint + 1) and not are_in_air(masses, joint + 1, masses.size)
  } else {
    are_in_air(masses, joint + 1, robot + 1) and not are_in_air(masses, 0, joint + 1)
  }
}

spec fn are_in_air(masses: [Mass], from: Int, to: Int) -> Bool {
  every i, mass in masses {
    if from <= i < to { mass.footing == :air }
  }
}

pub fn stretch_around(masses: [Mass], joint: Size) -> Stretch {
  require joint + 1 < masses.size
  claim result.first <= joint < result.last < masses.size
  claim are_in_air(masses, result.first + 1, result.last)
  claim result.first == 0 or masses[result.first].footing != :air
  claim result.last == masses.size - 1 or masses[result.last].footing != :air

  var first = joint, last = joint + 1
  while first > 0 and masses[first].footing == :air { first -= 1 }
  while last < masses.size - 1 and masses[last].footing == :air { last += 1 }
  Stretch { first, last }
}

// The robots that a joint supports, from one index up to but not including the other.
fn supported_by(masses: [Mass], joint: Size) -> (Size, Size) {
  require joint + 1 < masses.size
  claim result.0 <= result.1 <= masses.size
  claim every robot in 0..masses.size {
    (result.0 <= robot < result.1) == supports(masses, joint, robot)
  }

  Stretch { first, last } = stretch_around(masses, joint)
  match (masses[first].footing, masses[last].footing) {
    (:air, :air) => (0, 0)
    (:air, _) => (0, joint + 1)
    (_, :air) => (joint + 1, masses.size)
    else => (first + 1, last)
  }
}

// On a beam that rests at `start` and `end`, a weight at one of `near` and `far` bends the other
// by the textbook's a * b / width. This allows for rounding, and leaves out a span that doubles
// back.
spec fn is_beam_arm(arm: Int, start: Int, near: Int, far: Int, end: Int) -> Bool {
  runs_one_way = start <= near <= far <= end or start >= near >= far >= end
  width = (end - start).abs()
  not runs_one_way or (arm * width - (near - start).abs() * (end - far).abs()).abs() * 2 <= width
}

// How far out a robot's weight acts on a joint.
fn leverage(masses: [Mass], stretch: Stretch, joint: Size, robot: Int) -> Int {
  require stretch.first <= joint < stretch.last < masses.size, 0 <= robot < masses.size

  spec start = masses[stretch.first]
  spec end = masses[stretch.last]
  spec middle = (masses[joint].x + masses[joint + 1].x) / 2
  claim if start.footing == :air or end.footing == :air {
    result == masses[robot].x - middle
  } else if robot <= joint {
    result >= 0 and is_beam_arm(result, start.x, masses[robot].x, middle, end.x)
  } else {
    result >= 0 and is_beam_arm(result, start.x, middle, masses[robot].x, end.x)
  }

  (first, last) = (masses[stretch.first], masses[stretch.last])
  x = masses[robot].x
  joint_x = (masses[joint].x + masses[joint + 1].x) / 2

  // An overhang is a lever, so a robot that leans back offsets one that leans out.
  if first.footing == :air or last.footing == :air { return x - joint_x }

  // A span is a beam. The footing across the joint takes a share of the weight, which is larger the
  // nearer the robot is to it, and pushes back up with that much.
  (own, across) = if robot <= joint { (first.x, last.x) } else { (last.x, first.x) }
  width = max((x - own).abs() + (x - across).abs(), 1)
  ((x - own).abs() * (joint_x - across).abs() + width / 2) / width
}

spec fn weight_on(masses: [Mass], joint: Int, robots: Size) -> Int {
  require robots <= masses.size

  range_list(0, robots).sum(i => if supports(masses, joint, i) { masses[i].weight } else { 0 })
}

spec fn bending_of(masses: [Mass], joint: Size, robots: Size) -> Int {
  require joint + 1 < masses.size, robots <= masses.size

  range_list(0, robots).sum(i => {
    arm = leverage(masses, stretch_around(masses, joint), joint, i)
    if supports(masses, joint, i) { masses[i].weight * arm } else { 0 }
  })
}

pub fn load_on(masses: [Mass], joint: Size) -> Load {
  require joint + 1 < masses.size

  // A joint's load includes everything that it supports, and nothing else.
  claim result.weight == weight_on(masses, joint, masses.size)
  claim result.total == result.weight * pull + bending_of(masses, joint, masses.size).abs()

  // However the chain is bent, nothing is carried for free.
  claim every i, mass in masses {
    if supports(masses, joint, i) { result.total >= mass.weight }
  }

  stretch = stretch_around(masses, joint)
  (from, to) = supported_by(masses, joint)
  var weight = 0, bending = 0
  for robot, mass in masses {
    invariant weight == weight_on(masses, joint, robot)
    invariant bending == bending_of(masses, joint, robot)

    if from <= robot < to {
      weight += mass.weight
      bending += mass.weight * leverage(masses, stretch, joint, robot)
    }
  }

  Load { weight, total: weight * pull + bending.abs() }
}

pub proof fn same_stretch(a: [Mass], b: [Mass], joint: Size) {
  require joint + 1 < a.size, b.size == a.size
  require every i, mass in a { (b[i].footing == :air) == (mass.footing == :air) }
  claim stretch_around(a, joint) == stretch_around(b, joint)
}

// A load doesn't depend on how high the robots are, or on whether their footings are clamped.
pub proof fn same_load(a: [Mass], b: [Mass], joint: Size) {
  require joint + 1 < a.size, b.size == a.size
  require every i, mass in a {
    b[i].x == mass.x
      and b[i].weight == mass.weight
      and (b[i].footing == :air) == (mass.footing == :air)
  }

  claim load_on(a, joint) == load_on(b, joint)

  same_stretch(a, b, joint)
  prove every from in 0..=a.size {
    every to in 0..=a.size { are_in_air(a, from, to) == are_in_air(b, from, to) }
  }

  prove every i in 0..a.size { supports(a, joint, i) == supports(b, joint, i) }
  spec stretch = stretch_around(a, joint)
  prove every i in 0..a.size {
    leverage(a, stretch, joint, i) == leverage(b, stretch, joint, i)
  }

  prove weight_on(a, joint, a.size) == weight_on(b, joint, a.size)
  prove bending_of(a, joint, a.size) == bending_of(b, joint, a.size)
}
