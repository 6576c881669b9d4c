import random
import ./helpers/scenes { ledge, overhanging }
import ./terrain { Solid }
import ./vector { xy }

test "five robots hold straight out, and a sixth breaks the joint at the edge" {
  expect Body(overhanging(5)).is_holding()
  expect Body(overhanging(6)).broken_joint() == 5
}

test "letting go of the clamps can be too much" {
  body = Body(overhanging(6, is_clamping: true))
  expect body.is_holding()
  expect body.with_clamps(false).broken_joint() == 5
}

test "cargo loads the joints that are between it and the footing" {
  // Three robots put 190, 680 and 1470 on the joints. The 40 kg is 15 and 45 out from the last two.
  body = Body(overhanging(3)).carrying(Cargo { weight: 40, place: 100 })
  expect body.joints[..4].map(joint => joint.load) == [190, 680 + 40 * 19, 1470 + 40 * 49, 0]
  expect Body(overhanging(3)).carrying(Cargo { weight: 60, place: 0 }).broken_joint() == 2
}

test "cargo between two robots rests more on the nearer" {
  masses = weigh(overhanging(0), Cargo { weight: 100, place: 225 })
  expect masses[1..5].map(mass => mass.weight) == [10, 85, 35, 10]
}

test "a chain that has dangled to rest can be backed up again" {
  var body = Body(overhanging(6))
  for _ in 0..400 { body = body.fallen_further() }
  expect body.is_holding() and body.chain.head().y > 600.0
  for _ in 0..300 { body = body.led_toward(xy(450.0, 485.0)) else body }
  expect body.chain.robots.all(robot => robot.footing == :standing)
}

test "a chain that drops flat onto the floor holds again, with no joint broken" {
  var body = Body(Chain(ledge, List.filled_by(robot_count, i => xy(-30.0 * F64(i), 440.0))))
  expect not body.is_holding()
  for _ in 0..60 {
    body = body.fallen_further()
    expect body.broken_joint() is none
  }

  expect body.is_holding()
}

// Leads the head about at random, taking no step that breaks a joint, until a step tips the chain.
fn tipped_on_open_floor(seed: Int) -> Body {
  floor = Solid { material: :concrete, left: -9e4, top: 500.0, right: 9e4, bottom: 2000.0 }
  var body = Body(Chain([floor], overhanging(0).places())), rng = random.new(seed)
  loop {
    target = body.chain.head() + xy(300.0 * rng.float() - 150.0, 300.0 * rng.float() - 200.0)
    for _ in 0..40 {
      next = body.led_toward(target) else break
      if next.broken_joint() is not none { break }
      if not next.is_holding() { return next }
      body = next
    }
  }
}

test "whatever its shape, a chain that tips on an open floor lands in that shape" {
  start = tipped_on_open_floor(each(0..40))
  var body = copy start
  while body.motion is :falling(fall) and fall.broken is none {
    expect not fall.is_overdue()
    body = body.fallen_further()
  }

  (before, after) = (start.chain.places(), body.chain.places())
  for i in 0..robot_count {
    for j in 0..i {
      expect after[i].distance_to(after[j]).is_near(before[i].distance_to(before[j]), 2.0)
    }
  }
}
