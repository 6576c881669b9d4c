// What each joint can bear, which one gives way when they can't, and whether the chain tips over.
import ./loads { Mass, Stretch, load_on, stretch_around }
import ./vector { xy }

// What a joint bears in a straight, unclamped stretch. That's five robots held straight out.
const plain_limit = 5200

// An arch adds 6% for each unit that it rises, and tops out at nearly six times the plain limit.
const percent_per_rise = 6
const tallest_useful_rise = 80

// Each end of a stretch that's clamped braces it by a further quarter.
const percent_per_clamp = 25

// A loose tail is being drawn in, and not pushed out, so it bears half as much again. Without this,
// an arch that the head could build might be one that the tail couldn't follow.
const percent_for_towing = 50

pub type Limit = Int where it >= 1

pub data Joint { load: Int, limit: Limit }

pub fn Joint.is_overloaded(self) -> Bool { @load > @limit }

// The load as a share of the limit. It's rounded up, so it's over 100 just when the joint is.
pub fn Joint.percent(self) -> Int {
  claim (result > 100) == (@load > @limit)

  (@load * 100).ceil_div(@limit)
}

// How many times stronger the joint is for its stretch's arch and clamps.
pub fn Joint.bracing(self) -> F64 { F64(@limit) / F64(plain_limit) }

// How far a stretch bows above the straight line between its ends.
fn rise_of(masses: [Mass], stretch: Stretch) -> F64 {
  (first, last) = (masses[stretch.first], masses[stretch.last])
  chord = xy(F64(last.x - first.x), F64(last.y - first.y)).with_length(1.0)
  rightward = if chord.x < 0.0 { chord * -1.0 } else { chord }
  heights = masses[stretch.first..stretch.last].map(mass => {
    xy(F64(mass.x - first.x), F64(mass.y - first.y)).cross(rightward)
  })

  heights.max() else 0.0
}

fn limit_of(masses: [Mass], joint: Size) -> Limit {
  claim plain_limit <= result <= 12 * plain_limit

  stretch = stretch_around(masses, joint)
  rise = rise_of(masses, stretch).to_int_clamped(0, tallest_useful_rise)
  arched = plain_limit * (100 + percent_per_rise * rise) / 100
  bracing = clamp_bonus(masses[stretch.first]) + clamp_bonus(masses[stretch.last])
  towing = if masses[stretch.last].footing == :air { percent_for_towing } else { 0 }
  arched * (100 + bracing + towing) / 100
}

fn clamp_bonus(end: Mass) -> Int {
  if end.footing == :clamped { percent_per_clamp } else { 0 }
}

pub fn survey(masses: [Mass]) -> List<Joint> {
  require masses.size >= 1
  claim result.size == masses.size - 1
  claim every i, joint in result { joint.load == load_on(masses, i).total }

  List.filled_by(masses.size - 1, i => {
    Joint { load: load_on(masses, i).total, limit: limit_of(masses, i) }
  })
}

// The joint with the highest load for its limit. A tie goes to the one nearest the head.
pub fn most_strained(joints: [Joint]) -> Size {
  require joints.size >= 1
  claim result < joints.size
  claim every other in joints {
    other.load * joints[result].limit <= joints[result].load * other.limit
  }

  var worst = 0
  for i, joint in joints {
    if joint.load * joints[worst].limit > joints[worst].load * joint.limit { worst = i }
  }

  worst
}

pub fn first_to_give(joints: [Joint]) -> Size? {
  require joints.size >= 1

  // A joint gives way if any is overloaded, and it's the most overloaded of them.
  claim (result is none) == every joint in joints { joint.load <= joint.limit }
  claim if result is some(i) {
    i < joints.size
      and every other in joints { other.load * joints[i].limit <= joints[i].load * other.limit }
  }

  // A joint that's within its limit never gives way.
  claim if result is some(i) { joints[i].load > joints[i].limit }

  worst = most_strained(joints)
  if joints[worst].is_overloaded() { worst } else { none }
}

// One clamp holds the chain up. With none, its center of weight has to be between its feet.
pub fn is_balanced(masses: [Mass]) -> Bool {
  if masses.any(mass => mass.footing == :clamped) { return true }
  weight = masses.sum(mass => mass.weight)
  moment = masses.sum(mass => mass.weight * mass.x)
  feet = masses.filter(mass => mass.footing == :standing)
  feet.any(foot => foot.x * weight <= moment) and feet.any(foot => foot.x * weight >= moment)
}
