// What each joint can bear, which one gives way when they can't, and whether the chain tips over.
import ./loads { Mass, Stretch, load_on, same_load, same_stretch, stretch_around }
import ./rise { rise_of, rises_no_less }

// What a joint bears in a straight, unclamped stretch. That's five robots held straight out.
const plain_limit = 5200

// An arch adds 6% for each unit that it rises, and tops out at nearly six times the plain limit.
const percent_per_rise = 6

// Each end of a stretch that's clamped braces it by a further quarter.
const percent_per_clamp = 25

// A loose tail is being drawn in, and not pushed out, so it bears half as much again. Without this,
// an arch that the head could build might be one that the tail couldn't follow.
const percent_for_towing = 50

pub type Limit = Int where it >= 1

pub data Joint { load: Int, limit: Limit }

pub fn Joint.is_overloaded(self) -> Bool { @load > @limit }

// The load as a share of the limit. It's rounded up, so it's over 100 just when the joint is.
pub fn Joint.percent(self) -> Int {
  claim (result > 100) == (@load > @limit)

  (@load * 100).ceil_div(@limit)
}

// How many times stronger the joint is for its stretch's arch and clamps.
pub fn Joint.bracing(self) -> F64 { F64(@limit) / F64(plain_limit) }

spec fn rise_at(masses: [Mass], joint: Size) -> Int {
  require joint + 1 < masses.size

  rise_of(masses, stretch_around(masses, joint))
}

// Each clamped end of the joint's stretch adds a quarter, and a loose tail adds two.
spec fn quarters_at(masses: [Mass], joint: Size) -> Int {
  require joint + 1 < masses.size

  Stretch { first, last } = stretch_around(masses, joint)
  (ahead, behind) = (masses[first].footing, masses[last].footing)
  4 + Int(ahead == :clamped) + Int(behind == :clamped) + 2 * Int(behind == :air)
}

// What the joint's stretch can bear, by its own arch and clamps.
fn limit_of(masses: [Mass], joint: Size) -> Limit {
  require joint + 1 < masses.size
  claim plain_limit <= result <= 12 * plain_limit
  claim result * 400 == 5200 * (100 + 6 * rise_at(masses, joint)) * quarters_at(masses, joint)

  stretch = stretch_around(masses, joint)
  arched = plain_limit * (100 + percent_per_rise * rise_of(masses, stretch)) / 100
  bracing = clamp_bonus(masses[stretch.first]) + clamp_bonus(masses[stretch.last])
  towing = if masses[stretch.last].footing == :air { percent_for_towing } else { 0 }
  arched * (100 + bracing + towing) / 100
}

fn clamp_bonus(end: Mass) -> Int {
  if end.footing == :clamped { percent_per_clamp } else { 0 }
}

// The robot as it would be in the same place with the clamps off.
fn unclamped(mass: Mass) -> Mass {
  if mass.footing != :clamped { return mass }
  Mass { ..mass, footing: if mass.is_hanging { :air } else { :standing }, is_hanging: false }
}

// A clamp in midair splits an arch into flatter stretches, so a joint keeps the limit that it
// would have with the clamps off, if that's higher.
pub fn survey(masses: [Mass]) -> List<Joint> {
  require masses.size >= 1
  claim result.size == masses.size - 1
  claim every i, joint in result { joint.load == load_on(masses, i).total }
  claim every i, joint in result {
    joint.limit == max(limit_of(masses, i), limit_of(masses.map(unclamped), i))
  }

  loose = masses.map(unclamped)
  List.filled_by(masses.size - 1, i => {
    Joint { load: load_on(masses, i).total, limit: max(limit_of(masses, i), limit_of(loose, i)) }
  })
}

// Of any two stretches, one that has more arch or more bracing, and no less of the other, bears
// more.
pub proof fn arches_and_clamps_bear_more(plain: [Mass], i: Size, braced: [Mass], j: Size) {
  require i + 1 < plain.size, j + 1 < braced.size

  spec more_rise = rise_at(braced, j) - rise_at(plain, i)
  spec more_bracing = quarters_at(braced, j) - quarters_at(plain, i)
  claim if more_rise >= 0 and more_bracing >= 0 and more_rise + more_bracing > 0 {
    limit_of(braced, j) > limit_of(plain, i)
  }
}

// Lifting any of the robots between a stretch's ends never lowers its limit.
pub proof fn lifting_never_weakens(low: [Mass], high: [Mass], joint: Size) {
  require joint + 1 < low.size, high.size == low.size
  require every i, mass in low {
    high[i] == Mass { ..mass, y: high[i].y } and high[i].y <= mass.y
  }

  spec stretch = stretch_around(low, joint)
  claim if high[stretch.first] == low[stretch.first] and high[stretch.last] == low[stretch.last] {
    limit_of(high, joint) >= limit_of(low, joint)
  }

  // It's the same stretch, it rises no less, and more rise bears more.
  same_stretch(low, high, joint)
  if high[stretch.first] == low[stretch.first] and high[stretch.last] == low[stretch.last] {
    rises_no_less(low, high, stretch)
    arches_and_clamps_bear_more(low, joint, high, joint)
  }
}

// Nor does it lower what a joint keeps from the longer stretch that it's in with the clamps off.
pub proof fn lifting_weakens_no_joint(low: [Mass], high: [Mass], joint: Size) {
  require joint + 1 < low.size, high.size == low.size
  require every i, mass in low {
    is_between = stretch_around(low, joint).first < i < stretch_around(low, joint).last
    high[i] == mass
      or (is_between and high[i] == Mass { ..mass, y: high[i].y } and high[i].y < mass.y)
  }

  claim survey(high)[joint].limit >= survey(low)[joint].limit

  lifting_never_weakens(low, high, joint)
  lifting_never_weakens(low.map(unclamped), high.map(unclamped), joint)
}

// Clamping robots that were standing adds to no load, and lowers no limit.
pub proof fn clamping_never_weakens(loose: [Mass], clamped: [Mass], joint: Size) {
  require joint + 1 < loose.size, clamped.size == loose.size
  require every i, mass in loose {
    clamped[i] == mass
      or (mass.footing == :standing and clamped[i] == Mass { ..mass, footing: :clamped })
  }

  claim limit_of(clamped, joint) >= limit_of(loose, joint)
  claim if every mass in loose { mass.footing == :clamped or not mass.is_hanging } {
    survey(clamped)[joint].limit >= survey(loose)[joint].limit
  }

  claim load_on(clamped, joint) == load_on(loose, joint)

  // The stretch, its load and its rise are as they were, and more bracing bears more.
  same_load(loose, clamped, joint)
  same_stretch(loose, clamped, joint)
  rises_no_less(loose, clamped, stretch_around(loose, joint))
  arches_and_clamps_bear_more(loose, joint, clamped, joint)
  if every mass in loose { mass.footing == :clamped or not mass.is_hanging } {
    same_limit(loose.map(unclamped), clamped.map(unclamped), joint)
  }
}

// Wherever robots clamp, and whatever they weigh, every joint keeps the limit that it had.
pub proof fn clamps_lower_no_limit(loose: [Mass], clamped: [Mass]) {
  require loose.size >= 1, clamped.size == loose.size
  require every i, mass in loose {
    mass == Mass { ..unclamped(clamped[i]), weight: mass.weight }
  }

  claim every i, joint in survey(clamped) { joint.limit >= survey(loose)[i].limit }

  prove every i in 0..loose.size - 1 { survey(clamped)[i].limit >= survey(loose)[i].limit } by {
    same_limit(loose, clamped.map(unclamped), i)
    same_limit(loose, loose.map(unclamped), i)
  }
}

proof fn same_limit(a: [Mass], b: [Mass], joint: Size) {
  require joint + 1 < a.size, b.size == a.size
  require every i, mass in a { b[i] == Mass { ..mass, weight: b[i].weight } }
  claim limit_of(a, joint) == limit_of(b, joint)

  rises_no_less(a, b, stretch_around(a, joint))
  rises_no_less(b, a, stretch_around(a, joint))
}

// The joint with the highest load for its limit. A tie goes to the one nearest the head.
pub fn most_strained(joints: [Joint]) -> Size {
  require joints.size >= 1
  claim result < joints.size
  claim every other in joints {
    other.load * joints[result].limit <= joints[result].load * other.limit
  }

  var worst = 0
  for i, joint in joints {
    if joint.load * joints[worst].limit > joints[worst].load * joint.limit { worst = i }
  }

  worst
}

pub fn first_to_give(joints: [Joint]) -> Size? {
  require joints.size >= 1

  // A joint gives way if any is overloaded, and it's the most overloaded of them.
  claim (result is none) == every joint in joints { joint.load <= joint.limit }
  claim if result is some(i) {
    i < joints.size
      and every other in joints { other.load * joints[i].limit <= joints[i].load * other.limit }
  }

  // A joint that's within its limit never gives way.
  claim if result is some(i) { joints[i].load > joints[i].limit }

  worst = most_strained(joints)
  if joints[worst].is_overloaded() { worst } else { none }
}

// One clamp holds the chain up. With none, its center of weight has to be between its feet.
pub fn is_balanced(masses: [Mass]) -> Bool {
  spec is_clamped = any mass in masses { mass.footing == :clamped }
  spec total = masses.sum(mass => mass.weight)
  spec lean = masses.sum(mass => mass.weight * mass.x)
  spec has_foot_behind = any foot in masses { foot.footing == :standing and foot.x * total <= lean }
  spec has_foot_ahead = any foot in masses { foot.footing == :standing and foot.x * total >= lean }
  claim result == (is_clamped or (has_foot_behind and has_foot_ahead))

  if masses.any(mass => mass.footing == :clamped) { return true }
  weight = masses.sum(mass => mass.weight)
  moment = masses.sum(mass => mass.weight * mass.x)
  feet = masses.filter(mass => mass.footing == :standing)
  feet.any(foot => foot.x * weight <= moment) and feet.any(foot => foot.x * weight >= moment)
}
