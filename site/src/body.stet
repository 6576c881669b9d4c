// The chain as one body, which either holds its shape or is falling. This is where the loads are
// put to the joints, after every change to the chain or to what it carries.
import ./chain { Chain, Robot, joint_count, robot_count }
import ./fall { Fall }
import ./loads { Mass }
import ./spacing { promised_gaps }
import ./strength {
  Joint, clamps_lower_no_limit, first_to_give, is_balanced, most_strained, survey,
}
import ./terrain { is_modest }
import ./trail { Trail }
import ./vector { Vector }

pub const robot_weight = 10

// A place on the chain's back, in hundredths of a link from the head.
pub type Place = Int where 0 <= it <= joint_count * 100

pub data Cargo { weight: u16, place: Place }

pub type Motion = holding(Trail) | falling(Fall)

pub type Body {
  pub readonly chain: Chain,
  pub readonly cargo: Cargo?,
  pub readonly joints: List<Joint>,
  pub readonly motion: Motion,
}
  // The loads are never out of date, and the chain never holds a shape that overloads a joint.
  claim @joints.size == joint_count and @joints == survey(weigh(@chain, @cargo))
  claim if @motion is :holding(_) {
    every joint in @joints { joint.load <= joint.limit }
  }
  // Nor does it hold one that would tip, or hang in the air with no footing.
  claim if @motion is :holding(_) { is_balanced(weigh(@chain, @cargo)) }
  // While it holds, the robots lie along the trail in the order of their numbers.
  claim if @motion is :holding(trail) { lies_along(@chain, trail) }
  // Holding or falling, every robot is 12 to 40 from its neighbors.
  claim @chain.is_spaced()

spec fn lies_along(chain: Chain, trail: Trail) -> Bool {
  every i, robot in chain.robots { trail.has_robot_at(i, robot.at, 0) }
}

pub spec fn Body.has_crawled_from(self, before: Body) -> Bool {
  before.motion is :holding(trail) and trail.is_one_step_from(@chain.places())
}

pub fn weigh(chain: Chain, cargo: Cargo?) -> List<Mass> {
  claim result.size == robot_count
  claim every i, mass in result { mass.footing == chain.robots[i].footing }
  claim every i, mass in result {
    mass == Mass { ..mass_of(chain.robots[i]), weight: mass.weight }
  }

  // Each robot's weight is where the robot is, to the nearest unit.
  claim every i, mass in result { is_at(mass, chain.robots[i].at) }

  // Every robot is counted, and so is the whole of the cargo, on the robots that are under it.
  claim result.sum(mass => mass.weight) == robot_count * robot_weight + (cargo?.weight else 0)
  claim every i, mass in result {
    is_under_cargo = cargo is some(load) and (i * 100 - load.place).abs() < 100
    mass.weight == robot_weight or (is_under_cargo and mass.weight > robot_weight)
  }

  // Each of those takes a share by how near it is, to within a kilogram.
  claim if cargo is some(load) {
    every i, mass in result {
      nearness = max(100 - (i * 100 - load.place).abs(), 0)
      ((mass.weight - robot_weight) * 100 - load.weight * nearness).abs() < 100
    }
  }

  var masses = chain.robots.map(mass_of)
  load = cargo else return masses

  // Cargo that's between two robots rests on both, and more on the nearer.
  ahead = min(load.place / 100, joint_count - 1)
  behind_share = Int(load.weight) * (load.place - ahead * 100) / 100
  masses[ahead].weight += Int(load.weight) - behind_share
  masses[ahead + 1].weight += behind_share
  masses
}

spec fn is_at(mass: Mass, at: Vector) -> Bool {
  not is_modest(at) or ((F64(mass.x) - at.x).abs() <= 0.501 and (F64(mass.y) - at.y).abs() <= 0.501)
}

fn mass_of(robot: Robot) -> Mass {
  claim is_at(result, robot.at)

  (x, y) = (robot.at.x.round().to_int_clamped(), robot.at.y.round().to_int_clamped())
  Mass { x, y, weight: robot_weight, footing: robot.footing, is_hanging: robot.is_hanging }
}

pub fn Body.new(chain: Chain) -> Body {
  require promised_gaps.are_kept_by(chain.places())
  claim identical(result.chain, chain) and result.cargo is none
  claim breaks_worst_first(result)

  judged(chain, none, none)
}

// The body falls only if it has to, and if a joint gives way it's the most overloaded.
spec fn breaks_worst_first(body: Body) -> Bool {
  body.broken_joint() == first_to_give(body.joints) and body.is_holding() == is_sound(body)
}

pub spec fn is_sound(body: Body) -> Bool {
  first_to_give(body.joints) is none and is_balanced(weigh(body.chain, body.cargo))
}

// The body in this shape if it can hold it, and otherwise as it starts to fall. A chain that
// didn't crawl into this shape has no trail, and is given one if it holds.
fn judged(take chain: Chain, take trail: Trail?, cargo: Cargo?) -> Body {
  proved require if trail is some(path) { lies_along(chain, path) }
  proved require chain.is_spaced()
  claim identical(result.chain, chain) and result.cargo == cargo
  claim breaks_worst_first(result)

  masses = weigh(chain, cargo)
  joints = survey(masses)
  broken = first_to_give(joints)
  can_hold = broken is none and is_balanced(masses)
  motion = if can_hold {
    Motion.holding(trail else Trail.through(chain.solids, chain.places()))
  } else {
    Motion.falling(Fall(chain, broken))
  }

  Body { chain, cargo, joints, motion }
}

pub fn Body.is_holding(self) -> Bool { @motion is :holding(_) }
pub fn Body.worst_joint(self) -> Joint { @joints[most_strained(@joints)] }

pub fn Body.broken_joint(self) -> Size? {
  if @motion is :falling(fall) { fall.broken } else { none }
}

pub fn Body.is_limp(self, joint: Int) -> Bool { @motion is :falling(fall) and fall.is_limp(joint) }

// Whether a fall has come to rest in a shape that can't be held. A chain that's nearly balanced can
// take seconds to start tipping, so one that's stiff has to have met a wall.
pub fn Body.is_lodged(self) -> Bool {
  :falling(fall) = @motion else return false
  fall.has_lain_still() and (fall.broken is not none or @chain.leans_on_wall())
}

pub fn Body.could_hold_clamped(self) -> Bool {
  claim result == is_sound(@with_clamps(true))

  judged(@chain.with_clamps(true), none, @cargo).is_holding()
}

// The body after one step toward the target, or none if it has no step to take.
pub fn Body.led_toward(self, target: Vector) -> Body? {
  claim if result is some(next) { next.cargo == @cargo and breaks_worst_first(next) }
  claim if result is some(next) {
    next.has_crawled_from(self) and next.chain.keeps_setting_of(@chain)
  }

  :holding(trail) = @motion else return none
  next = try trail.led_toward(@chain.solids, target)
  places = next.places()
  if not promised_gaps.are_kept_by(places) { return none }
  judged(@chain.moved_to(places), next, @cargo)
}

pub fn Body.with_clamps(self, is_clamping: Bool) -> Body {
  claim result.cargo == @cargo and result.chain.is_clamping == is_clamping
  claim identical(result.chain.solids, @chain.solids)
  claim if @is_holding() { breaks_worst_first(result) }
  claim every i, robot in result.chain.robots { identical(robot.at, @chain.robots[i].at) }

  // Turning the clamps on never lowers any joint's limit.
  claim if is_clamping and not @chain.is_clamping {
    every i, joint in result.joints { joint.limit >= @joints[i].limit }
  }

  chain = @chain.with_clamps(is_clamping)
  proof if is_clamping and not @chain.is_clamping {
    clamps_lower_no_limit(weigh(@chain, @cargo), weigh(chain, @cargo))
  }

  @changed(chain, @cargo)
}

pub fn Body.carrying(self, cargo: Cargo?) -> Body {
  claim result.cargo == cargo and identical(result.chain, @chain)
  claim if @is_holding() { breaks_worst_first(result) }

  @changed(copy @chain, cargo)
}

fn Body.changed(self, take chain: Chain, cargo: Cargo?) -> Body {
  proved require every i, robot in chain.robots { identical(robot.at, @chain.robots[i].at) }

  match @motion {
    :holding(trail) => judged(chain, copy trail, cargo)
    :falling(_) => Body { chain, cargo, joints: survey(weigh(chain, cargo)), motion: copy @motion }
  }
}

// The body after a tick of falling. One that was tipping holds again as soon as it lands, and one
// that went limp has to come to rest first, or run out of time to.
pub fn Body.fallen_further(self) -> Body {
  claim result.cargo == @cargo
  claim if @is_holding() { identical(result, self) }

  // No other joint gives way until the chain has come to rest, and holds again.
  claim if @broken_joint() is not none {
    result.is_holding() or result.broken_joint() == @broken_joint()
  }

  // A chain that's at rest or out of time stays limp only in a shape that it couldn't hold.
  claim if result.motion is :falling(later) and (later.has_settled() or later.is_overdue()) {
    not is_sound(result)
  }

  // One that has been waiting for its clamps holds as soon as it has them.
  claim if @motion is :falling(waiting) and waiting.is_overdue() and is_sound(self) {
    result.is_holding()
  }

  claim result.chain.keeps_setting_of(@chain) and result.chain.keeps_clamps_of(@chain)
  claim if @broken_joint() is none and result.broken_joint() is not none {
    breaks_worst_first(result)
  }

  :falling(earlier) = @motion else return self
  if earlier.is_overdue() {
    unmoved = judged(copy @chain, none, @cargo)
    if unmoved.is_holding() { return unmoved }
  }

  var fall = copy earlier
  chain = fall.advance(@chain)
  fresh = judged(chain, none, @cargo)
  is_over = if fall.broken is none {
    fresh.is_holding() or fresh.broken_joint() is not none
  } else {
    fresh.is_holding() and (fall.has_settled() or fall.is_overdue())
  }

  if is_over { fresh } else { Body { ..fresh, motion: :falling(fall) } }
}
